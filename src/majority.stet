// Finds the stretches of runs that more than half of some letters have.
import ./ballots { Ballot }
import ./runs { Run, Stretch }
import ./suffixes

// A stretch of `size` runs, and where it starts in each letter that has it whole.
pub data CommonStretch { size: Size, starts: List<Size?> }

// The letters that have the stretch, and where.
pub fn CommonStretch.copies(self) -> List<(Size, Stretch)> {
  var found = List<(Size, Stretch)>()
  for letter, each in @starts {
    if each is some(start) { found.push((letter, Stretch { start, end: start + @size })) }
  }

  found
}

data Position { letter: Size, run: Size }

// Some consecutive runs that most letters have, and the positions from which they're the longest.
data Repeat { size: Size, positions: List<Position> }

// Neighboring suffixes that begin with the same `size` runs. They have a bit for each of their
// letters, and those that aren't yet in a repeat are waiting from `first` on.
data Group { size: Size, letters: u64, first: Size }

// Each stretch is as long as it can be. One more run on either side, in any letter that has it,
// would leave it without a majority. So the stretches of letters that differ here and there
// overlap.
pub fn longest_stretches(ballots: [Ballot]) -> List<CommonStretch> {
  repeats = longest_repeats(ballots)
  var sizes = ballots.map(ballot => List.filled(ballot.size, 0))
  for repeat in repeats {
    for at in repeat.positions { sizes[at.letter][at.run] = repeat.size }
  }

  repeats.flat_map(repeat => {
    var starts = List.filled(ballots.size, List<Size>())
    for at in repeat.positions {
      // If a longer repeat starts at the run before, it reaches as far, and this is only its tail.
      is_tail = at.run > 0 and sizes[at.letter][at.run - 1] > repeat.size
      if not is_tail { starts[at.letter].push(at.run) }
    }

    // A refrain is a stretch as many times as most of the letters have it.
    for edit each in starts { each.sort() }
    times = reached_by_most(starts.map(each => each.size))
    List.filled_by(times, i => CommonStretch {
      size: repeat.size,
      starts: starts.map(each => each.get(i)),
    })
  })
}

// The highest number that more than half of the counts reach. That's their median, or the lower of
// two, since only half are sure to reach the upper one.
fn reached_by_most(counts: [Size]) -> Size { counts.sorted()[(counts.size - 1) / 2] }

// For each position in each letter, finds the most runs from there on that most letters have.
fn longest_repeats(ballots: [Ballot]) -> List<Repeat> {
  require 2 <= ballots.size <= 64

  // A run is numbered by where it's first seen. A gap, or a letter's end, is like nothing else.
  var items = List<Size>(), positions = List<Position>(), numbers = Map<Run, Size>()
  for letter, ballot in ballots {
    for run, vote in ballot + [none] {
      number = if vote is some(known) {
        numbers.get_or_insert(known, items.size)
      } else {
        items.size
      }

      items.push(number)
      positions.push(Position { letter, run })
    }
  }

  // Groups nest, and the innermost ends first. A suffix's repeat is its first with a majority.
  var repeats = List<Repeat>(), open = List<Group>(), waiting = List<Position>()
  for suffix in suffixes.sorted(items) {
    position = positions[suffix.start]
    var letters = u64(1) << position.letter, first = waiting.size
    waiting.push(position)
    while open.last() is some(group) and group.size >= suffix.shared {
      (letters, first) = (letters | group.letters, group.first)
      if group.size > suffix.shared and 2 * letters.count_ones() > ballots.size {
        repeats.push(Repeat { size: group.size, positions: waiting.split_off(first) })
      }

      _ = open.pop()
    }

    open.push(Group { size: suffix.shared, letters, first })
  }

  repeats
}
