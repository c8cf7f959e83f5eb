// Finds the passages that more than half of some letters have.
import ./runs { Run, Stretch }
import ./suffixes

// A letter's runs in order, with none for each that has no say.
pub type Ballot = List<Run?>

// Some consecutive runs, and where they start in each letter that has them all.
pub data Passage { size: Size, starts: List<Size?> }

// The letters that have the passage, and where.
pub fn Passage.copies(self) -> List<(Size, Stretch)> {
  var found = List<(Size, Stretch)>()
  for letter, each in @starts {
    if each is some(start) { found.push((letter, Stretch { start, end: start + @size })) }
  }

  found
}

data Position { letter: Size, run: Size }

// Some consecutive runs that most letters have, and the positions from which they're the longest.
data Repeat { size: Size, positions: List<Position> }

// Neighboring suffixes that begin with the same `size` runs. They have a bit for each of their
// letters, and those that aren't yet in a repeat are waiting from `first` on.
data Group { size: Size, letters: u64, first: Size }

// Each passage is as long as it can be. One more run on either side, in any letter that has it,
// would leave it without a majority. So the passages of letters that differ here and there overlap.
pub fn longest_passages(ballots: [Ballot]) -> List<Passage> {
  repeats = longest_repeats(ballots)
  var sizes = ballots.map(ballot => List.filled(ballot.size, 0))
  for repeat in repeats {
    for at in repeat.positions { sizes[at.letter][at.run] = repeat.size }
  }

  repeats.flat_map(repeat => {
    var starts = List.filled(ballots.size, List<Size>())
    for at in repeat.positions {
      if at.run == 0 or sizes[at.letter][at.run - 1] <= repeat.size {
        starts[at.letter].push(at.run)
      }
    }

    // A refrain is a passage as many times as most of the letters have it.
    for edit each in starts { each.sort() }
    times = starts.map(each => each.size).sorted()[(ballots.size - 1) / 2]
    List.filled_by(times, i => Passage {
      size: repeat.size,
      starts: starts.map(each => each.get(i)),
    })
  })
}

// For each position in each letter, finds the most runs from there on that most letters have.
fn longest_repeats(ballots: [Ballot]) -> List<Repeat> {
  require 2 <= ballots.size <= 64

  // A run is numbered by where it's first seen. A gap, or a letter's end, is like nothing else.
  var items = List<Size>(), positions = List<Position>(), numbers = Map<Run, Size>()
  for letter, ballot in ballots {
    for run, vote in ballot + [none] {
      number = if vote is some(known) {
        numbers.get_or_insert(known, items.size)
      } else {
        items.size
      }

      items.push(number)
      positions.push(Position { letter, run })
    }
  }

  // Groups nest, and the innermost ends first. A suffix's repeat is its first with a majority.
  var repeats = List<Repeat>(), open = List<Group>(), waiting = List<Position>()
  for suffix in suffixes.sorted(items) {
    position = positions[suffix.start]
    var letters = u64(1) << position.letter, first = waiting.size
    waiting.push(position)
    while open.last() is some(group) and group.size >= suffix.shared {
      (letters, first) = (letters | group.letters, group.first)
      if group.size > suffix.shared and 2 * letters.count_ones() > ballots.size {
        repeats.push(Repeat { size: group.size, positions: waiting.split_off(first) })
      }

      _ = open.pop()
    }

    open.push(Group { size: suffix.shared, letters, first })
  }

  repeats
}
