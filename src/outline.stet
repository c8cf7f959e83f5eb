// Chooses the stretches of a campaign's text, and puts them in order.
import ./ballots { Ballot }
import ./majority { CommonStretch }
import ./runs { Run, run_length }

// `places` says about where the stretch is in each letter, even in one that has only part of it.
data Located { stretch: CommonStretch, places: List<Int?> }

// Returns those of the stretches that the text needs, in its order. One may overlap the next.
pub fn of(ballots: [Ballot], stretches: [CommonStretch]) -> List<CommonStretch> {
  arranged(ballots.size, located(ballots, without_covered(ballots, stretches)))
}

// Leaves out a stretch if longer ones have all of its words, in half of the letters that have it.
fn without_covered(ballots: [Ballot], stretches: [CommonStretch]) -> List<CommonStretch> {
  var is_used = ballots.map(ballot => List.filled(max(ballot.size + 1 - run_length, 0), false))
  var kept = List<CommonStretch>()
  for stretch in stretches.sorted_by(each => -each.size) {
    copies =
      stretch.copies().map(((letter, own)) => { (letter, own.words_among(is_used[letter].size)) })

    fresh = copies.count(((letter, range)) => is_used[letter][range.start..range.end].has(false))
    if 2 * fresh <= copies.size { continue }
    kept.push(stretch)
    for (letter, range) in copies { is_used[letter][range.start..range.end].fill(true) }
  }

  kept
}

// Only one letter may have both of two stretches whole, and its writer may have moved one. So a
// stretch is found by its first run that no letter has twice, if there is one.
fn located(ballots: [Ballot], stretches: [CommonStretch]) -> List<Located> {
  var positions = List.filled(ballots.size, Map<Run, Int>()), repeated = Set<Run>()
  for letter, ballot in ballots {
    for at, vote in ballot {
      run = vote else continue
      if positions[letter].get_or_insert(run, at) != at { repeated.add(run) }
    }
  }

  stretches.map(stretch => {
    (letter, own) = stretch.copies()[0]
    for offset, vote in ballots[letter][own.start..own.end] {
      if vote is some(run) and not repeated.has(run) {
        return Located {
          stretch,
          places: positions.map(each => each.get(run).map(at => at - offset)),
        }
      }
    }

    Located { stretch, places: stretch.starts.map(start => start.map(at => Int(at))) }
  })
}

// Each letter proposes its first stretch that's still unplaced, until there are none. The winner is
// the one that no rival leads by much, and in a tie it's the earliest letter's.
fn arranged(letter_count: Size, all: [Located]) -> List<CommonStretch> {
  var unplaced = List.filled_by(letter_count, letter => {
    List
      .filled_by(all.size, i => all[i].stretch.starts[letter].map(start => (-start, i)))
      .filter_map(each => each)
      .sorted()
      .map(((_, i)) => i)
  })

  var placed = List<CommonStretch>(), is_placed = List.filled(all.size, false)
  loop {
    var proposed = Set.of(unplaced.filter_map(stack => stack.last())).keys()

    // Nothing is put inside a stretch that most of the letters have whole.
    if placed.last() is some(last)
        and proposed.any(i => not joins(last, all[i].stretch).has(false)) {
      proposed.retain(i => joins(last, all[i].stretch).has(true))
    }

    next = proposed.min_by(i => proposed.map(rival => lead(all[rival], all[i])).max() else (0, 0))
      else return placed
    placed.push(all[next].stretch)
    is_placed[next] = true
    for edit stack in unplaced {
      while stack.last() is some(i) and is_placed[i] { _ = stack.pop() }
    }
  }
}

// For each letter that has both, whether `second` carries on from `first` without a break.
fn joins(first: CommonStretch, second: CommonStretch) -> List<Bool> {
  first.copies().filter_map(((letter, earlier)) => {
    second.starts[letter].map(start => earlier.start < start <= earlier.end)
  })
}

// How many more letters have `first` before `second` than after it. A tie goes by the letters in
// which the two overlap, since one that has them apart is probably quoting.
fn lead(first: Located, second: Located) -> (Int, Int) {
  var votes = 0, overlapping = 0
  for letter, place in first.places {
    (some(at), some(other)) = (place, second.places[letter]) else continue
    vote = (other - at).sign()
    earlier = if at < other { first } else { second }
    votes += vote
    if (other - at).abs() < earlier.stretch.size + run_length - 1 { overlapping += vote }
  }

  (votes, overlapping)
}
