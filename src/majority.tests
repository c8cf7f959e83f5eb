type Vote = a | b | c
type Votes = List<Vote?> where it.size <= 12
type Panel = List<Votes> where 2 <= it.size <= 6

fn is_in_most(ballots: [Ballot], wanted: [Run?]) -> Bool {
  having = ballots.count(ballot => {
    List.filled_by(ballot.size, i => ballot[i..].first_items(wanted.size) == wanted).has(true)
  })

  not wanted.has(none) and 2 * having > ballots.size
}

// The stretches of a letter that most letters have, and wouldn't if they were any longer.
fn longest_in(ballots: [Ballot], ballot: Ballot) -> List<Ballot> {
  var found = List<Ballot>()
  for start in 0..ballot.size {
    for end in start + 1..=ballot.size {
      can_grow = (start > 0 and is_in_most(ballots, ballot[start - 1..end]))
        or (end < ballot.size and is_in_most(ballots, ballot[start..end + 1]))
      if is_in_most(ballots, ballot[start..end]) and not can_grow { found.push(ballot[start..end]) }
    }
  }

  found
}

test "the longest stretches are those that trying every stretch finds" (panel: Panel) {
  ballots = panel.map(votes => votes.map(vote => vote.map(each => Run(Int(each)))))
  var found = List<Ballot>()
  for common in longest_stretches(ballots) {
    var copies = List<Ballot>()
    for letter, start in common.starts {
      if start is some(at) { copies.push(ballots[letter][at..at + common.size]) }
    }

    expect 2 * copies.size > ballots.size and copies.all(each => each == copies[0])
    found.push(copies[0])
  }

  by_letter = ballots.map(ballot => longest_in(ballots, ballot))
  for stretch in by_letter.flat_map(each => each) + found {
    counts = by_letter.map(stretches => stretches.count(each => each == stretch))
    times = found.count(each => each == stretch)
    expect 2 * counts.count(count => count >= times) > ballots.size
    expect 2 * counts.count(count => count > times) <= ballots.size
  }
}
