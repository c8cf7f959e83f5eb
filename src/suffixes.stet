// Sorts the suffixes of a list, which brings together all the places where it repeats itself.

// `shared` is how many items it begins with that the next suffix in order begins with too.
pub data Suffix { start: Size, shared: Size = 0 }

// Each item has to be less than the list's size.
pub fn sorted(items: [Size]) -> List<Suffix> {
  ranks = ranks_of(items)
  var suffixes = List.filled(items.size, Suffix { start: 0 })
  for start, rank in ranks { suffixes[rank].start = start }

  // Kasai's method: a suffix shares at most one item fewer than the one that starts just before it.
  var shared: Size = 0
  for start, rank in ranks {
    next = suffixes.get(rank + 1)?.start else continue
    while max(start, next) + shared < items.size and items[start + shared] == items[next + shared] {
      shared += 1
    }

    suffixes[rank].shared = shared
    if shared > 0 { shared -= 1 }
  }

  suffixes
}

// Each suffix's place in the order. Comparing whole suffixes would take quadratic time on copies of
// one letter, so each round uses the last one's ranks to compare twice as many items.
fn ranks_of(items: [Size]) -> List<Size> {
  var ranks = copy items, width = 1
  loop {
    var keyed = List.filled_by(items.size, start => {
      rest = if start + width < items.size { ranks[start + width] + 1 } else { 0 }
      (ranks[start] * (items.size + 1) + rest, start)
    })

    keyed.sort_by_int(((key, _)) => key)
    var rank: Size = 0
    for equals in keyed.chunks_by(((key, _)) => key) {
      for (_, start) in equals { ranks[start] = rank }
      rank += 1
    }

    if rank == items.size { return ranks }
    width *= 2
  }
}
