type Picks = List<u8> where it.size <= 60

test "suffixes are in order, each with what it shares with the next" (picks: Picks) {
  items = picks.map(pick => Size(Int(pick) % min(3, picks.size)))
  found = sorted(items)
  expected = List.filled_by(items.size, start => copy items[start..]).sorted()
  expect found.map(each => copy items[each.start..]) == expected
  for i, suffix in expected {
    next = expected.get(i + 1) else []
    prefixes = List.filled_by(suffix.size, last => copy suffix[..=last])
    expect found[i].shared == prefixes.count(prefix => next.first_items(prefix.size) == prefix)
  }
}
