import ./samples { ferry, numbered, parks, pension }
import ./words { Words }

fn compare(a: Str, b: Str) -> F64? { closeness(of(Words(a).keys), of(Words(b).keys)) }

test "a copy matches despite small edits or a personal addition" {
  expect compare(ferry, ferry.upper_ascii().replace("\n", "  ")) == 1.0
  expect compare(ferry, ferry.replace("winter", "January").replace("Please", "")) is not none
  expect compare(ferry, "{pension} {ferry}") is not none
}

test "different campaigns don't match, and nor does a phrase that's quoted from one" {
  expect compare(ferry, parks) is none
  expect compare(ferry, "Dear Minister, the ferry") is none
}

test "the same words in another order don't match" {
  expect compare(ferry, Words(ferry).keys.reversed().join(" ")) is none
}

test "a text with no words matches nothing, and one with a single word matches itself" {
  expect compare("???", "???") is none
  expect compare("No!", "no") == 1.0
}

test "a match takes 60% of the shorter text's runs, and 30% of the longer one's" {
  // A text of 98 words has 100 runs, and shares n of them with one that has its first n words.
  expect compare(numbered("a", 98), "{numbered("a", 60)} {numbered("b", 38)}") is not none
  expect compare(numbered("a", 98), "{numbered("a", 59)} {numbered("b", 39)}") is none
  expect compare(numbered("a", 98), numbered("a", 30)) is not none
  expect compare(numbered("a", 98), numbered("a", 29)) is none
}

test "closeness is the same in both directions" (a: List<u8>, b: List<u8>) {
  (first, second) = (Set.of(a.map(n => Run(n % 8))), Set.of(b.map(n => Run(n % 8))))
  expect closeness(first, second) == closeness(second, first)
}

type Few = Int where 0 <= it <= 4

// A campaign lacks some of a letter's runs, and has some others.
data Variation { lacks: Few, adds: Few }

test "of two texts, one is closer just if it has a larger share of runs in common, at any size" (
  first: Variation,
  second: Variation,
) {
  size = each(20, 300, 8_000)
  letter = Set.of(List.filled_by(size, i => Run(i)))
  found = [first, second].map(each => {
    campaign = List.filled_by(size - each.lacks + each.adds, i => Run(i + each.lacks))
    closeness(letter, Set.of(campaign)) else panic("the texts are a close match")
  })

  lead = (size - first.lacks) * (size + second.adds) - (size - second.lacks) * (size + first.adds)
  expect (found[0] > found[1]) == (lead > 0) and (found[0] == found[1]) == (lead == 0)
}
