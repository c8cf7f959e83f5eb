import ./samples { ferry, numbered, pension, visa }

fn marks(original: Str, letter: Str) -> List<Text> {
  differences(Words(original), Words(letter)).map(each => "-{each.omitted} +{each.added}")
}

fn count(original: Str, letter: Str) -> Int { added_words(Words(original), Words(letter)) }

test "a copy that's only laid out differently has no differences" {
  expect marks(ferry, ferry.upper_ascii().replace(",", "").replace("\n", " ")).is_empty()
}

test "each addition is marked where it was made, and they're counted together" {
  letter = "{ferry.replace("Please", "{pension} Please")}\n\n{visa}"
  expect differences(Words(ferry), Words(letter)) == [
    Difference { at: ferry.cut_text("Please").0.size, omitted: "", added: pension },
    Difference { at: ferry.size, omitted: "", added: visa },
  ]
  expect count(ferry, letter) == 28
}

test "a changed word is marked, even next to the start or the end" {
  letter = ferry.replace("Minister", "Premier").replace("spring", "fall").replace(" only", "")
  expect marks(ferry, letter) == ["-Minister, +Premier,", "-only +", "-spring +fall"]
}

test "swapping two words is marked, though it makes no new run" {
  expect marks(
    "As I said I support the first bill. As I said I oppose the first tax.",
    "As I said I oppose the first bill. As I said I support the first tax.",
  ) == ["-support +oppose", "-oppose +support"]
}

test "a rewritten sentence counts in full, though it has some of the same small words" {
  replaced = "Cutting the winter\nsailings would strand our students, our nurses and our elders."
  own = "When will the clinic in our town get a doctor and a dentist?"
  expect marks(ferry, ferry.replace(replaced, own)) == ["-{replaced} +{own}"]
  expect count(ferry, ferry.replace(replaced, own)) == 13
}

test "a very long addition is counted exactly" {
  (start, end) = (numbered("a", 2_000), numbered("z", 2_000))
  expect count("x {start} {end} x", "y {start} {numbered("b", 3_000)} {end} y") == 3_002
}

type Word = red | green | blue | black

test "the differences turn one text into the other, and no new word goes uncounted" (
  a: List<Word>,
  b: List<Word>,
) {
  original = a.map(word => word.name).join(" ")
  letter = b.map(word => word.name).join(" ")
  var rebuilt = "", at: Size = 0, added = 0
  for each in differences(Words(original), Words(letter)) {
    expect original[each.at..].starts_with(each.omitted)
    rebuilt.add("{original[at..each.at]} {each.added} ")
    at = each.at + each.omitted.size
    added += each.added.words().count()
  }

  expect "{rebuilt}{original[at..]}".words().list() == letter.words().list()
  expect count(original, letter) == added
  expect added >= b.count(word => not a.has(word))
}
