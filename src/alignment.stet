// Pairs a text's words with those that a letter left unchanged.
import diff
import ./runs { run_length }

// Some consecutive words that are the same in both.
pub data Unchanged { original_start: Size, letter_start: Size, size: Size }

// Returns the passages in order. Each is part of a run that both texts have there, since a stray
// "the" or "of the" in a rewritten paragraph is the writer's own, and has to count.
pub fn unchanged(original: [Text], letter: [Text]) -> List<Unchanged> {
  found = paired(original, letter)
  if found.all(each => each.is_in_run(original, letter)) { return found }

  // A stray word may have taken the place of a true match, so this tries again with those hidden.
  // No word is a "-" or a "+".
  paired(hide_strays(original, letter, "-"), hide_strays(letter, original, "+"))
    .filter(each => each.is_in_run(original, letter))
}

fn paired(original: [Text], letter: [Text]) -> List<Unchanged> {
  var found = List<Unchanged>()
  for chunk in diff.items(original, letter).chunks_by(change => change is :same(_, _)) {
    :same(original_start, letter_start) = chunk[0] else continue
    var next = Unchanged { original_start, letter_start, size: chunk.size }
    while found.last() is some(last) and joined(last, next, original, letter) is some(both) {
      _ = found.pop()
      next = both
    }

    found.push(next)
  }

  found
}

// The diff may pair some words with an addition's quotation of them, and so cut the addition in
// two. This returns one passage as long as both, if either can grow that far toward the other.
fn joined(first: Unchanged, second: Unchanged, original: [Text], letter: [Text]) -> Unchanged? {
  size = first.size + second.size
  (original_start, letter_start) =
    (second.original_start - first.size, second.letter_start - first.size)
  [Unchanged { ..first, size }, Unchanged { original_start, letter_start, size }].first_where(
    each => {
      original[each.original_start..][..size] == letter[each.letter_start..][..size]
    }
  )
}

// A short passage may be in a run whose other words the diff paired with a quotation of them.
fn Unchanged.is_in_run(self, original: [Text], letter: [Text]) -> Bool {
  for back in 0..=min(run_length - 1, min(@original_start, @letter_start)) {
    run = original[@original_start - back..].first_items(run_length)
    if run.size == run_length and run == letter[@letter_start - back..].first_items(run_length) {
      return true
    }
  }

  false
}

// Puts `mark` in place of each word that's in none of the other text's runs.
fn hide_strays(words: [Text], other: [Text], mark: Text) -> List<Text> {
  others = runs.of(other)
  is_shared = runs.in_order(words).map(run => others.has(run))
  List.filled_by(words.size, i => if is_shared[i..i + run_length].has(true) {
    words[i]
  } else {
    mark
  })
}
