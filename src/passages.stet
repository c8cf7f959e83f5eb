// Finds the passages in which a letter differs from a representative text.
//
// Runs of words find a letter's campaign, but this takes a diff. A letter that swaps "support" and
// "oppose" between two sentences may have no new run at all.
import json { Json }
import ./alignment { Unchanged }
import ./words { Range, Words }

// At byte `at` of the representative text, the letter has `added` in place of `omitted`. One of the
// two may be empty.
pub data Difference is Json { at: Size, omitted: Text, added: Text }

data Edit { omitted: Range, added: Range }

pub fn differences(representative: Words, letter: Words) -> List<Difference> {
  edits(representative.keys, letter.keys).map(each => Difference {
    at: representative.offset(each.omitted.start),
    omitted: representative.passage(each.omitted),
    added: letter.passage(each.added),
  })
}

// Counts the words in all of a letter's added passages. What it omits isn't subtracted.
pub fn added_words(representative: Words, letter: Words) -> Int {
  // Each word that the representative text lacks is counted, every time that the letter has it.
  claim result >= new_words(representative.keys, letter.keys)

  // A letter that only repeats the campaign's words still counts for as much as it's longer.
  claim result >= letter.keys.size - representative.keys.size
  claim result <= letter.keys.size

  edits(representative.keys, letter.keys).sum(each => each.added.size())
}

// A text, less each passage that `differences` would mark as omitted from any of some letters.
pub type Shortened { whole: Words, is_kept: List<Bool> }

pub fn Shortened.new(text: Str) -> Shortened {
  whole = Words(text)
  Shortened { is_kept: List.filled(whole.keys.size, true), whole }
}

// Each letter is compared with the whole text, so their order makes no difference.
pub fn Shortened.drop_omitted(edit self, letter: Words) {
  for each in edits(@whole.keys, letter.keys) {
    for i in each.omitted.start..each.omitted.end { @is_kept[i] = false }
  }
}

pub fn Shortened.text(self) -> Text {
  // An excerpt would lose any loose punctuation at the ends, even if it had all of the words.
  if @is_kept.has(false) { @whole.excerpt(@is_kept) } else { @whole.text }
}

fn edits(original: [Text], letter: [Text]) -> List<Edit> {
  claim added_in(result) >= new_words(original, letter)
  claim letter.size - original.size <= added_in(result) <= letter.size

  whole = Edit {
    omitted: Range { start: 0, end: original.size },
    added: Range { start: 0, end: letter.size },
  }

  // One passage that's put in or cut needs no diff, which may not be the shortest if it's long.
  only = trimmed(whole, original, letter) else return []
  if only.omitted.is_empty() or only.added.is_empty() { return [only] }

  var found = List<Edit>(), original_at: Size = 0, letter_at: Size = 0
  for passage in alignment.unchanged(original, letter) {
    invariant original_at <= original.size and letter_at <= letter.size
    invariant added_in(found) >= new_words(original, letter[..letter_at])
    invariant letter_at - original_at <= added_in(found) <= letter_at

    // The alignment isn't proved, so a passage is only taken as unchanged if it really is.
    Unchanged { original_start, letter_start, size } = passage
    (original_end, letter_end) = (original_start + size, letter_start + size)
    is_unchanged = original_at <= original_start
      and letter_at <= letter_start
      and original[original_start..original_end] == letter[letter_start..letter_end]
    if not is_unchanged { continue }

    gap = Edit {
      omitted: Range { start: original_at, end: original_start },
      added: Range { start: letter_at, end: letter_start },
    }

    if trimmed(gap, original, letter) is some(changed) { found.push(changed) }
    prove every word in letter[letter_start..letter_end] { original.has(word) }
    prove new_words(original, letter[letter_start..letter_end]) == 0
    (original_at, letter_at) = (original_end, letter_end)
  }

  rest = Edit {
    omitted: Range { start: original_at, end: original.size },
    added: Range { start: letter_at, end: letter.size },
  }

  if trimmed(rest, original, letter) is some(changed) { found.push(changed) }
  found
}

// Leaves out the words that both sides start or end with. Returns none if that's all of them.
fn trimmed(whole: Edit, original: [Text], letter: [Text]) -> Edit? {
  proved require whole.omitted.start <= whole.omitted.end <= original.size
  proved require whole.added.start <= whole.added.end <= letter.size
  spec counted = if result is some(left) { left.added.end - left.added.start } else { 0 }
  claim counted >= new_words(original, letter[whole.added.start..whole.added.end])
  claim whole.added.size() - whole.omitted.size() <= counted <= whole.added.size()

  var omitted = whole.omitted, added = whole.added
  while not (omitted.is_empty() or added.is_empty()) {
    invariant added.size() - omitted.size() == whole.added.size() - whole.omitted.size()
    invariant new_words(original, letter[added.start..added.end])
      == new_words(original, letter[whole.added.start..whole.added.end])

    if original[omitted.start] == letter[added.start] {
      omitted.start += 1
      added.start += 1
    } else if original[omitted.end - 1] == letter[added.end - 1] {
      omitted.end -= 1
      added.end -= 1
    } else {
      break
    }
  }

  if omitted.is_empty() and added.is_empty() { none } else { Edit { omitted, added } }
}

// ## Terms for the claims

// How many of the letter's words are nowhere in the original. This owes nothing to the diff.
pub spec fn new_words(original: [Text], letter: [Text]) -> Int {
  letter.count(word => not original.has(word))
}

spec fn added_in(found: [Edit]) -> Int { found.sum(each => each.added.end - each.added.start) }
