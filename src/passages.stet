// Finds the passages in which a letter differs from a representative text.
//
// Runs of words find a letter's campaign, but this takes a diff. A letter that swaps "support" and
// "oppose" between two sentences may have no new run at all.
import diff
import json { Json }
import ./runs { run_length }
import ./words { Words }

// At byte `at` of the representative text, the letter has `added` in place of `omitted`. One of the
// two may be empty.
pub data Difference is Json { at: Size, omitted: Text, added: Text }

// The positions of some consecutive words.
data Range { start: Size, end: Size }

data Edit { omitted: Range, added: Range }

pub fn differences(representative: Words, letter: Words) -> List<Difference> {
  edits(representative.keys, letter.keys).map(each => Difference {
    at: representative.offset(each.omitted.start),
    omitted: representative.passage(each.omitted.start, each.omitted.end),
    added: letter.passage(each.added.start, each.added.end),
  })
}

// Counts the words in all of a letter's added passages. What it omits isn't subtracted.
pub fn added_words(representative: Words, letter: Words) -> Int {
  edits(representative.keys, letter.keys).sum(each => each.added.end - each.added.start)
}

fn edits(original: [Text], letter: [Text]) -> List<Edit> {
  var found = List<Edit>(), original_at: Size = 0, letter_at: Size = 0
  for stretch in diff.items(original, letter).chunks_by(change => change is :same(_, _)) {
    // A stray "the" or "of the" in a rewritten paragraph is the writer's own, and has to count.
    :same(original_start, letter_start) = stretch[0] else continue
    if stretch.size < run_length { continue }

    found.push(Edit {
      omitted: Range { start: original_at, end: original_start },
      added: Range { start: letter_at, end: letter_start },
    })

    original_at = original_start + stretch.size
    letter_at = letter_start + stretch.size
  }

  found.push(Edit {
    omitted: Range { start: original_at, end: original.size },
    added: Range { start: letter_at, end: letter.size },
  })

  found.filter_map(each => trimmed(each, original, letter))
}

// Leaves out the words that both sides start or end with. Returns none if that's all of them.
fn trimmed(whole: Edit, original: [Text], letter: [Text]) -> Edit? {
  var omitted = whole.omitted, added = whole.added
  while not (omitted.is_empty() or added.is_empty()) {
    if original[omitted.start] == letter[added.start] {
      omitted.start += 1
      added.start += 1
    } else if original[omitted.end - 1] == letter[added.end - 1] {
      omitted.end -= 1
      added.end -= 1
    } else {
      break
    }
  }

  if omitted.is_empty() and added.is_empty() { none } else { Edit { omitted, added } }
}

fn Range.is_empty(self) -> Bool { @start == @end }
