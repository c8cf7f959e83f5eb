// Works out a campaign's representative text from some of its letters.
//
// It can't simply be the first letter. If that had a personal question, the question would pass
// for part of the campaign, and would never be reviewed.
import ./runs { Run, run_length }
import ./words { Words }

// The representative text is settled once this many writers have had a say in it.
pub const panel_size = 15

// The positions of some consecutive runs.
data Stretch { start: Size, end: Size }

// The positions of the words that those runs have, from the first to just past the last.
fn Stretch.words_in(self, text: Words) -> (Size, Size) {
  (max(@start + 1 - run_length, 0), min(@end, text.keys.size))
}

// `is_close` says whether each of the letters is a close match for the text.
pub data Consensus { text: Text, is_close: List<Bool> }

// Returns the letters' consensus, or none if any that's a close match for the `current` text isn't
// one for that. Only a split can leave a letter on a panel whose text it doesn't match, and such a
// letter mustn't keep later copies out.
pub fn refined_text(current: Str, letters: [Text]) -> Text? {
  Consensus { text, is_close } = try consensus(letters)
  for i, letter in letters {
    if not is_close[i] and is_close_match(letter, current) { return none }
  }

  text
}

fn is_close_match(a: Str, b: Str) -> Bool {
  runs.closeness(runs.of(Words(a).keys), runs.of(Words(b).keys)) is not none
}

// Finds what more than half of the letters have in common, however little that is, as the most
// typical one wrote it. Returns none if there are no letters.
pub fn consensus(letters: [Text]) -> Consensus? {
  texts = letters.map(letter => Words(letter))
  run_lists = texts.map(text => runs.in_order(text.keys))
  run_sets = run_lists.map(list => Set.of(list))
  var common = majority_runs(run_lists)

  // Most of a few writers may use a phrase by chance, such as "I would like to know". If most of a
  // full panel do, the campaign has prompted it.
  if letters.size < panel_size {
    common = majority_runs(texts.map(text => runs_outside_own_sentences(text, common)))
  }

  typical = try run_sets.find_min_by(set => (-set.count(run => common.has(run)), set.size))

  // Closing a gap restores the runs that cross it, and only then is a quotation of those a repeat.
  draft = without_own_words(texts[typical], common)
  text = without_own_words(Words(draft), common)
  text_runs = runs.of(Words(text).keys)
  Consensus { text, is_close: run_sets.map(set => runs.closeness(set, text_runs) is not none) }
}

// The runs that more than half of the letters have, each with how many times they have it.
fn majority_runs(run_lists: [List<Run>]) -> Map<Run, Int> {
  var votes = Map<(Run, Int), Int>()  // How many letters have each run at least so many times.
  for list in run_lists {
    var seen = Map<Run, Int>()
    for run in list {
      seen.increment(run)
      votes.increment((run, seen[run]))
    }
  }

  var times = Map<Run, Int>()
  for (run, _), count in votes {
    if 2 * count > run_lists.size { times.increment(run) }
  }

  times
}

// A sentence is the writer's own if most of its words are, and there are enough of them for a run.
fn runs_outside_own_sentences(text: Words, common: Map<Run, Int>) -> List<Run> {
  in_order = runs.in_order(text.keys)
  var is_own = List.filled(text.keys.size, true)
  for stretch in without_quotations(in_order, common) {
    (first, end) = stretch.words_in(text)
    for i in first..end { is_own[i] = false }
  }

  var outside = List<Run>(), next_run: Size = 0, start: Size = 0
  for end in 1..=text.keys.size {
    if end < text.keys.size and not text.ends_sentence(end - 1) { continue }
    own = is_own[start..end].count(each => each)
    if 2 * own > end - start and own >= run_length {
      if next_run < start { outside.extend(in_order[next_run..start]) }
      next_run = end + run_length - 1
    }

    start = end
  }

  outside + in_order[next_run..]
}

fn without_own_words(text: Words, common: Map<Run, Int>) -> Text {
  var is_kept = List.filled(text.keys.size, false), kept = List<Text>()
  for stretch in without_quotations(runs.in_order(text.keys), common) {
    // An addition may end with the words that came before it, or start with those that follow it.
    (first, end) = stretch.words_in(text)
    start = first + overlap(kept, text.keys[first..end])
    for i in start..end { is_kept[i] = true }
    kept.extend(text.keys[start..end])
  }

  text.excerpt(is_kept)
}

// Returns the stretches of common runs, in order. A personal question often borrows a phrase from
// the campaign, so this leaves out a stretch if longer ones already have all of its runs.
fn without_quotations(in_order: [Run], common: Map<Run, Int>) -> List<Stretch> {
  var stretches = List<Stretch>(), start: Size = 0
  for chunk in in_order.chunks_by(run => common.has(run)) {
    if common.has(chunk[0]) { stretches.push(Stretch { start, end: start + chunk.size }) }
    start += chunk.size
  }

  var kept = List<Stretch>(), unused = copy common
  for stretch in stretches.sorted_by(each => each.start - each.end) {
    its_runs = in_order[stretch.start..stretch.end]
    if its_runs.all(run => unused[run] <= 0) { continue }
    kept.push(stretch)
    for run in its_runs { unused[run] -= 1 }
  }

  kept.sorted_by(each => each.start)
}

// The most words that `first` ends with and `second` starts with.
fn overlap(first: [Text], second: [Text]) -> Size {
  for count in reverse 1..=min(first.size, second.size) {
    if first.last_items(count) == second[..count] { return count }
  }

  0
}
