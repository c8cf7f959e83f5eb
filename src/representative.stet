// Works out a campaign's representative text from some of its letters.
//
// It can't simply be the first letter. If that had a personal question, the question would pass
// for part of the campaign, and would never be reviewed.
import ./runs { Run, run_length }
import ./words { Words }

// Returns what more than half of the letters have in common, as the most typical one wrote it.
// Returns none unless each of them is a close match for that.
pub fn common_text(letters: [Text]) -> Text? {
  texts = letters.map(letter => Words(letter))
  run_sets = texts.map(text => runs.of(text.keys))
  common = majority_runs(run_sets)
  typical = try run_sets.find_min_by(set => (-set.count(run => common.has(run)), set.size))

  text = without_uncommon_words(texts[typical], common)
  text_runs = runs.of(Words(text).keys)
  if run_sets.all(set => runs.closeness(set, text_runs) is not none) { text } else { none }
}

fn majority_runs(run_sets: [Set<Run>]) -> Set<Run> {
  var votes = Map<Run, Int>()
  for set in run_sets {
    for run in set { votes.increment(run) }
  }

  votes.retain((_, count) => 2 * count > run_sets.size)
  Set.of(votes.keys())
}

fn without_uncommon_words(text: Words, common: Set<Run>) -> Text {
  in_order = runs.in_order(text.keys)
  is_kept =
    List.filled_by(text.keys.size, i => { in_order[i..i + run_length].any(run => common.has(run)) })

  var passages = List<Str>(), start: Size = 0
  for stretch in is_kept.chunks_by(kept => kept) {
    if stretch[0] { passages.push(text.passage(start, start + stretch.size)) }
    start += stretch.size
  }

  passages.join(" ")
}
