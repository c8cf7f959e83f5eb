// Decides which of a letter's runs have a say in its campaign's text.
import ./runs { Run, run_length, Stretch }
import ./words { Words }

// A letter's runs in order, with none for each that has no say.
pub type Ballot = List<Run?>

// Most of a few writers may use a phrase by chance, such as "I would like to know", so their own
// sentences have no say. If most of a full panel use one, the campaign has prompted it.
pub fn of(texts: [Words], is_full_panel: Bool) -> List<Ballot> {
  run_lists = texts.map(text => runs.in_order(text.keys))
  if is_full_panel { return run_lists.map(list => list.map(run => some(run))) }

  common = majority_runs(run_lists)
  texts.map(text => runs_outside_own_sentences(text, common))
}

// The runs that more than half of the letters have, each with how many times they have it.
fn majority_runs(run_lists: [List<Run>]) -> Map<Run, Int> {
  var votes = Map<(Run, Int), Int>()  // How many letters have each run at least so many times.
  for list in run_lists {
    var seen = Map<Run, Int>()
    for run in list {
      seen.increment(run)
      votes.increment((run, seen[run]))
    }
  }

  var times = Map<Run, Int>()
  for (run, _), count in votes {
    if 2 * count > run_lists.size { times.increment(run) }
  }

  times
}

// A sentence is the writer's own if most of its words are, and there are enough of them for a run.
fn runs_outside_own_sentences(text: Words, common: Map<Run, Int>) -> Ballot {
  letter_runs = runs.in_order(text.keys)
  var is_own = List.filled(text.keys.size, true)
  for stretch in campaign_stretches(letter_runs, common) {
    range = stretch.words_among(text.keys.size)
    for i in range.start..range.end { is_own[i] = false }
  }

  var outside = letter_runs.map(run => some(run)), start: Size = 0
  for end in 1..=text.keys.size {
    if end < text.keys.size and not text.ends_sentence(end - 1) { continue }
    own = is_own[start..end].count(each => each)
    if 2 * own > end - start and own >= run_length {
      outside[start..end + run_length - 1].fill(none)
    }

    start = end
  }

  outside
}

// Returns the stretches of common runs, in order. A personal question often borrows a phrase from
// the campaign, so this leaves out a stretch if longer ones already have all of its runs.
fn campaign_stretches(letter_runs: [Run], common: Map<Run, Int>) -> List<Stretch> {
  var stretches = List<Stretch>(), start: Size = 0
  for chunk in letter_runs.chunks_by(run => common.has(run)) {
    if common.has(chunk[0]) { stretches.push(Stretch { start, end: start + chunk.size }) }
    start += chunk.size
  }

  var kept = List<Stretch>(), unused = copy common
  for stretch in stretches.sorted_by(each => each.start - each.end) {
    its_runs = letter_runs[stretch.start..stretch.end]
    if its_runs.all(run => unused[run] <= 0) { continue }
    kept.push(stretch)
    for run in its_runs { unused[run] -= 1 }
  }

  kept.sorted_by(each => each.start)
}
