// Works out a campaign's representative text from some of its letters.
//
// It can't simply be the first letter. If that had a personal question, the question would pass
// for part of the campaign, and would never be reviewed.
import ./majority { Ballot, CommonStretch }
import ./outline
import ./runs { Run, run_length, Stretch }
import ./words { Range, Words }

// The representative text is settled once this many writers have had a say in it.
pub const panel_size = 15

// `is_close` says whether each of the letters is a close match for the text.
pub data Consensus { text: Text, is_close: List<Bool> }

// Returns the letters' consensus, or none if any that's a close match for the `current` text isn't
// one for that. Only a split can leave a letter on a panel whose text it doesn't match, and such a
// letter mustn't keep later copies out.
pub fn refined_text(current: Str, letters: [Text]) -> Text? {
  Consensus { text, is_close } = try consensus(letters)
  for i, letter in letters {
    if not is_close[i] and is_close_match(letter, current) { return none }
  }

  text
}

fn is_close_match(a: Str, b: Str) -> Bool {
  runs.closeness(runs.of(Words(a).keys), runs.of(Words(b).keys)) is not none
}

// Finds what more than half of the letters have in common, however little that is, and even if no
// one letter has it all. Returns none if there are no letters.
pub fn consensus(letters: [Text]) -> Consensus? {
  if letters.is_empty() { return none }
  texts = letters.map(letter => Words(letter))

  // A lone letter is the text just as it was written, as it is when it begins a campaign.
  text = if letters is [only] { only } else { written_out(outline.of(ballots(texts)), texts) }
  text_runs = runs.of(Words(text).keys)
  is_close = texts.map(each => runs.closeness(runs.of(each.keys), text_runs) is not none)
  Consensus { text, is_close }
}

// Joins the stretches' words, each as the shortest letter that has them wrote them.
fn written_out(stretches: [CommonStretch], texts: [Words]) -> Text {
  var text = "", last_word_at: Size = 0
  for i, common in stretches {
    (letter, stretch) = common.copies().min_by(((each, _)) => texts[each].keys.size)
      else panic("most of the letters have each stretch")
    source = texts[letter]
    range = stretch.words_among(source.keys.size)
    shared = if i == 0 { 0 } else { overlap(stretches[i - 1], common, texts) }
    if shared > 0 {
      // Changing letters at a word that both have keeps the spacing on each side of it.
      text.truncate(last_word_at)
      text.add(source.passage(Range { ..range, start: range.start + shared - 1 }))
    } else {
      if i > 0 { text.add(" ") }
      text.add(source.passage(range))
    }

    last_word_at = text.size - source.passage(Range { ..range, start: range.end - 1 }).size
  }

  text
}

// The most words that are both the end of `first` and the start of `second` in any one letter.
fn overlap(first: CommonStretch, second: CommonStretch, texts: [Words]) -> Size {
  var most: Size = 0
  for (letter, earlier) in first.copies() {
    if second.starts[letter] is some(start) and start > earlier.start {
      word_count = texts[letter].keys.size
      later = Stretch { start, end: start + second.size }
      most = max(most, earlier.words_among(word_count).end - later.words_among(word_count).start)
    }
  }

  most
}

// Most of a few writers may use a phrase by chance, such as "I would like to know". If most of a
// full panel do, the campaign has prompted it.
fn ballots(texts: [Words]) -> List<Ballot> {
  run_lists = texts.map(text => runs.in_order(text.keys))
  if texts.size >= panel_size { return run_lists.map(list => list.map(run => some(run))) }

  common = majority_runs(run_lists)
  texts.map(text => runs_outside_own_sentences(text, common))
}

// The runs that more than half of the letters have, each with how many times they have it.
fn majority_runs(run_lists: [List<Run>]) -> Map<Run, Int> {
  var votes = Map<(Run, Int), Int>()  // How many letters have each run at least so many times.
  for list in run_lists {
    var seen = Map<Run, Int>()
    for run in list {
      seen.increment(run)
      votes.increment((run, seen[run]))
    }
  }

  var times = Map<Run, Int>()
  for (run, _), count in votes {
    if 2 * count > run_lists.size { times.increment(run) }
  }

  times
}

// A sentence is the writer's own if most of its words are, and there are enough of them for a run.
fn runs_outside_own_sentences(text: Words, common: Map<Run, Int>) -> Ballot {
  letter_runs = runs.in_order(text.keys)
  var is_own = List.filled(text.keys.size, true)
  for stretch in campaign_stretches(letter_runs, common) {
    range = stretch.words_among(text.keys.size)
    for i in range.start..range.end { is_own[i] = false }
  }

  var outside = letter_runs.map(run => some(run)), start: Size = 0
  for end in 1..=text.keys.size {
    if end < text.keys.size and not text.ends_sentence(end - 1) { continue }
    own = is_own[start..end].count(each => each)
    if 2 * own > end - start and own >= run_length {
      outside[start..end + run_length - 1].fill(none)
    }

    start = end
  }

  outside
}

// Returns the stretches of common runs, in order. A personal question often borrows a phrase from
// the campaign, so this leaves out a stretch if longer ones already have all of its runs.
fn campaign_stretches(letter_runs: [Run], common: Map<Run, Int>) -> List<Stretch> {
  var stretches = List<Stretch>(), start: Size = 0
  for chunk in letter_runs.chunks_by(run => common.has(run)) {
    if common.has(chunk[0]) { stretches.push(Stretch { start, end: start + chunk.size }) }
    start += chunk.size
  }

  var kept = List<Stretch>(), unused = copy common
  for stretch in stretches.sorted_by(each => each.start - each.end) {
    its_runs = letter_runs[stretch.start..stretch.end]
    if its_runs.all(run => unused[run] <= 0) { continue }
    kept.push(stretch)
    for run in its_runs { unused[run] -= 1 }
  }

  kept.sorted_by(each => each.start)
}
