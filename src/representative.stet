// Works out a campaign's representative text from some of its letters.
//
// It can't simply be the first letter. If that had a personal question, the question would pass
// for part of the campaign, and would never be reviewed. So the letters vote, in four steps:
//
// 1. ballots.stet turns each letter into its runs of words, and strikes out any that have no say.
// 2. majority.stet finds the longest stretches of runs that more than half of the ballots have.
// 3. outline.stet drops the stretches that longer ones cover, and puts the rest in order.
// 4. `written_out` turns those back into words, as one of the letters wrote them.
import ./ballots
import ./majority { CommonStretch }
import ./outline
import ./panels { panel_size }
import ./runs { Stretch }
import ./words { Range, Words }

// `is_close` says whether each of the letters is a close match for the text.
pub data Consensus { text: Text, is_close: List<Bool> }

// Returns the letters' consensus, or none if any that's a close match for the `current` text isn't
// one for that. Only a split can leave a letter on a panel whose text it doesn't match, and such a
// letter mustn't keep later copies out.
pub fn refined_text(current: Str, letters: [Text]) -> Text? {
  Consensus { text, is_close } = try consensus(letters)
  for i, letter in letters {
    if not is_close[i] and is_close_match(letter, current) { return none }
  }

  text
}

fn is_close_match(a: Str, b: Str) -> Bool {
  runs.closeness(runs.of_text(a), runs.of_text(b)) is not none
}

// Finds what more than half of the letters have in common, however little that is, and even if no
// one letter has it all. Returns none if there are no letters.
pub fn consensus(letters: [Text]) -> Consensus? {
  if letters.is_empty() { return none }
  texts = letters.map(letter => Words(letter))

  // A lone letter is the text just as it was written, as it is when it begins a campaign.
  text = if letters is [only] { only } else { voted_text(texts) }
  text_runs = runs.of_text(text)
  is_close = texts.map(each => runs.closeness(runs.of(each.keys), text_runs) is not none)
  Consensus { text, is_close }
}

fn voted_text(texts: [Words]) -> Text {
  votes = ballots.of(texts, is_full_panel: texts.size >= panel_size)
  common = majority.longest_stretches(votes)
  written_out(outline.of(votes, common), texts)
}

// Joins the stretches' words, each as the shortest letter that has them wrote them.
fn written_out(stretches: [CommonStretch], texts: [Words]) -> Text {
  var text = "", last_word_at: Size = 0
  for i, common in stretches {
    (letter, stretch) = common.copies().min_by(((each, _)) => texts[each].keys.size)
      else panic("most of the letters have each stretch")
    source = texts[letter]
    range = stretch.words_among(source.keys.size)
    shared = if i == 0 { 0 } else { overlap(stretches[i - 1], common, texts) }
    if shared > 0 {
      // Changing letters at a word that both have keeps the spacing on each side of it.
      text.truncate(last_word_at)
      text.add(source.passage(Range { ..range, start: range.start + shared - 1 }))
    } else {
      if i > 0 { text.add(" ") }
      text.add(source.passage(range))
    }

    last_word_at = text.size - source.passage(Range { ..range, start: range.end - 1 }).size
  }

  text
}

// The most words that are both the end of `first` and the start of `second` in any one letter.
fn overlap(first: CommonStretch, second: CommonStretch, texts: [Words]) -> Size {
  var most: Size = 0
  for (letter, earlier) in first.copies() {
    if second.starts[letter] is some(start) and start > earlier.start {
      word_count = texts[letter].keys.size
      later = Stretch { start, end: start + second.size }
      most = max(most, earlier.words_among(word_count).end - later.words_among(word_count).start)
    }
  }

  most
}
