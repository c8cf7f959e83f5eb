// Works out what a new handout shows: its text, which is shortened if the campaign has few writers,
// and the counts of as many letters as there's room and time for.
import ./letters { Reference, TaskId }
import ./office { HandoutLetters }
import ./panels
import ./passages { Shortened }
import ./state { is_count_of, State }
import ./words { Words }

// Other changes wait while a handout's letters are compared, so that has a limit. It's on time and
// not on size, because a diff of very repetitive texts is some 30 times slower than a usual one.
pub const usual_time_limit = 2s

// The text that a handout shows, and how many words each of its letters adds to that.
pub data Comparison { representative: Text, added_words: Map<Reference, Int> = Map() }

// Compares as many of the task's letters as fit in a handout, most urgent first.
pub fn compare_letters(
  state: State,
  task: TaskId,
  max_letters: HandoutLetters,
  time_limit: Duration,
) -> Comparison {
  claim state.are_open_in(task, result.added_words)
  claim result.has_true_counts(state)

  // It has the task's most urgent letter, however few it has room or time for.
  claim every other: Reference {
    if state.letters.row(other) is some(letter) and letter.is_open_in(task) {
      any reference, _ in result.added_words {
        state.letters.row(reference) is some(lent) and lent.due <= letter.due
      }
    }
  }

  deadline = Clock.monotonic() + time_limit
  representative = representative_of(state, task)
  references = most_urgent_references(state, task, max_letters)

  // A review has no campaign.
  if state.campaigns.get(task) is some(campaign) and panels.has_few_writers(campaign.panel) {
    shorten_by = panel_and_split_texts(state, task, campaign.panel)
    return compare_with_shortened(state, representative, shorten_by, references, deadline)
  }

  var comparison = Comparison { representative }
  comparison.count(state, references, deadline)
  comparison
}

// A review is marked against the text that its letter's first reply answered.
fn representative_of(state: State, task: TaskId) -> Text {
  letter = state.most_urgent_letter(task) else panic("a stored task has an open letter")
  if letter.stage is :in_review(id) {
    state.reply(id).representative
  } else {
    state.representative(task)
  }
}

// These shorten each handout of the campaign, whichever letters it has.
fn panel_and_split_texts(state: State, task: TaskId, panel: [Reference]) -> List<Text> {
  var texts = panels.texts(state, panel)

  // A split can leave a few writers with a question that's in all of their letters.
  if state.split_texts.get(task) is some(text) { texts.push(text) }
  texts
}

// The text is shortened by all of `shorten_by`, and by just those of `references` that are counted.
//
// One more letter can shorten it again, which spoils every count so far. So this takes letters in
// rounds that double in size, and when time runs out it returns the last round that it finished.
fn compare_with_shortened(
  state: State,
  representative: Text,
  shorten_by: [Text],
  references: [Reference],
  deadline: MonotonicTime,
) -> Comparison {
  claim result.has_true_counts(state)
  claim every reference, _ in result.added_words { references.has(reference) }
  claim references.is_empty() or result.added_words.has(references[0])

  var shortened = Shortened(representative)
  for text in shorten_by { shortened.drop_omitted(Words(text)) }

  var finished = Comparison { representative }, start: Size = 0
  while start < references.size {
    invariant if start == 0 {
      finished.added_words.is_empty()
    } else {
      finished.added_words.has(references[0])
    }

    end = min(2 * start + 1, references.size)
    for reference in references[start..end] {
      if start > 0 and Clock.monotonic() >= deadline { return finished }
      shortened.drop_omitted(Words(state.text(reference)))
    }

    text = shortened.text()
    var round = if text == finished.representative {
      finished
    } else {
      Comparison { representative: text }
    }

    round.count(state, references[round.added_words.size..end], deadline)
    if round.added_words.size < end { break }
    (finished, start) = (round, end)
  }

  finished
}

// Adds the counts of these letters until the deadline, and of the first one even after it.
fn Comparison.count(edit self, state: State, references: [Reference], deadline: MonotonicTime) {
  claim if (old self).has_true_counts(state) { @has_true_counts(state) }
  claim every each, _ in @added_words { (old @added_words).has(each) or references.has(each) }
  claim every each, _ in old @added_words { @added_words.has(each) }
  claim references.is_empty() or @added_words.has(references[0])

  original = Words(@representative)
  for reference in references {
    @added_words[reference] = passages.added_words(original, Words(state.text(reference)))
    if Clock.monotonic() >= deadline { break }
  }
}

fn most_urgent_references(state: State, task: TaskId, limit: HandoutLetters) -> List<Reference> {
  claim every each in result {
    state.letters.row(each) is some(letter) and letter.is_open_in(task)
  }

  claim every other: Reference {
    if state.letters.row(other) is some(letter) and letter.is_open_in(task) {
      result.size > 0 and state.letters.row(result[0]) is some(first) and first.due <= letter.due
    }
  }

  state.letters.all_by(it => it.open).under(task).limit(limit).keys()
}

// ## Terms for the claims

pub spec fn Comparison.has_true_counts(self, state: State) -> Bool {
  every reference, added in @added_words {
    state.texts.row(reference) is some(text) and is_count_of(@representative, text, added)
  }
}
