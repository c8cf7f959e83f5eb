// What a drafter is shown of a handout. It's a cover and then its letters, so that a large one can
// be sent a letter at a time.
import json { Json }
import time
import ./letters { HandoutId, Reference, TaskId, TaskKind }
import ./passages { Difference }
import ./state { Handout, State }
import ./words { Words }

pub data Cover is Json {
  handout: HandoutId,
  task: TaskId,
  kind: TaskKind,
  due: time.Date,
  expires: Moment,
  representative: Text,
  earlier_reply: Text?,  // In a review, what the writer has already been told.
  letters: Size,         // The number of lines that follow.
}

pub data MarkedLetter is Json {
  reference: Reference,
  writer: Text,
  due: time.Date,
  added_words: Int,
  differences: List<Difference>,
  text: Text?,  // In a review, the whole letter.
}

pub fn cover(state: State, task: TaskId, handout: Handout) -> Cover {
  first = state.letter(handout.added_words.key_at(0))
  Cover {
    handout: handout.id,
    task,
    kind: first.stage.task_kind(),
    due: first.due,
    expires: handout.expires,
    representative: handout.representative,
    earlier_reply: if first.stage is :in_review(id) { state.reply(id).text } else { none },
    letters: handout.added_words.size,
  }
}

// `representative` is the handout's text, which the caller splits once for all of its letters.
pub fn mark(
  state: State,
  handout: Handout,
  representative: Words,
  reference: Reference,
) -> MarkedLetter {
  letter = state.letter(reference)
  text = state.text(reference)
  MarkedLetter {
    reference,
    writer: letter.writer,
    due: letter.due,
    added_words: handout.added_words[reference],
    differences: passages.differences(representative, Words(text)),
    text: if letter.stage is :in_review(_) { text } else { none },
  }
}
