// What a drafter is shown of a handout. It's a cover and then its letters, so that a large one can
// be sent a letter at a time.
import json { Json }
import time
import ./letters { HandoutId, Reference, TaskId }
import ./passages { Difference }
import ./state { Handout, State }
import ./words { Words }

pub data Cover is Json {
  handout: HandoutId,
  task: TaskId,
  due: time.Date,
  expires: Moment,
  representative: Text,
  letters: Size,  // The number of lines that follow.
}

pub data MarkedLetter is Json {
  reference: Reference,
  writer: Text,
  due: time.Date,
  added_words: Int,
  differences: List<Difference>,
}

pub fn cover(state: State, task: TaskId, handout: Handout) -> Cover {
  due = handout.added_words.keys().map(reference => state.letter(reference).due).min()
    else panic("a handout has at least one letter")
  Cover {
    handout: handout.id,
    task,
    due,
    expires: handout.expires,
    representative: handout.representative,
    letters: handout.added_words.size,
  }
}

// `representative` is the handout's text, which the caller splits once for all of its letters.
pub fn mark(
  state: State,
  handout: Handout,
  representative: Words,
  reference: Reference,
) -> MarkedLetter {
  letter = state.letter(reference)
  MarkedLetter {
    reference,
    writer: letter.writer,
    due: letter.due,
    added_words: handout.added_words[reference],
    differences: passages.differences(representative, Words(state.text(reference))),
  }
}
