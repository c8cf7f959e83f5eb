// Moves some of a handout's letters into a campaign of their own.
import codec
import json { Json }
import sha256
import ./campaigns
import ./handouts
import ./letters { HandoutId, Letter, Reference, TaskId }
import ./phrases { Phrase }
import ./refusal { Refusal }
import ./schedule
import ./state { Handout, Split, SplitKey, SplitReceipt, State }

pub data SplitRequest is Json {
  handout: HandoutId,
  letters: List<Reference>? = none,
  phrase: Text? = none,
} where (letters is none) != (phrase is none), "must have either letters or a phrase"

// Two requests have the same key if one repeats the other. It has a digest because a list of
// letters may be over half a megabyte. Keys are saved, so this mustn't change between releases.
fn SplitRequest.key(self) -> SplitKey {
  references = @letters.map(named => Set.of(named).keys().sorted())
  words = @phrase.map(text => Phrase(text).key)
  (@handout, codec.hex(sha256.sha256(json.encode((references, words)))))
}

// Sending the same split again changes nothing, so a client can safely retry.
pub fn split(edit state: State, drafter: Str, request: SplitRequest) -> SplitReceipt {
  key = request.key()
  if state.splits.get(key) is some(earlier) and earlier.drafter == drafter {
    return earlier.receipt
  }

  (task, handout) = handouts.held_by(state, drafter, request.handout)
  chosen = chosen_letters(state, handout, request)
  moved = handout.added_words.keys().filter(reference => chosen.has(reference))
  left = handout.added_words.filter((reference, _) => not chosen.has(reference))
  if moved.is_empty() { fail Refusal.cannot_split }

  new_task = campaigns.divide(edit state, task, moved, left.keys())
  state.split_texts.put(task, handout.representative)
  state.split_texts.put(new_task, handout.representative)

  move_letters(edit state, moved, new_task)
  schedule.reschedule(edit state, task)
  schedule.reschedule(edit state, new_task)
  if left.is_empty() {
    state.handouts.remove(task)
  } else {
    state.handouts.put(task, Handout { ..handout, added_words: left })
  }

  queued = state.tasks.get(new_task) else panic("the moved letters are open")
  receipt = SplitReceipt { task: new_task, due: queued.due, letters: moved.size }
  state.splits.insert(key, Split { drafter, receipt })
  receipt
}

fn chosen_letters(state: State, handout: Handout, request: SplitRequest) -> Set<Reference> {
  if request.phrase is some(text) {
    phrase = Phrase(text)
    return Set.of(handout.added_words.keys().filter(each => phrase.is_in(state.text(each))))
  }

  named = request.letters else panic("a request without a phrase has letters")
  if not named.all(reference => handout.added_words.has(reference)) { fail Refusal.not_in_handout }
  Set.of(named)
}

fn move_letters(edit state: State, moved: [Reference], task: TaskId) {
  for reference in moved {
    state.letters.put(reference, Letter { ..state.letter(reference), task })
  }
}
