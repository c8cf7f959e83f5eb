// Moves some of a handout's letters into a campaign of their own.
import codec
import json { Json }
import sha256
import ./campaigns
import ./handouts
import ./letters { HandoutId, Letter, Reference, TaskId }
import ./phrases { Phrase }
import ./refusal { Refusal }
import ./schedule
import ./state { Handout, Split, SplitKey, SplitReceipt, State }
import ./upgrade
import ./words

pub data SplitRequest is Json {
  handout: HandoutId,
  letters: List<Reference>? = none,
  phrase: Text? = none,
} where (letters is none) != (phrase is none), "must have either letters or a phrase"

// Two requests have the same key if one repeats the other. It has a digest because a list of
// letters may be over half a megabyte. Keys are saved, so a version's key mustn't ever change.
fn SplitRequest.key(self, words_version: Int) -> SplitKey {
  references = @letters.map(named => Set.of(named).keys().sorted())
  phrase = @phrase.map(text => upgrade.saved_phrase(text, words_version))
  (@handout, codec.hex(sha256.sha256(json.encode((references, phrase)))))
}

// The split that this request repeats, if that was saved with an earlier version of the words.
fn SplitRequest.earlier_split(self, state: State) -> Split? {
  for version in reverse 1..words.version {
    if state.splits.get(@key(version)) is some(saved) { return saved }
  }

  none
}

// Sending the same split again changes nothing, so a client can safely retry.
pub fn split(edit state: State, drafter: Str, request: SplitRequest) -> SplitReceipt {
  spec before = old state

  // **Letters.** A letter changes only by leaving this drafter's handout for the new bundle. So
  // none is closed, and no due date changes.
  claim every reference: Reference {
    state.letters.row(reference) == before.letters.row(reference)
      or (succeeds and is_moved(before, state, reference, result.task) and any task: TaskId {
        before.handouts.row(task) is some(lent)
          and lent.id == request.handout
          and lent.drafter == drafter
          and lent.added_words.has(reference)
      })
  }

  // **Answers.** It makes no message, and a moved letter isn't in any handout that could answer it.
  claim identical(state.outbox, before.outbox)
  claim if before.has_true_counts() and before.keeps_reviews_apart() {
    every task: TaskId {
      if state.handouts.row(task) is some(lent) {
        every reference, _ in lent.added_words {
          state.letters.row(reference) == before.letters.row(reference)
        }
      }
    }
  }

  claim if fails { identical(state, before) }

  // **Due dates.** Both bundles are due with their own oldest letters.
  claim if before.delays_no_letter() { state.delays_no_letter() }
  claim if before.hurries_no_task() and before.has_true_counts() { state.hurries_no_task() }

  claim if before.has_true_counts() { state.has_true_counts() }
  claim if before.keeps_reviews_apart() { state.keeps_reviews_apart() }

  key = request.key(words.version)
  saved = state.splits.get(key) else request.earlier_split(state)
  if saved is some(earlier) and earlier.drafter == drafter { return earlier.receipt }

  (task, handout) = handouts.held_by(state, drafter, request.handout)
  (moved, left) = partition(handout.added_words, chosen_letters(state, handout, request))
  is_review = moved.any(each => state.letter(each).stage is not :bundled)
  if is_review or moved.is_empty() { fail Refusal.cannot_split }

  new_task = campaigns.divide(edit state, task, moved, left.keys())
  state.split_texts.put(task, handout.representative)
  state.split_texts.put(new_task, handout.representative)

  move_letters(edit state, moved, new_task)
  prove if before.has_true_counts() { before.are_open_in(task, handout.added_words) }
  prove if before.has_true_counts() { state.are_open_in(task, left) }
  prove if before.has_true_counts() {
    every other: TaskId {
      if other != task and before.handouts.row(other) is some(lent) {
        state.are_open_in(other, lent.added_words)
      }
    }
  }

  schedule.reschedule(edit state, task)
  schedule.reschedule(edit state, new_task)
  if left.is_empty() {
    state.handouts.remove(task)
  } else {
    state.handouts.put(task, Handout { ..handout, added_words: left })
  }

  queued = state.tasks.get(new_task) else panic("the moved letters are open")
  receipt = SplitReceipt { task: new_task, due: queued.due, letters: moved.size }
  state.splits.insert(key, Split { drafter, receipt })
  receipt
}

fn chosen_letters(state: State, handout: Handout, request: SplitRequest) -> Set<Reference> {
  if request.phrase is some(text) {
    phrase = Phrase(text)
    return Set.of(handout.added_words.keys().filter(each => phrase.is_in(state.text(each))))
  }

  named = request.letters else panic("a request without a phrase has letters")
  if not named.all(reference => handout.added_words.has(reference)) { fail Refusal.not_in_handout }
  Set.of(named)
}

// Returns the chosen letters, and the counts of the others, both in the handout's order.
fn partition(
  added_words: Map<Reference, Int>,
  chosen: Set<Reference>,
) -> (List<Reference>, Map<Reference, Int>) {
  claim every reference in result.0 { added_words.has(reference) }
  claim every reference, added in result.1 {
    added_words.get(reference) == added and not result.0.has(reference)
  }

  moved = added_words.keys().filter(reference => chosen.has(reference))
  (moved, added_words.filter((reference, _) => not chosen.has(reference)))
}

fn move_letters(edit state: State, moved: [Reference], task: TaskId) {
  claim every reference: Reference {
    if moved.has(reference) {
      is_moved(old state, state, reference, task)
    } else {
      state.letters.row(reference) == (old state).letters.row(reference)
    }
  }

  for reference in moved {
    state.letters.put(reference, Letter { ..state.letter(reference), task })
  }
}

// ## Terms for the claims

// The letter is now in that task, and is otherwise as it was.
spec fn is_moved(before: State, after: State, reference: Reference, task: TaskId) -> Bool {
  before.letters.row(reference) is some(was)
    and after.letters.row(reference) == Letter { ..was, task }
}
