// The stored data, and the rules that every change to it has to follow.
import server/saved_state
import server/store
import ./letters { Body, Letter, Reference }

pub type State {
  pub letters: store.Table<Reference, Letter> = store.Table(),
  pub texts: store.Table<Reference, Body, store.OnDisk> = store.Table(),
}

pub State is store.Tables

pub const database = saved_state.Database<State>.new()

pub State is saved_state.Stored {
  // This runs after every change, and nothing is saved if a rule is broken.
  fn rules(before: State, after: State, edit tx: saved_state.Tx) {
    dates_are_fixed = after.letters.all_changes(before.letters, (_, was, now) => {
      was is none or now?.due == was?.due
    })

    tx.guard_rule("a letter is never removed, and its due date never changes", dates_are_fixed)
  }
}

pub fn State.text(self, reference: Reference) -> Body {
  @texts.get(reference) else panic("a letter is stored with its text")
}
