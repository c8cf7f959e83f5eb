// The stored data, and the rules that every change to it has to follow.
import server/saved_state
import server/store
import ./letters { Body, Letter, Reference, TaskId }
import ./runs { Run }

// A campaign outlives its letters, so that later copies are compared with the same text.
pub data Campaign {
  panel: List<Reference>,  // The letters that its representative text was made from.
  sketch: List<Run>,       // A sample of that text's runs.
}

pub data CampaignIndexes { run: store.Index<Run> }

pub CampaignIndexes is store.Indexes<TaskId, Campaign> {
  fn add_keys(edit self, _id: TaskId, campaign: Campaign) {
    for run in campaign.sketch { @run.add(run) }
  }
}

pub type State {
  pub letters: store.Table<Reference, Letter> = store.Table(),
  pub texts: store.Table<Reference, Body, store.OnDisk> = store.Table(),
  pub campaigns: store.Table<TaskId, Campaign, store.InMemory, CampaignIndexes> = store.Table(),
  pub representatives: store.Table<TaskId, Text, store.OnDisk> = store.Table(),
  task_count: Int = 0,
}

pub State is store.Tables

pub const database = saved_state.Database<State>.new()

pub fn State.new() -> State { State {} }

pub State is saved_state.Stored {
  // This runs after every change, and nothing is saved if a rule is broken.
  fn rules(before: State, after: State, edit tx: saved_state.Tx) {
    dates_are_fixed = after.letters.all_changes(before.letters, (_, was, now) => {
      was is none or now?.due == was?.due
    })

    tx.guard_rule("a letter is never removed, and its due date never changes", dates_are_fixed)
  }
}

// ## Lookups by a key that was itself stored

pub fn State.letter(self, reference: Reference) -> Letter {
  @letters.get(reference) else panic("a letter is never removed")
}

pub fn State.text(self, reference: Reference) -> Body {
  @texts.get(reference) else panic("a letter is stored with its text")
}

pub fn State.representative(self, campaign: TaskId) -> Text {
  @representatives.get(campaign) else panic("a campaign is stored with its text")
}

// ## Tasks

pub fn State.new_task_id(edit self) -> TaskId {
  @task_count += 1
  TaskId(@task_count)
}
