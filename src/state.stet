// The stored data, and the rules that every change to it has to follow.
part checks, invariants

import json { Json }
import time
import server/saved_state
import server/store
import ./letters { Body, HandoutId, Letter, Reference, TaskId, TaskKind, Writer }
import ./office { Threshold }
import ./passages
import ./runs { Run }
import ./words { Words }

// The letters that still need work, by their task and then by their due date.
pub data LetterIndexes { open: store.Index<(TaskId, time.Date)> }

pub LetterIndexes is store.Indexes<Reference, Letter> {
  fn add_keys(edit self, _reference: Reference, letter: Letter) {
    if letter.stage is not :closed { @open.add((letter.task, letter.due)) }
  }
}

// A task is stored only while it has open letters.
pub data Task { kind: TaskKind, due: time.Date }

pub data TaskIndexes { due: store.Index<time.Date> }

pub TaskIndexes is store.Indexes<TaskId, Task> {
  fn add_keys(edit self, _id: TaskId, task: Task) { @due.add(task.due) }
}

// What a drafter was given. Its key is the task, so a task can't have two.
pub data Handout {
  id: HandoutId,
  drafter: Text,
  expires: Moment,
  representative: Text,  // The campaign's text as it was then, since later letters may refine it.
  threshold: Int,
  added_words: Map<Reference, Int>,  // This has each of its letters, with the most urgent first.
}

pub data HandoutIndexes { id: store.Index<Text>, drafter: store.Index<Text> }

pub HandoutIndexes is store.Indexes<TaskId, Handout> {
  fn add_keys(edit self, _task: TaskId, handout: Handout) {
    @id.add_unique(handout.id)
    @drafter.add_unique(handout.drafter)
  }
}

// What a reply did.
pub data Receipt is Json { messages: Int, closed: Int, reviews: Int }

// Its key is the handout that it answered, whose representative text it keeps for the reviews.
pub data Reply {
  drafter: Text,
  text: Body,
  flagged: List<Reference>,
  representative: Text,
  receipt: Receipt,
  review_over: Threshold? = none,  // As the drafter gave it, so that a repeat can be recognized.
}

// A reply that's still to be sent to one writer, and which of their letters it answers.
pub data Message { letters: List<Reference> }
pub type MessageKey = (HandoutId, Writer)

// What a split did.
pub data SplitReceipt is Json { task: TaskId, due: time.Date, letters: Int }

// Its key is the handout that was split, and a digest of how its letters were chosen.
pub data Split { drafter: Text, receipt: SplitReceipt }
pub type SplitKey = (HandoutId, Text)

// A campaign outlives its letters, so that later copies are compared with the same text.
pub data Campaign {
  panel: List<Reference>,  // The letters that its representative text was made from.
  sketch: List<Run>,       // A sample of that text's runs.
}

// The campaigns by each run in their sketches, and then by the size of their panels.
pub data CampaignIndexes { run: store.Index<(Run, Size)> }

pub CampaignIndexes is store.Indexes<TaskId, Campaign> {
  fn add_keys(edit self, _id: TaskId, campaign: Campaign) {
    for run in campaign.sketch { @run.add((run, campaign.panel.size)) }
  }
}

pub type State {
  pub letters: store.Table<Reference, Letter, store.InMemory, LetterIndexes> = store.Table(),
  pub texts: store.Table<Reference, Body, store.OnDisk> = store.Table(),
  pub campaigns: store.Table<TaskId, Campaign, store.InMemory, CampaignIndexes> = store.Table(),
  pub representatives: store.Table<TaskId, Text, store.OnDisk> = store.Table(),

  // For each campaign that has been in a split, the text of the handout in its latest one.
  pub split_texts: store.Table<TaskId, Text, store.OnDisk> = store.Table(),

  pub tasks: store.Table<TaskId, Task, store.InMemory, TaskIndexes> = store.Table(),
  pub handouts: store.Table<TaskId, Handout, store.InMemory, HandoutIndexes> = store.Table(),
  pub replies: store.Table<HandoutId, Reply, store.OnDisk> = store.Table(),
  pub outbox: store.Table<MessageKey, Message> = store.Table(),
  pub splits: store.Table<SplitKey, Split, store.OnDisk> = store.Table(),
  pub readonly task_count: Int = 0,
  pub words_version: Int = 1,  // The version of the words that the sketches were made from.
}

pub State is store.Tables

pub const database = saved_state.Database<State>.new()

pub fn State.new() -> State { State {} }

pub State is saved_state.Stored {
  fn rules(before: State, after: State, edit tx: saved_state.Tx) {
    // **Checked and proved.** A check runs after every change, and nothing is saved if it fails.
    kept_dates = tx.keeps_rule(
      "a letter is never removed, and its due date never changes",
      dates_are_fixed(before, after),
    )
    proved require kept_dates

    // **Checked.** These are in checks.stet, with the one above.
    tx.guard_rule("a task is due with its earliest open letter", tasks_are_on_time(before, after))
    tx.guard_rule(
      "a letter changes only when a handout that has it is answered or split",
      only_lent_letters_change(before, after),
    )
    tx.guard_rule(
      "a letter that's above the threshold goes to review",
      additions_are_reviewed(before, after),
    )
    tx.guard_rule(
      "a handout is only renewed, split, or replaced after its lease",
      handouts_are_fixed(before, after, tx.now),
    )

    // **Proved** of every request, and never run. These are in invariants.stet.
    if not tx.skips_proof {
      // As `tasks_are_on_time` checks, a task is due no later than its letters, and no sooner.
      proved require if before.delays_no_letter() { after.delays_no_letter() }
      proved require if before.hurries_no_task() and before.has_true_counts() {
        after.hurries_no_task()
      }

      // `additions_are_reviewed` trusts the handout's counts. These tie them to the letters' texts,
      // and give each review a task of its own.
      proved require if before.has_true_counts() { after.has_true_counts() }
      proved require if before.has_true_counts() { skips_no_review(before, after) }
      proved require keeps_letters(before, after)
      proved require if before.keeps_reviews_apart() { after.keeps_reviews_apart() }

      // No request makes a message for anyone else, or makes one a second time.
      proved require sends_only_answers(before, after) and keeps_replies(before, after)
    }
  }
}

// ## Lookups by a key that was itself stored

pub fn State.letter(self, reference: Reference) -> Letter {
  @letters.get(reference) else panic("a letter is never removed")
}

pub fn State.text(self, reference: Reference) -> Body {
  @texts.get(reference) else panic("a letter is stored with its text")
}

pub fn State.representative(self, campaign: TaskId) -> Text {
  @representatives.get(campaign) else panic("a campaign is stored with its text")
}

pub fn State.reply(self, id: HandoutId) -> Reply {
  @replies.get(id) else panic("a reply is never removed")
}

// ## Tasks

pub fn State.new_task_id(edit self) -> TaskId {
  @task_count += 1
  TaskId(@task_count)
}

pub fn State.most_urgent_letter(self, id: TaskId) -> Letter? {
  claim if result is some(first) {
    first.is_open_in(id) and any key: Reference { @letters.row(key) == first }
  }

  claim every reference: Reference {
    if @letters.row(reference) is some(letter) and letter.is_open_in(id) { result is not none }
  }

  claim every reference: Reference {
    if @letters.row(reference) is some(letter) and letter.is_open_in(id) and result is some(first) {
      first.due <= letter.due
    }
  }

  most_urgent = try @letters.all_by(it => it.open).under(id).limit(1).keys().first()
  @letters.get(most_urgent)
}
