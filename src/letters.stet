// A letter, and the limits on its parts. Each limit is part of a type, so it's checked where a
// request is read.
import time

const max_body_size = 64 << 10

// The mailroom's own name for a letter, such as its file number.
pub type Reference = Text where is_reference(it), "must be 1 to 64 ASCII characters, with no spaces"

// Where the answer goes. Two letters are from the same writer if this is exactly the same.
pub type Writer = Text
  where it.size <= 320 and not it.is_blank(), "must be 1 to 320 bytes, and not blank"

// The text of a letter or a reply.
pub type Body = Text
  where it.size <= max_body_size and not it.is_blank(), "must be 1 to 65536 bytes, and not blank"

// A task is a piece of drafting work. These count from 1.
pub type TaskId = distinct Int

// A handout is one loan of a task to a drafter.
pub type HandoutId = Text where it.size <= 64

pub type Stage =
  | bundled               // It's waiting for its campaign's reply.
  | in_review(HandoutId)  // It had the reply to that handout, and needs one of its own.
  | closed

pub type TaskKind = bundle | review

// The kind of task that an open letter is in.
pub fn Stage.task_kind(self) -> TaskKind {
  if self is :in_review(_) { :review } else { :bundle }
}

pub fn Stage.label(self) -> Str {
  match self {
    :bundled => "bundled"
    :in_review(_) => "review"
    :closed => "closed"
  }
}

// Its text is stored apart, since that's large and never changes.
pub data Letter { writer: Writer, received: time.Date, due: time.Date, task: TaskId, stage: Stage }

pub spec fn Letter.is_open_in(self, task: TaskId) -> Bool {
  @task == task and @stage is not :closed
}

fn is_reference(text: Str) -> Bool { 1 <= text.size <= 64 and text.bytes.all(c => c is '!'..='~') }
