// What goes over the connection, which is one JSON object on each line. README.md describes it.
import json { Json }
import time
import ./intake { Submission }
import ./letters { HandoutId, Letter, Reference, TaskId }
import ./outbox { MessageId }
import ./replies { Acknowledgment }
import ./splits { SplitRequest }
import ./staff { Role }

// The first line on a connection.
pub data SignIn is Json { role: Role, token: Text }
pub data Welcome is Json { name: Text }

// Each line after that.
pub type Request =
  | submit(Submission)
  | status(StatusRequest)
  | queue
  | collect
  | release(ReleaseRequest)
  | reply(Acknowledgment)
  | split(SplitRequest)
  | outbox(OutboxRequest)
  | sent(MessageId)

pub Request is Json { tag = :member("op") }

pub table is_allowed(role: Role, request: Request) -> Bool {
  _         | :status(_) or :queue                 => true
  :mailroom | :submit(_) or :outbox(_) or :sent(_) => true
  :drafter  | :collect or :release(_) or :reply(_) or :split(_) => true
  _         | _                                    => false
}

pub data StatusRequest is Json { reference: Reference }
pub data ReleaseRequest is Json { handout: HandoutId }
pub data OutboxRequest is Json { after: MessageId? }

pub data Done is Json { done: Bool = true }
pub data Sent is Json { removed: Bool }
pub data Failure is Json { error: Text, detail: Text }

// `messages` is the number of lines that follow, and `total` counts the whole outbox.
pub data OutboxPage is Json { total: Size, messages: Size }

pub data LetterStatus is Json {
  reference: Reference,
  received: time.Date,
  due: time.Date,
  task: TaskId,
  stage: Text,
}

pub fn status_of(reference: Reference, letter: Letter) -> LetterStatus {
  LetterStatus {
    reference,
    received: letter.received,
    due: letter.due,
    task: letter.task,
    stage: letter.stage.label(),
  }
}
