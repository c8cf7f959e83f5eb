// What goes over the connection, which is one JSON object on each line. README.md describes it.
import json { Json }
import time
import ./intake { Submission }
import ./letters { Letter, Reference }

pub type Request = submit(Submission) | status(StatusRequest)
pub Request is Json { tag = :member("op") }

pub data StatusRequest is Json { reference: Reference }

pub data Failure is Json { error: Text, detail: Text }

pub data LetterStatus is Json { reference: Reference, received: time.Date, due: time.Date }

pub fn status_of(reference: Reference, letter: Letter) -> LetterStatus {
  LetterStatus { reference, received: letter.received, due: letter.due }
}
