// The policies that the office chooses when it starts the server.

pub type AnswerDays = Int where 0 <= it <= 3_650

pub data Office {
  answer_days: AnswerDays,  // A letter is due this many days after it was received.
}
