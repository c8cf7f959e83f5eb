// The policies that the office chooses when it starts the server.

pub type AnswerDays = Int where 0 <= it <= 3_650
pub type Threshold = Int where it >= 0

// One change to the store answers all of a handout's letters, which limits their number.
pub type HandoutLetters = Int where 1 <= it <= 10_000

pub data Office {
  answer_days: AnswerDays,  // A letter is due this many days after it was received.
  threshold: Threshold,  // A letter with more added words than this gets individual review.
  lease: Duration,  // A drafter has a task to themselves for this long.
  handout_letters: HandoutLetters,  // A handout has at most this many letters.
}
