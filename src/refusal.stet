// Why a request was refused. The client gets the case's name and its detail, and nothing changes.
pub table Refusal  | detail: Str {
  forbidden        | "your role may not do that"
  unknown_letter   | "no letter has that reference"
  reference_taken  | "a different letter has that reference"
  future_date      | "a letter can't have been received in the future"
  no_work          | "no task is waiting for a drafter"
  not_held         | "you don't hold that handout"
  not_in_handout   | "a letter that you named isn't in that handout"
  already_answered | "that handout already has a different reply"
  cannot_split     | "a split must move letters from a bundle, and leave its campaign a panel"
}
