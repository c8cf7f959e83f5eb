# Notes

## Rules that must always hold
1. A reply closes only the letters that were in the bundle when it was handed out.
2. A letter with added text above the office's threshold always gets individual review, in a task of its own, with its original due date.
3. A bundle is due with its own oldest open letter, and the task that's due first is handed out first.
4. A letter's due date never changes, even when it returns to the queue.
5. A reply makes exactly one message for each writer whom it answers, however often it's sent. The message lists only their letters, and nobody else gets one.
6. No two drafters hold the same task, and a task that a drafter abandons comes back.
7. Nothing that the server has confirmed is lost, even if the power fails.
8. While a campaign has five writers or fewer, every letter in a new handout of its bundle has all the words of that handout's representative text, in order.
9. A split closes no letter and makes no message, and a moved letter is never answered by the handout that it left.
10. While either campaign of a split has five writers or fewer, the text of its new bundle handouts has only words of its latest split handout's text, in order.
11. A bundle's reply never closes a letter that adds more words than its `review_over`.
12. An accepted reply makes the same messages with `review_over` as it would without.
13. A full panel's text has every passage of three words or more that most of the panel have in the same place, and no word that only half of them or fewer have. A repeat's place goes by the words around it.
14. A letter that's its handout's text with one passage put in, anywhere, counts just that passage's words, and has nothing marked as omitted.

A campaign's writers, and their first letters, are always those on its panel. A letter's added text is counted against the handout that answers it.

## Other rules
- The threshold is 12 words by default, which lets a signature and a short address through. An addition of that many or fewer is marked, and is reviewed only if the drafter flags it or gives a `review_over` below its count.
- A reply is a repeat only if its `review_over` is the same number, or is missing both times, even where another number would settle the letters in the same way. A `null` counts as missing.
- A `review_over` has to be written without a point, and fit a signed 64-bit integer. So `2.0` is a `bad_request`.
- A paragraph that writers add after the representative text is settled counts as added in each letter, however many have it, until a drafter splits those letters off.
- A letter that goes to review also gets the bundle's reply, even if the drafter flagged it. Its review makes a second message.
- The office has 30 calendar days to answer, by default. Weekends and holidays aren't considered.
- Letters and replies are kept for ever.
- A letter that's like no other is a bundle of one. Its whole text is the representative text, so the drafter's reply is its individual review, and closes it.
- Case, spacing and punctuation are ignored when words are compared, and accents aren't. An apostrophe doesn't divide a word, whether it's typed as ', ’, ‘, ‛, ʼ, ´, ′, ＇ or a backtick. Each emoji is a word, and so is each character of a script that has no spaces, such as Chinese, Japanese, Thai or Javanese.
- Added words are totaled over a letter, and omitted ones aren't subtracted. A moved passage counts as added, and so do one or two unchanged words between two changes.
- If an addition begins with the same words as the text that follows it, its mark can start after those words and end with the text's. Its count is the same.
- A letter joins the closest campaign that it matches, by the share of all their runs that the two have in common, and the older only on an exact tie. A run counts once however often it comes, so two texts with the same runs in another order are tied. Only a split moves a letter to another campaign, and campaigns never merge.
- The search for a match samples each campaign's runs, so it can miss a marginal one. It can also miss a short campaign that still has one writer, if dozens of longer letters have quoted it since. The letter then begins its own bundle.
- A campaign is remembered after its letters are closed, so a later copy reopens the same task, and its earlier writers keep their say in the text.
- Two letters are from the same writer only if `writer` is exactly the same. A writer has one vote in a representative text, however many copies they send. A free place on a panel goes to the next letter that's submitted by a writer who isn't on it, whenever that was received.
- Whether a handout's text is shortened goes by the campaign's panel when the handout is first collected. A first letter shortens it even if it's closed or in review, and a later letter only if it's in the handout. Shortening has no effect on which campaign a letter joins.
- A shortened text has its remaining passages as they were written, with one space between them. It's empty if no word remains.
- Until a campaign has 15 writers, a sentence that's mostly a writer's own, with at least three words of theirs, has no say in the representative text. So a phrase that two questions share by chance counts as added in both. A sentence of the campaign's is left out too, while half of its writers have buried it in their own words. A sentence ends at a full stop, a question or exclamation mark, or a blank line.
- A phrase that a writer quotes from the campaign counts as added. If the same words end one passage of the representative text and begin the next, it has them once, provided that some letter does.
- Each passage of a representative text is written as in the shortest letter on the panel that has it.
- A handout keeps the threshold, the representative text and the counts that it was collected with, and its reviews are marked against that text. A new `--answer-days` applies only to new letters.
- Of two tasks that are due on the same day, the one with the lower number goes first.
- While a bundle is held, the letters that join it wait, and no other drafter gets them.
- A split fills the new panel from the moved letters, in the handout's order, with one letter for each writer. The old panel loses only its moved letters, and is filled in the same way from those left in the handout. Letters that wait outside the handout fill neither.
- Both texts are then worked out afresh, however little the letters have in common. A panel of one has its whole letter as its text. If a text is empty, no later letter joins that campaign.
- A letter can't take a free place on a panel if the new text would no longer match it, or a panel letter that matches now. It goes to the next closest campaign instead. A letter that a split left on the panel, and that already doesn't match, keeps nobody out.
- If splits have made more than 32 campaigns with nearly the same text, the search can miss those with the smallest panels, and of those the oldest. A copy then joins the closest of the others, with its differences marked.
- A split is a repeat if it has the same drafter and handout, and either the same set of references or a phrase with the same words. Naming the letters that a phrase moved isn't a repeat.
- A split doesn't renew the lease. Like a reply, it's accepted after the lease has run out, until another drafter collects the task.
- A phrase matches whole words anywhere in a letter, even across the end of a sentence. Only the request's line limits its size.
- Dates are in UTC. `received` may be any day up to tomorrow, which allows for the office's time zone.
