# Notes

## Rules that must always hold
1. A reply closes only the letters that were in the bundle when it was handed out.
2. A bundled letter whose added text is above the office's threshold, or above its reply's `review_over`, always gets individual review, in a task of its own.
3. A bundle is due with its own oldest open letter, and the task that's due first is handed out first.
4. A letter's due date never changes, even when it returns to the queue.
5. A reply makes exactly one message for each writer whom it answers, however often it's sent and whatever its `review_over`. The message lists only their letters, and nobody else gets one.
6. No two drafters hold the same task, and a task that a drafter abandons comes back.
7. Nothing that the server has confirmed is lost, even if the power fails, so long as its files aren't damaged afterward.
8. While a campaign has five writers or fewer, the text of each new handout of its bundle has only words that every letter in that handout has, in order. If the campaign has been in a split, the text of its latest split handout has them in order too.
9. A split closes no letter and makes no message, and a moved letter is never answered by the handout that it left.
10. A full panel's text has every passage of three words or more that most of the panel have in the same place, and no word that only half of them or fewer have. A repeat's place goes by the words around it.
11. A letter that's its handout's text with one passage put in, anywhere, counts just that passage's words, and has nothing marked as omitted.

A campaign's writers, and their first letters, are always those on its panel. A letter's added text is counted against the handout that answers it.

## Other rules
### Words and counts
README.md's limits give the exceptions to the first two.
- Case, spacing and punctuation are ignored when words are compared, and accents aren't. An apostrophe doesn't divide a word, whether it's typed as ', ’, ‘, ‛, ʼ, ´, ′, ＇ or a backtick.
- An emoji is a word, and so is each character of a script that has no spaces, such as Chinese, Japanese, Thai or Javanese.
- Added words are totaled over a letter, and omitted ones aren't subtracted. A moved passage counts as added, and so does a phrase that's quoted from the campaign. So do one or two unchanged words between two changes.
- If an addition begins with the same words as the text that follows it, its mark can start after those words and end with the text's. Its count is the same.

### Joining a campaign
- A letter joins the closest campaign that it matches, by the share of all their runs that it and the unshortened text have in common, and the older only on an exact tie. A run counts once however often it comes, so two texts with the same runs in another order are tied. Only a split moves a letter to another campaign.
- The search samples each campaign's runs, so it can miss a marginal match. It can miss a short campaign that still has one writer, if dozens of longer letters have quoted it since. If splits have made more than 32 campaigns with nearly the same text, it can miss those with the smallest panels, and of those the oldest. The letter then joins the closest that was found, or begins its own bundle.
- A letter can't take a free place on a panel if the new text would no longer match it, or a panel letter that matches now. It goes to the next closest campaign instead.
- A campaign is remembered after its letters are closed, so a later copy reopens the same task, and its earlier writers keep their say in the text.
- Two letters are from the same writer only if `writer` is exactly the same. A free place on a panel goes to the next letter that's submitted by a writer who isn't on it, whenever that was received.

### A campaign's text
- A panel of one has its whole letter as its text. So the reply to a letter that's like no other is its individual review, and closes it. If a text is empty, no later letter joins that campaign.
- A passage needs three words in a row, unless it begins or ends the letter, and is written as in the shortest letter on the panel that has it. If the same words end one passage and begin the next, the text has them once, provided that some letter does.
- Two passages go in the order that most of the letters with both give them, or the earliest on the panel in a tie. One is never put inside another.
- Until a campaign has 15 writers, a sentence that's mostly a writer's own, with at least three words of theirs, has no say in the text. So a phrase that two questions share by chance counts as added in both. A sentence of the campaign's is left out too, while half of its writers have buried it in their own words. A sentence ends at a blank line, or at any of . ? ! 。 ？ ！ ؟ and ।
- A paragraph that writers add after the panel is full counts as added in each letter, however many have it, until a drafter splits those letters off.
- Whether a handout's text is shortened goes by the panel when the handout is first collected. A letter on the panel shortens it even if it's closed or in review. The remaining passages are as they were written, with one space between them, and the text is empty if no word remains.

### Handouts and replies
- Dates are in UTC, and weekends and holidays count as days. `received` may be any day up to tomorrow, which allows for the office's time zone. A new `--answer-days` applies only to new letters.
- Of two tasks that are due on the same day, the one with the lower number goes first.
- While a bundle is held, the letters that join it wait, and no other drafter gets them.
- A handout keeps the threshold, the representative text and the counts that it was collected with, and its reviews are marked against that text.
- A letter that goes to review also gets the bundle's reply, even if the drafter flagged it. Its review makes a second message.
- A `review_over` has to be written without a point, and fit a signed 64-bit integer. So `2.0` is a `bad_request`. A `null` counts as missing.
- Replies are kept for ever.

### Splits
- Both panels are filled in the handout's order, and letters that wait outside the handout fill neither. The moved letters needn't have anything in common.
- A phrase matches whole words anywhere in a letter, even across the end of a sentence. Only the request's line limits its size.
- A split is a repeat if it has the same drafter and handout, and either the same set of references or a phrase with the same words. Naming the letters that a phrase moved isn't a repeat.
- Like a reply, a split is accepted after the lease has run out, until another drafter collects the task.
