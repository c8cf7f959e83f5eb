# Notes

## Rules that must always hold
1. A reply closes only the letters that were in the bundle when it was handed out.
2. A letter with added text above the office's threshold always gets individual review.
3. A bundle is due as early as its oldest letter, and the task that's due first is handed out first.
4. A letter's due date never changes, even when it returns to the queue.
5. A reply makes exactly one message for each writer whom it answers, however often it's sent.
6. No two drafters hold the same task, and a task that a drafter abandons comes back.
7. Nothing that the server has confirmed is lost, even if the power fails.
