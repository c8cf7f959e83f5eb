# Reviews

## 2027-01-07, at db0ae0c
I found four bugs, all in comparing texts, and none in `review_over`, due dates, late letters or messages.

Each case starts on an empty queue with the default options, and each letter has its own writer.
- C is "Please keep the Gull Island ferry running all winter. It is our only link to the mainland."
- S is C with "stop" for "keep".
- CQ is C and "Also, my late husband's pension stopped in May and nobody will tell me why."

### Bugs, worst first
**1. After a split, a signed copy of a very long letter joins the opposite campaign, and is closed with its reply.**
- Input: B is the 8,000 words "w0 w1 … w7999", which is 47 KB. Fifteen writers send C and B, and fifteen send S and B. Collect, split by the phrase "stop the Gull" to task 2, and reply. Then submit S, B and "Ann Smith, 12 Harbour Road".
- Right: task 2, whose text it has word for word. NOTES.md says that a letter joins the closest campaign.
- Seen: task 1, with a count of 6, and the next "keep" reply closes it. Unsigned, or with just "Ann Smith", it joins task 2. The same happens with 10,000 words of ordinary prose. I didn't see it with a B of 6,000 words or fewer, so it will be rare.

**2. An opening question that borrows the campaign's words is miscounted, and marked in the wrong place.**
- Input: six writers send C. A seventh sends "Can you please tell me who will keep the Gull Island clinic?" and then C, unchanged. Collect and reply.
- Right: a count of 12 and nothing omitted, as when the same question follows C. The letter has one change, so NOTES.md's rule about words between two changes doesn't apply.
- Seen: a count of 13, which sends it to review. "Please" is marked as omitted, and the additions are "Can you please tell me who will" and "clinic? Please keep the Gull Island".
- With four plain copies and not six, the handout's text also loses "Please", which every letter has. The counts are 1, 1, 1, 1 and 13, and a `review_over` of 0 makes five reviews where it should make one.

**3. Eight unrelated letters with the same sign-off keep a copy out of a short, settled campaign.**
- Input: P is C's first sentence, and F is "Thank you for your time, and I look forward to your reply." Twenty writers send P. Eight others each send a different ten-word sentence and then F, such as "Why did my pension stop in May without any warning?", or "a0b0 … a0b9" to "a7b0 … a7b9". Those are tasks 2 to 9. Then submit P and F.
- Right: task 1. It shares 82% of the shorter text's runs and 39% of the longer's, where README.md asks for 60% and 30%. NOTES.md lets the search miss a marginal match, or a campaign with one writer. But this letter has the whole text of a campaign with twenty, and joins it if there are only seven unrelated letters.
- Seen: it begins task 10, which the next such copy joins. So the campaign needs two replies.

**4. A few emoji aren't words.**
- Input: six writers send C, and a seventh sends C and "‼️ ⁉️ ↔️". Collect, and reply with a `review_over` of 0.
- Right: a count of 3 and one review. NOTES.md says that each emoji is a word.
- Seen: a count of 0 with nothing marked, and the letter is closed.

### For the owner to decide
I saw each of these. The written rules allow them, but they could hurt a writer.
- **A letter that reverses the campaign by leaving words out is closed, even with a `review_over` of 0.** Among six copies of "Please do not close the Gull Island ferry…", one without "do not" counts 0. The omission is marked, but only a flag or a split keeps it from being closed.
- **A split doesn't keep later opposite copies apart if the moved letter was signed.** Six send C, and one sends S and "Sincerely, Ann Smith, 12 Harbour Road". After a split by "stop", a plain S joins the "keep" campaign, which is closer by runs.
- **A shared question gets no review, even with a `review_over` of 0.** That's so if the only two writers send CQ, or four of six do. Four letters that counted 14 counted 0 after a release and a sixth writer's plain copy. Two copies with the same 50-word story are closed as a campaign of their own, even beside 15 plain copies. If 8 of 15 writers begin different 18-word questions with "I would like to know why", each counts 12, so the default threshold closes it.
- **A `review_over` above the threshold doesn't "close the rest",** as its ticket says that it should. With 14 or 100, CQ is still reviewed. This is the open question in NOTES.md, and SPEC.md supports the program.
- **A lower `--threshold` doesn't reach a handout that's out, even after its lease.** After a restart with 0, the same drafter collected the expired handout again, and closed a seven-word question.
- **A writer who's flagged for saying "stop" still gets the "keep" reply** before their review.
- **Signs count as punctuation.** "Change the fare by +$5" in place of "Change the fare by -5%" isn't marked.
- **After 39 splits of one campaign** by the bill that each letter names, exact copies of the first seven joined another bill's campaign.
- **Two early, partial copies can divide a campaign for good.** After a 100-word letter, its first 55 words, its first 29 and the whole again, further whole copies went to a second bundle. The first two went to review.
- **Japanese whose voicing marks are separate characters (NFD) counts as changed.** A copy that looks identical counted 15, and went to review.
- **A journal that's cut short after a crash opens without a warning.** I killed the server and halved state.1, as a bad copy of the folder might, and it started with 76 of 200 confirmed letters. After a clean stop, it refuses the same damage. This is the library's store.

### What else I tried
All of this was through the built server, and showed no fault.
- `review_over` at each count's edge, with odd numbers and types, and repeated after a kill. Bad lines, odd dates and writers, wrong roles, wrong tokens, another drafter's handout, and paging through the outbox.
- Two mailroom clients and four drafters at once on 6,553 letters, with splits, one-second leases and 28 kills. Each letter was closed once and kept its due date, and the receipts and outbox were exact.
- 900 generated campaigns of prose, with questions, cuts, moves and typos. The marks always rebuilt the letter, and no long question in a shared bundle counted 12 or less. Another 500 had odd Unicode and splits.
- Letters of 64 KiB in eight patterns, 10,000 of the longest references and writers in one reply, 60,000 letters in 30,001 campaigns, and a drafter who stops reading. Every collect and reply that I timed took under a second.
- A second server on the same data, data behind a link, and each other data file cut short or removed.

## 2027-01-07, at 55372c1
This second review looked where the first didn't. I found four more bugs, all in comparing texts, and the first matters most. The code hasn't changed, so the earlier four are still open.

Each case is set up as above, with the same C.

### Bugs, worst first
**1. If no letter on the panel is a whole copy, the representative text loses words that nearly all of them have. It can then say the opposite of the campaign.**
- Input: N is "Please do not close the Gull Island ferry this winter. It is our only link to the mainland, and our children ride it to school." Five writers send N, each with a different word changed: "boat" for "ferry", "season" for "winter", "road" for "link", "kids" for "children" and "class" for "school". A sixth sends N without "not". Collect, and reply with a `review_over` of 0.
- Right: the text is N, since five of the six have each of its words, and README.md says that it's what most of the panel have in common. The counts are 1, 1, 1, 1, 1 and 0, and the sixth letter has "not" marked as omitted.
- Seen: the text begins "Please do close the Gull Island ferry". The five count 2. The sixth, which is the only one to oppose the campaign, has nothing marked and is closed.
- It lasts once the panel is full. If nine more writers send those five versions and then 100 send N itself, the text still says "Please do close". Each exact copy has "not" marked as added, and that reply makes 114 reviews where it should make 14.
- The default threshold is affected too. Take a letter of seven sentences with 15 words each. Fifteen writers each cut one of the middle five, three writers to each, and then 100 send it whole. The text lacks a sentence that 12 of the 15 have, and a plain reply makes 112 reviews where it should make none.
- So are scanned letters. With one word in 50 misread at random in the first 15 copies of a 300-word letter, a later exact copy counted 1 to 4 in 19 of 20 tries. With one in 20, it counted 6 to 16.

**2. A copy that differs only in its apostrophes begins a second bundle.**
- Input: twenty writers send "Please don't stop the Gull Island ferry. It's our only link, and we can't do without it." Another sends the same with ‘ (U+2018) for each apostrophe. An acute accent (´) or a backtick does the same.
- Right: task 1, with a count of 0, as with ’ (U+2019). NOTES.md says that punctuation is ignored.
- Seen: task 2. At the end of a longer campaign letter, those sentences count 6, and a `review_over` of 0 sends the copy to review.

**3. Some scripts' full stops don't end a sentence, so an early copy with a question isn't bundled.**
- Input: one writer sends the first of these Urdu lines. Another sends the first, a space and the second.

      براہ کرم جزیرے کی کشتی سردیوں میں چلتی رہنے دیں۔ یہ شہر سے ہمارا واحد رابطہ ہے۔
      میرے مرحوم شوہر کی پنشن مئی میں بند ہو گئی اور کوئی مجھے وجہ نہیں بتاتا حالانکہ میں تین بار لکھ چکی ہوں۔

- Right: one bundle with counts of 0 and 23, and then one review, as when each full stop (U+06D4) is written as ".". NOTES.md says that a sentence ends at a full stop.
- Seen: the second letter begins task 2, so its question passes for a campaign's text. C and a 27-word addition also come apart if they're written with the Armenian (։), Ethiopic (።), Burmese (။) or full-width (．) stop.

**4. A Turkish copy in capitals begins a second bundle.**
- Input: twenty writers send "Lütfen feribotu kış boyunca çalıştırın. Bu bizim tek bağlantımız." Another sends "LÜTFEN FERİBOTU KIŞ BOYUNCA ÇALIŞTIRIN. BU BİZİM TEK BAĞLANTIMIZ."
- Right: task 1, with a count of 0. NOTES.md says that case is ignored, and makes no exception.
- Seen: task 2.

### For the owner to decide
I saw each of these. The written rules allow them, but they could hurt a writer or make needless work.
- **Unrelated short letters with the same footer are closed with one reply.** Six writers each sent a sentence, such as "Where is my passport?" or "I am being evicted tomorrow.", followed by a mail service's 27-word footer. The footer became the campaign's text, the counts were 4 to 7, and a plain reply closed all six.
- **A writer who disowns a letter is closed with the campaign's reply.** "I never sent this. Remove my name." above a quoted C counts 7.
- **Signed copies of a short letter may never be bundled.** Two hundred copies of C, each with its own 11 words of name, address and phone number, made 200 tasks. Any two share 57% of their runs. If three unsigned copies come first, all 200 join them.
- **A campaign with no last full stop goes wrong while it has few writers.** Fourteen sent C without its last stop, each with a nine-word name and address on the next lines. The text lost C's second sentence, and all 14 counted 17 and went to review. With the stop, or a fifteenth writer, all were closed. And after one plain copy, a copy with CQ's question on the next line began its own bundle.
- **Zero-width spaces (U+200B) don't separate words.** CQ's 14-word question counts 2 if it's written with those for its spaces, and is closed.
- **A reply isn't a repeat if its `review` has the same letters in another order.** It's `already_answered`, though order doesn't matter in a split's `letters`.

### What else I tried
All of this was through the built server, and showed no fault.
- Data saved by three earlier versions (e9797f0, cd5c64a and 24205ed), after a kill and after a clean stop. The queue was the same, an old reply could be repeated, and a handout that was out could be split and answered.
- 6,000 letters of 63 KB and 4,000 of 35 KB, and then a kill, a collect, a split and a reply. The slowest was a collect of 3,910 letters, which took four seconds to read in full.
- Letters of up to 64 KiB made of combining marks, flags, joined emoji, ligatures, control characters or a few words in random order, from 5 writers and from 16.
- A campaign pasted twice into one letter, letters with no words, and a review that's flagged again and then collected after a restart with other options.
- CRLF, a byte order mark, a repeated member, half a surrogate pair, an unfinished last line, an HTTP request, and 2,000 requests sent at once. With 3,000 silent strangers connected, a drafter still signed in, after 12 seconds.
- A limit on file size, and the data folder removed or replaced while in use. The next letter got `unavailable`, and wasn't confirmed.
