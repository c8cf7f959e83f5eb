// These tests run the real main on a simulated network, disk and clock.
import json
import tasks
import time
import server/scenarios { write_bytes }
import ./clients {
  about, collect, mark_sent, member, queued, reconnect_all, release, reply, reply_over,
  restart_after_power_loss, send, settings_with, sign_in_all, sign_in_line, split, split_by, status,
  submit, undated_letter, waiting_messages,
}
import ./samples { ferry, keep, parks, pension, short_question }

with scenarios

fn with_server(scenario: fn()) { with_options([], scenario) }

fn with_options(options: [Str], scenario: fn()) {
  scenarios.run(main, settings: settings_with(options), () => {
    sign_in_all()
    scenario()
  })
}

test "a letter is due 30 days after it was received, and survives a power failure" {
  with_server(() => {
    receipt = submit("ann", "Please fix the bridge.")
    expect receipt
      == `{"reference":"ann","received":"2020-03-01","due":"2020-03-31","task":1,"stage":"bundled"}`

    restart_after_power_loss()
    expect status("ann") == receipt
    expect member(status("bo"), "error") == "unknown_letter"
  })
}

test "a letter can be submitted again, but its reference can't be used for another" {
  with_server(() => {
    receipt = submit("ann", "Please fix the bridge.")
    expect submit("ann", "Please fix the bridge.") == receipt
    expect member(submit("ann", "Please fix the road."), "error") == "reference_taken"
    expect member(submit("ann", "Please fix the bridge.", "2020-03-02"), "error")
      == "reference_taken"
    other_writer = `{"op":"submit","reference":"ann","writer":"bo","text":"Please fix the bridge."}`
    expect member(send("mailroom", other_writer), "error") == "reference_taken"
  })
}

test "a repeat may leave out when the letter was received, which keeps its first date" {
  with_server(() => {
    receipt = submit("ann", keep, "2020-03-01")
    expect send("mailroom", undated_letter("ann", "ann@example.org", keep).finish()) == receipt
    expect member(receipt, "due") == "2020-03-31" and queued() == [(1, 1)]
  })
}

test "a letter was received today unless it says otherwise, and never in the future" {
  with_server(() => {
    undated = `{"op":"submit","reference":"ann","writer":"ann","text":"Hello."}`
    today = time.date(Clock.now())
    expect member(send("mailroom", undated), "received") == "{today}"
    expect member(submit("bo", "Hello.", "9999-12-31"), "error") == "future_date"
    expect member(submit("bo", "Hello.", "0001-01-01"), "due") == "0001-01-31"
  })
}

fn days_from_today(count: Int) -> Text {
  date = time.date(Clock.now()).plus_days(count) else panic("no such date")
  "{date}"
}

test "a letter may have been received tomorrow, but not the day after" {
  with_server(() => {
    expect member(submit("ann", keep, days_from_today(1)), "due") == days_from_today(31)
    expect member(submit("bo", keep, days_from_today(2)), "error") == "future_date"
    expect member(status("bo"), "error") == "unknown_letter"
  })
}

test "a bad line closes the connection, and the lines after it aren't run" {
  with_server(() => {
    bad = each(
      "hello",
      `{"op":"shred"}`,
      `{"op":"status","reference":"a b"}`,
      `{"op":"status","reference":"a","extra":1}`,
      `{"op":"submit","reference":"a","writer":"a","text":" "}`,
      `{"op":"split","handout":"1"}`,
      `{"op":"queue"}`.pad_end(2_100_000),
    )
    next = `{"op":"submit","reference":"ann","writer":"ann","text":"Hello."}`
    response = write_bytes("mailroom", "{bad}\n{next}\n", 10s)
    expect member(response.bytes().utf8_lossy(), "error") == "bad_request"
    expect response.is_closed()
    reconnect_all()
    expect member(status("ann"), "error") == "unknown_letter"
  })
}

test "nothing runs until a client signs in with a token for its role" {
  with_server(() => {
    next = `{"op":"submit","reference":"ann","writer":"ann","text":"Hello."}`
    (first, code) = each(
      (sign_in_line("mailroom", "dana"), "unauthorized"),
      (sign_in_line("drafter", "nobody"), "unauthorized"),
      (copy next, "bad_request"),
    )
    response = write_bytes("stranger", "{first}\n{next}\n", 10s)
    expect member(response.bytes().utf8_lossy(), "error") == code
    expect response.is_closed()
    expect member(status("ann"), "error") == "unknown_letter"
  })
}

test "each role may send only its own requests" {
  with_server(() => {
    for (name, request) in [
      ("dana", `{"op":"submit","reference":"ann","writer":"ann","text":"Hello."}`),
      ("mailroom", `{"op":"collect"}`),
      ("mailroom", `{"op":"release","handout":"1"}`),
      ("mailroom", `{"op":"reply","handout":"1","text":"No."}`),
      ("mailroom", `{"op":"split","handout":"1","letters":["b"]}`),
      ("dana", `{"op":"outbox"}`),
      ("dana", `{"op":"sent","handout":"1","writer":"ann"}`),
    ] {
      expect member(send(name, request), "error") == "forbidden"
    }
  })
}

test "the queue lists each bundle, with the most urgent first" {
  with_server(() => {
    _ = submit("ann", ferry, "2020-03-02")
    _ = submit("bo", parks, "2020-03-01")
    _ = submit("cy", ferry, "2020-03-03")
    listed = [
      `{"task":2,"kind":"bundle","due":"2020-03-31","letters":1}`,
      `{"task":1,"kind":"bundle","due":"2020-04-01","letters":2}`,
    ]
    expect member(send("dana", `{"op":"queue"}`), "tasks") == "[{listed.join(",")}]"
  })
}

test "a drafter collects a bundle with its differing passages marked" {
  with_server(() => {
    _ = submit("ann", "{ferry} {pension}", "2020-03-02")
    _ = submit("bo", ferry.replace("winter", "January"), "2020-03-01")
    for name in ["cy", "di", "ed", "flo"] { _ = submit(name, ferry, "2020-03-03") }

    brief = collect("dana")
    [cover, bo, ann, cy, _, _, _] = brief.lines() else panic("a cover and six letters")
    expect member(cover, "representative") == ferry
    expect member(cover, "due") == "2020-03-31" and member(cover, "letters") == "6"
    expect member(bo, "differences") == `[{"at":86,"omitted":"winter","added":"January"}]`
    expect member(ann, "added_words") == "14" and member(ann, "differences").contains(pension)
    expect member(cy, "writer") == "cy@example.org" and member(cy, "differences") == "[]"
    expect member(collect("eli"), "error") == "no_work"

    expect release("dana", brief) == `{"done":true}`
    expect collect("eli").lines()[1..] == brief.lines()[1..]
  })
}

test "an addition that begins as the text does is marked after those words" {
  with_server(() => {
    for name in ["a", "b", "c", "d", "e", "f"] { _ = submit(name, keep) }
    _ = submit("g", "Please help. {keep}")
    last = collect("dana").lines()[7]
    expect member(last, "added_words") == "2"
    expect member(last, "differences") == `[{"at":7,"omitted":"","added":"help. Please"}]`
  })
}

test "with few writers, the cover, the marks and a later review all have the shortened text" {
  with_server(() => {
    for name in ["ann", "bo"] { _ = submit(name, "{ferry} {pension}") }
    _ = submit("cy", ferry)
    bundle = collect("dana")
    ann = bundle.lines()[1]
    expect member(bundle, "representative") == ferry
    expect member(ann, "added_words") == "14" and member(ann, "differences").contains(pension)
    expect reply("dana", bundle, "It stays.") == `{"messages":3,"closed":1,"reviews":2}`

    for name in ["di", "ed", "flo"] { _ = submit(name, "{ferry} {pension}", "2020-03-02") }
    review = collect("eli")
    expect member(review, "kind") == "review" and member(review, "representative") == ferry
    expect member(review.lines()[1], "differences") == member(ann, "differences")
  })
}

test "a lease outlasts a restart, and then runs out" {
  with_server(() => {
    _ = submit("ann", ferry)
    expect member(collect("dana"), "task") == "1"
    restart_after_power_loss()
    expect member(collect("eli"), "error") == "no_work"
    scenarios.move_clock(1h)
    expect member(collect("eli"), "task") == "1"
  })
}

test "when two drafters collect at once, only one gets the bundle" {
  with_server(() => {
    _ = submit("ann", ferry)
    briefs = simulate(only: [], () => tasks.map_index(2, i => collect(["dana", "eli"][i])))
    expect briefs.count(brief => member(brief, "task") == "1") == 1
    expect briefs.count(brief => member(brief, "error") == "no_work") == 1
  })
}

test "a reply closes the copies, and a personal question comes back with its due date" {
  with_server(() => {
    _ = submit("ann", ferry, "2020-03-01")
    _ = submit("bo", "{ferry} {pension}", "2020-03-02")
    bundle = collect("dana")
    _ = submit("cy", ferry, "2020-03-03")
    expect reply("dana", bundle, "It stays.") == `{"messages":2,"closed":1,"reviews":1}`
    expect ["ann", "bo", "cy"].map(name => member(status(name), "stage"))
      == ["closed", "review", "bundled"]

    review = collect("eli")
    [cover, letter] = review.lines() else panic("a cover and one letter")
    expect member(cover, "kind") == "review" and member(cover, "due") == "2020-04-01"
    expect member(cover, "earlier_reply") == "It stays."
    expect member(letter, "text") == "{ferry} {pension}"
    expect member(letter, "differences").contains(pension)
    expect reply("eli", review, "We'll look.") == `{"messages":1,"closed":1,"reviews":0}`
    expect member(status("bo"), "stage") == "closed"
  })
}

test "a letter that races with a collect is closed only if the drafter saw it" {
  with_server(() => {
    _ = submit("ann", ferry)
    (brief, _) =
      simulate(only: [], () => tasks.all(() => collect("dana"), () => submit("bo", ferry)))
    _ = reply("dana", brief, "It stays.")
    expect (member(status("bo"), "stage") == "closed") == brief.contains("bo@example.org")
  })
}

test "when a late reply races with another drafter's collect, just one of them wins" {
  with_server(() => {
    _ = submit("ann", ferry)
    brief = collect("dana")
    scenarios.move_clock(2h)
    answers =
      simulate(only: [], () => tasks.all(() => reply("dana", brief, "Yes."), () => collect("eli")))
    errors = [member(answers.0, "error"), member(answers.1, "error")]
    expect errors == ["null", "no_work"] or errors == ["not_held", "null"]
  })
}

test "each writer's message waits until the mailroom has sent it" {
  with_server(() => {
    for name in ["ann", "bo"] { _ = submit(name, ferry) }
    brief = collect("dana")
    _ = reply("dana", brief, "It stays.")
    expect waiting_messages() == ["ann@example.org: It stays.", "bo@example.org: It stays."]

    expect mark_sent(brief, "ann@example.org") == `{"removed":true}`
    expect mark_sent(brief, "ann@example.org") == `{"removed":false}`
    expect waiting_messages() == ["bo@example.org: It stays."]
  })
}

test "two letters share a message only if their writers are spelled exactly alike" {
  with_server(() => {
    (lower, upper) = ("ann@example.org", "Ann@example.org")
    for (reference, writer) in [("a", lower), ("b", upper), ("c", lower)] {
      _ = send("mailroom", undated_letter(reference, writer, keep).finish())
    }

    expect reply("dana", collect("dana"), "It stays.") == `{"messages":2,"closed":3,"reviews":0}`
    messages = send("mailroom", `{"op":"outbox"}`)
      .lines()[1..]
      .map(line => { "{member(line, "writer")} {member(line, "letters")}" })

    expect messages == [`Ann@example.org ["b"]`, `ann@example.org ["a","c"]`]
  })
}

test "the outbox can be read on from a message that has since been sent" {
  with_server(() => {
    for name in ["a", "b", "c"] { _ = submit(name, keep) }
    brief = collect("dana")
    _ = reply("dana", brief, "It stays.")
    _ = mark_sent(brief, "b@example.org")

    after = json.object().put("handout", member(brief, "handout")).put("writer", "b@example.org")
    page = send("mailroom", json.object().put("op", "outbox").object("after", after).finish())
    [counts, message] = page.lines() else panic("the counts and one message")
    expect counts == `{"total":2,"messages":1}` and member(message, "writer") == "c@example.org"
  })
}

// This runs many times, each with a different crash, power loss or disk fault inside `simulate`.
test "whatever fails, a confirmed letter is kept, and a retry doesn't add it twice" {
  with_server(() => {
    _ = submit("ann", ferry)
    receipt = simulate(() => submit("bo", ferry))
    reconnect_all()
    if member(receipt, "stage") == "bundled" { expect status("bo") == receipt }

    expect member(submit("bo", ferry), "task") == "1"
    expect member(collect("dana"), "letters") == "2"
  })
}

fn expect_whole_reply_or_none(try_reply: fn(Str) -> Text) {
  with_server(() => {
    _ = submit("ann", ferry)
    _ = submit("bo", "{ferry} {pension}")
    brief = collect("dana")
    first_try = try_reply(brief)
    reconnect_all()

    // The reply may still be on its way to disk. A later change waits for it, and a read doesn't.
    _ = submit("cy", parks)

    receipt = `{"messages":2,"closed":1,"reviews":1}`
    messages: List<Text> = ["ann@example.org: It stays.", "bo@example.org: It stays."]
    stages = ["ann", "bo"].map(name => member(status(name), "stage"))
    was_saved = stages == ["closed", "review"] and waiting_messages() == messages
    was_dropped = stages == ["bundled", "bundled"] and waiting_messages().is_empty()
    expect was_saved or (was_dropped and first_try != receipt)

    expect reply("dana", brief, "It stays.") == receipt
    expect waiting_messages() == messages
  })
}

test "whatever fails, a reply happens whole or not at all, and a retry doesn't repeat it" {
  expect_whole_reply_or_none(brief => simulate(() => reply("dana", brief, "It stays.")))
}

test "it does if the connection is reset while a slow disk is saving the reply" {
  expect_whole_reply_or_none(
    brief => simulate(
      replay: "random_fault(step, 1), random_fault(step, 2), random_fault(step, 4), order(4154475648), dice(501748)",
      () => reply("dana", brief, "It stays."),
    )
  )
}

test "whatever fails, a handout that a drafter was shown is kept, without the later letters" {
  with_server(() => {
    _ = submit("ann", ferry)
    first_try = simulate(() => collect("dana"))
    reconnect_all()
    _ = submit("bo", ferry)

    brief = collect("dana")
    if member(first_try, "task") == "1" {
      expect member(brief, "handout") == member(first_try, "handout")
      expect member(brief, "letters") == "1"
    }

    expect member(collect("eli"), "error") == "no_work"
    expect member(reply("dana", brief, "It stays."), "closed") == member(brief, "letters")
  })
}

test "whatever fails, a message that's confirmed as sent is gone for good, and no other is" {
  with_server(() => {
    for name in ["ann", "bo"] { _ = submit(name, ferry) }
    brief = collect("dana")
    receipt = reply("dana", brief, "It stays.")
    first_try = simulate(() => mark_sent(brief, "ann@example.org"))
    reconnect_all()

    second_try = mark_sent(brief, "ann@example.org")
    if first_try == `{"removed":true}` { expect second_try == `{"removed":false}` }
    expect reply("dana", brief, "It stays.") == receipt
    expect waiting_messages() == ["bo@example.org: It stays."]
  })
}

test "a reply that races with its own repeat takes effect once" {
  with_server(() => {
    _ = submit("ann", ferry)
    _ = submit("bo", "{ferry} {pension}")
    brief = collect("dana")
    _ = send("dana again", sign_in_line("drafter", "dana"))
    receipts = simulate(only: [], () => {
      tasks.map_index(2, i => reply(["dana", "dana again"][i], brief, "It stays."))
    })

    expect receipts.all(receipt => receipt == `{"messages":2,"closed":1,"reviews":1}`)
    expect waiting_messages() == ["ann@example.org: It stays.", "bo@example.org: It stays."]
    expect member(send("dana", `{"op":"queue"}`), "total") == "1"
  })
}

// ## Options

test "the office's options set the due dates, the threshold, the lease and a handout's size" {
  options = "--answer-days 5 --threshold 0 --lease 2m --handout-letters 2".words().list()
  with_options(options, () => {
    expect member(submit("ann", ferry), "due") == "2020-03-06"
    for name in ["bo", "cy"] { _ = submit(name, "{ferry} {name}") }
    _ = submit("di", ferry)
    _ = collect("dana")
    scenarios.move_clock(2m)
    expect reply("eli", collect("eli"), "It stays.") == `{"messages":2,"closed":1,"reviews":1}`
  })
}

test "a new threshold reaches a handout that's out only if that's released" {
  with_server(() => {
    for name in ["a", "b", "c", "d", "e", "f"] { _ = submit(name, keep) }
    _ = submit("g", "{keep} {short_question}")
    brief = collect("dana")
    restart_after_power_loss(["--threshold", "0"])

    (is_released, receipt) = each(
      (false, `{"messages":7,"closed":7,"reviews":0}`),
      (true, `{"messages":7,"closed":6,"reviews":1}`),
    )
    if is_released { _ = release("dana", brief) }
    expect reply("dana", collect("dana"), "It stays.") == receipt
  })
}

test "the server starts with an option at either end of its range" {
  (option, value) = each(
    ("--lease", "1s"),
    ("--lease", "720h"),
    ("--answer-days", "0"),
    ("--answer-days", "3650"),
    ("--handout-letters", "1"),
    ("--handout-letters", "10000"),
    ("--threshold", "0"),
  )
  with_options([option, value], () => { expect queued().is_empty() })
}

test "it exits with an error that names an option which is out of range" {
  (option, value) = each(
    ("--lease", "0s"),
    ("--lease", "721h"),
    ("--answer-days", "-1"),
    ("--answer-days", "3651"),
    ("--handout-letters", "0"),
    ("--handout-letters", "10001"),
    ("--threshold", "-1"),
  )
  scenarios.run(main, autostart: false, settings: settings_with([]), () => {
    ended = scenarios.run_command("--listen 127.0.0.1:8090 {option} {value}")
    expect ended.exit_code == 2 and ended.stderr.lines()[0].contains(option)
  })
}

// ## Splits

// Dana collects two letters that say "keep", and Cy's and Di's, which say "stop".
fn collect_mixed_bundle() -> Text {
  for name in ["ann", "bo"] { _ = submit(name, ferry) }
  for name in ["cy", "di"] {
    _ = submit(name, ferry.replace("keep", "stop"), "2020-03-02")
  }

  collect("dana")
}

const split_receipt = `{"task":2,"due":"2020-04-01","letters":2}`

test "a drafter splits by a phrase and by letters, and can repeat that after a restart" {
  with_server(() => {
    brief = collect_mixed_bundle()
    _ = submit("ed", ferry.replace("keep", "stop"))
    expect member(split("dana", brief, ["cy", "ed"]), "error") == "not_in_handout"
    expect member(split_by("dana", brief, ""), "error") == "cannot_split"
    expect member(split("dana", brief, []), "error") == "cannot_split"
    expect member(split_by("eli", brief, "stop"), "error") == "not_held"
    expect split_by("dana", brief, "stop") == split_receipt
    expect member(status("cy"), "task") == "2" and member(status("cy"), "stage") == "bundled"
    expect split("dana", brief, ["bo"]) == `{"task":3,"due":"2020-03-31","letters":1}`
    expect collect("dana").lines()[1..] == brief.lines()[1..2]
    expect reply("dana", brief, "It stays.") == `{"messages":1,"closed":1,"reviews":0}`

    restart_after_power_loss()
    expect split_by("dana", brief, "stop") == split_receipt
    expect member(split("dana", brief, ["ann"]), "error") == "not_held"
    expect queued() == [(1, 1), (3, 1), (2, 2)]
  })
}

test "a split has to have letters or a phrase, and not both" {
  with_server(() => {
    opening = about(collect_mixed_bundle(), "split")
    request = each(
      opening.texts("letters", ["cy"]).put("phrase", "stop"),
      opening.texts("letters", []).put("phrase", ""),
      opening.opt_text("phrase", none),
    )
    expect member(send("dana", request.finish()), "error") == "bad_request"
    expect queued() == [(1, 4)]
  })
}

test "whatever fails, a split happens whole or not at all, and a retry doesn't repeat it" {
  with_server(() => {
    brief = collect_mixed_bundle()
    first_try = simulate(() => split_by("dana", brief, "stop"))
    reconnect_all()

    // This is a change, so it waits for a split that's still on its way to disk.
    lent = member(collect("dana"), "letters")
    was_saved = lent == "2" and queued() == [(1, 2), (2, 2)]
    was_dropped = lent == "4" and queued() == [(1, 4)]
    expect was_saved or (was_dropped and first_try != split_receipt)

    expect split_by("dana", brief, "stop") == split_receipt
    expect queued() == [(1, 2), (2, 2)] and waiting_messages().is_empty()
  })
}

test "when a split races with its repeat and a reply, each letter is either moved or answered" {
  with_server(() => {
    brief = collect_mixed_bundle()
    for name in ["second", "third"] { _ = send(name, sign_in_line("drafter", "dana")) }
    (first, second, receipt) = simulate(
      only: [],
      () => tasks.all(
        () => split_by("dana", brief, "stop"),
        () => split_by("second", brief, "stop"),
        () => reply("third", brief, "It stays."),
      ),
    )

    expect first == second
    was_split = first == split_receipt and member(receipt, "closed") == "2" and queued() == [(2, 2)]
    was_late = member(first, "error") == "not_held" and member(receipt, "closed") == "4"
    expect was_split or (was_late and queued().is_empty())
    expect "{waiting_messages().size}" == member(receipt, "closed")
  })
}

test "when a late split races with another drafter's collect, no letter goes to both bundles" {
  with_server(() => {
    brief = collect_mixed_bundle()
    scenarios.move_clock(2h)
    (receipt, taken) = simulate(only: [], () => {
      tasks.all(() => split_by("dana", brief, "stop"), () => collect("eli"))
    })

    expect receipt == split_receipt or member(receipt, "error") == "not_held"
    expect member(taken, "letters") == if receipt == split_receipt { "2" } else { "4" }
  })
}

// ## A reply's own line for review

// Dana collects letters that add 0, 0, 0, 2, 7 and 14 words.
fn collect_six_letters() -> Text {
  additions: List<Text> = ["", "", "", " Thank you.", " {short_question}"]
  for i, name in ["a", "b", "c", "d", "e"] { _ = submit(name, "{ferry}{additions[i]}") }
  _ = submit("f", "{ferry} {pension}")
  collect("dana")
}

const receipt_over_two = `{"messages":6,"closed":4,"reviews":2}`

test "after a restart, a reply is a repeat only with the same review_over" {
  with_server(() => {
    brief = collect_six_letters()
    expect reply_over("dana", brief, "2") == receipt_over_two

    restart_after_power_loss()
    expect reply_over("dana", brief, "2") == receipt_over_two
    expect member(reply_over("dana", brief, "3"), "error") == "already_answered"
    expect member(reply("dana", brief, "It stays."), "error") == "already_answered"
    expect waiting_messages().size == 6 and queued() == [(2, 1), (3, 1)]
  })
}

test "review_over has to be a whole number that's 0 or more" {
  with_server(() => {
    brief = collect_six_letters()
    expect member(reply_over("dana", brief, each("-1", "2.5", `"2"`)), "error") == "bad_request"
    expect waiting_messages().is_empty()
    reconnect_all()
    expect reply_over("dana", brief, "2") == receipt_over_two
  })
}

test "a review_over of null is the same as none" {
  with_server(() => {
    brief = collect_six_letters()
    receipt = `{"messages":6,"closed":5,"reviews":1}`
    expect reply_over("dana", brief, "null") == receipt
    expect reply("dana", brief, "It stays.") == receipt
  })
}

test "whatever fails, a reply is saved with its review_over" {
  with_server(() => {
    brief = collect_six_letters()
    first_try = simulate(() => reply_over("dana", brief, "2"))
    reconnect_all()
    if first_try == receipt_over_two {
      expect member(reply("dana", brief, "It stays."), "error") == "already_answered"
    }

    expect reply_over("dana", brief, "2") == receipt_over_two
    expect waiting_messages().size == 6 and queued() == [(2, 1), (3, 1)]
  })
}

test "when replies that differ only in review_over race, just one of them takes effect" {
  with_server(() => {
    brief = collect_six_letters()
    _ = send("dana again", sign_in_line("drafter", "dana"))
    (two, zero) = simulate(only: [], () => {
      tasks.all(() => reply_over("dana", brief, "2"), () => reply_over("dana again", brief, "0"))
    })

    if two == receipt_over_two {
      expect member(zero, "error") == "already_answered" and queued().size == 2
    } else {
      expect zero == `{"messages":6,"closed":3,"reviews":3}`
      expect member(two, "error") == "already_answered" and queued().size == 3
    }

    expect waiting_messages().size == 6
  })
}
