// Runs the built server on the largest bundle and the largest letters, over real sockets.
//
// It starts in an empty folder, with the program's path in PROGRAM and a free port in PORT.
import exec
import json
import net
import random
import settings
import tasks
import server/listener { Connection }

const token = "a-token-for-this-test"
const largest_text = 64 << 10
const clients = 16

fn check(holds: Bool, what: Str) {
  if not holds { panic("expected that {what}") }
}

fn receive(edit connection: Connection) -> json.Tree {
  json.parse(connection.read_line(1 << 20)).root().tree()
}

fn ask(edit connection: Connection, request: Str) -> json.Tree {
  connection.send("{request}\n")
  receive(edit connection)
}

fn signed_in(socket: net.Conn, role: Str) -> Connection {
  var connection = listener.wrap_outgoing(socket.id(), 60s)
  _ = ask(edit connection, json.object().put("role", role).put("token", token).finish())
  connection
}

// Submits the texts from several clients at once, and checks that they all join one bundle.
// Each has its own writer. If there are fewer `writers`, the last of them sends all of the rest.
fn submit_all(
  port: net.Port,
  name: Str,
  texts: [Text],
  writers: Size? = none,
  received: Text? = none,
) {
  last_writer = (writers else texts.size) - 1
  bundles = tasks.map_index(clients, client => {
    socket = net.connect("127.0.0.1", port)
    var connection = signed_in(socket, "mailroom"), seen = List<Int>()
    for i in client..texts.size by clients {
      request =
        json.object().put("op", "submit").put("reference", "{name}{i}").put("received", received)
      line = request.put("writer", "{name}{min(i, last_writer)}").put("text", texts[i]).finish()
      seen.push_unique(ask(edit connection, line).at("task").int())
    }

    seen
  })

  check(bundles.all(seen => seen.size == 1 and seen == bundles[0]), "{name} makes one bundle")
}

// Returns the handout's name and its letters' references.
fn collect(edit connection: Connection) -> (Text, List<Text>) {
  cover = ask(edit connection, `{"op":"collect"}`)
  references = List.filled_by(cover.at("letters").int(), _ => {
    Text(receive(edit connection).at("reference").text())
  })

  (cover.at("handout").text(), references)
}

data Totals { messages: Int = 0, closed: Int = 0, reviews: Int = 0 }

// Answers every task with the longest reply, and adds up the receipts.
fn answer_all(port: net.Port) -> Totals {
  socket = net.connect("127.0.0.1", port)
  var connection = signed_in(socket, "drafter"), totals = Totals {}
  loop {
    cover = ask(edit connection, `{"op":"collect"}`)
    if cover.at("error").as_text() == "no_work" { return totals }
    for _ in 0..cover.at("letters").int() { _ = receive(edit connection).at("reference").text() }

    request = json.object().put("op", "reply").put("handout", cover.at("handout").text())
    receipt = ask(edit connection, request.put("text", "x".repeat(largest_text)).finish())
    totals.messages += receipt.at("messages").int()
    totals.closed += receipt.at("closed").int()
    totals.reviews += receipt.at("reviews").int()
  }
}

fn numbered(prefix: Str, count: Size) -> Text {
  List.filled_by(count, i => "{prefix}{i}").join(" ")
}

// One more letter than fits in a handout, and a personal addition in every hundredth.
fn try_largest_bundle(port: net.Port) {
  campaign = numbered("word", 300)
  texts = List.filled_by(
    10_001,
    i => "{campaign} {numbered("own{i}x", if i % 100 == 50 { 30 } else { 3 })}",
  )
  submit_all(port, "copy", texts)
  expected = Totals { messages: 10_101, closed: 10_001, reviews: 100 }
  check(answer_all(port) == expected, "each copy is answered, and each addition reviewed")
}

// Four writers share a question, and a fifth overfills the handout with plain copies.
fn try_largest_shortened_bundle(port: net.Port) {
  (campaign, question) = (numbered("few", 300), numbered("question", 30))
  texts = List.filled_by(10_001, i => if i < 4 { "{campaign} {question}" } else { campaign })
  submit_all(port, "few", texts, writers: 5)
  totals = answer_all(port)
  check(totals.closed == 10_001 and totals.reviews == 4, "a shared question is reviewed")
}

// The longest texts, with only two different words, which is the slowest kind to compare.
fn try_slowest_letters(port: net.Port, words: [Str; 2], writers: Size) {
  var rng = random.new(1)
  texts = List.filled_by(64, _ => {
    List.filled_by(largest_text / 2, _ => words[rng.below(2)]).join("")
  })

  submit_all(port, "long{writers}x", texts, writers)
  check(answer_all(port).closed == texts.size, "each long letter is closed")
}

// Each writer on the panel cuts a different 20 words out of every 300, from one of the longest
// letters. Whole copies follow, and would go to review if the text lacked any of those.
fn try_longest_cut_letters(port: net.Port) {
  positions = List.filled_by(10_800, i => i)
  texts = List.filled_by(clients, writer => {
    positions.filter(i => i / 20 % 15 != writer % 15).map(i => "k{i}").join(" ")
  })

  submit_all(port, "cut", texts)
  submit_all(port, "whole", List.filled(clients, numbered("k", positions.size)))
  expected = Totals { messages: 2 * clients, closed: 2 * clients }
  check(answer_all(port) == expected, "the text has every passage")
}

// A full handout has an added paragraph, and is moved by a phrase at the end of that. Then all but
// six of its letters are moved again, by the longest references.
fn try_largest_splits(port: net.Port) {
  (campaign, paragraph) = (numbered("split", 300), numbered("added", 30))
  submit_all(port, "settled", List.filled(20, campaign))
  _ = answer_all(port)
  submit_all(port, "s".repeat(60), List.filled(10_000, Text("{campaign} {paragraph}")))

  socket = net.connect("127.0.0.1", port)
  var connection = signed_in(socket, "drafter")
  for is_by_phrase in [true, false] {
    (handout, references) = collect(edit connection)
    request = json.object().put("op", "split").put("handout", handout)
    (line, moved) = if is_by_phrase {
      (request.put("phrase", "added28 added29").finish(), references.size)
    } else {
      (request.put("letters", copy references[6..]).finish(), references.size - 6)
    }

    started = Clock.monotonic()
    check(ask(edit connection, line).at("letters").as_int() == moved, "each chosen letter is moved")
    check(Clock.monotonic() - started < 3s, "a split takes no more than about two seconds")
  }

  check(answer_all(port).closed == 10_000, "each moved letter is answered")
}

// The longest reply, which flags every letter of a full handout by the longest reference.
fn try_largest_reply(port: net.Port) {
  name = "r".repeat(60)
  submit_all(port, name, List.filled(10_000, numbered("flagged", 20)))
  socket = net.connect("127.0.0.1", port)
  var connection = signed_in(socket, "drafter")
  (handout, review) = collect(edit connection)
  request = json.object().put("op", "reply").put("handout", handout)
  line = request.put("text", "x".repeat(largest_text)).put("review", review).finish()
  check(ask(edit connection, line).at("reviews").as_int() == 10_000, "each letter can be flagged")
}

// Every letter of a full handout has a signature, and goes to review without being listed.
fn try_largest_review_over(port: net.Port) {
  campaign = numbered("signed", 300)
  texts = List.filled_by(10_000, i => "{campaign} writer{i}")

  // These are the oldest, so they go out before any reviews that are waiting.
  submit_all(port, "o".repeat(60), texts, received: "2020-01-01")
  socket = net.connect("127.0.0.1", port)
  var connection = signed_in(socket, "drafter")
  (handout, _) = collect(edit connection)
  request = json.object().put("op", "reply").put("handout", handout)
  line = request.put("text", "x".repeat(largest_text)).put("review_over", 0).finish()
  check(ask(edit connection, line).at("reviews").as_int() == 10_000, "each signature is reviewed")
}

fn try_outbox(port: net.Port) {
  socket = net.connect("127.0.0.1", port)
  var connection = signed_in(socket, "mailroom")
  check(ask(edit connection, `{"op":"outbox"}`).at("messages").int() == 100, "a page is full")
  for _ in 0..100 {
    check(receive(edit connection).at("text").text().size == largest_text, "a message is whole")
  }
}

fn main() {
  program = Env.get("PROGRAM") else panic("PROGRAM isn't set")
  port = settings.port("PORT") else panic("PORT isn't set")
  command = exec.any_program(program, ["--listen", "127.0.0.1:{port}"])
  tokens = [
    exec.EnvVar { name: "MAILROOM_TOKENS", value: "mailroom:a-token-for-this-test" },
    exec.EnvVar { name: "DRAFTER_TOKENS", value: "dana:a-token-for-this-test" },
  ]
  :started(server) = exec.start(command, exec.Start {
    output: :pipe,
    error: :inherit,
    settings: tokens,
  }) else panic("the server didn't start")

  if Exec.stream(server, :output)?.next() is none { panic("the server didn't start") }

  try_largest_bundle(port)
  try_largest_shortened_bundle(port)
  try_slowest_letters(port, ["a ", "b "], writers: 64)
  try_slowest_letters(port, ["c ", "d "], writers: 5)
  try_longest_cut_letters(port)
  try_largest_splits(port)
  try_outbox(port)
  try_largest_reply(port)
  try_largest_review_over(port)
  check(exec.stop(server, :term, 20s) is :exited(0), "the server stops cleanly")
}
