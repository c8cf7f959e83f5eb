// The mailroom and two drafters, for the tests that run the real main.
import json
import server/scenarios { power_loss, start, write_bytes }
import ./schedule

const roles: List<(Text, Text)> = [
  ("mailroom", "mailroom"),
  ("dana", "drafter"),
  ("eli", "drafter"),
]

pub fn settings_with(options: [Str]) -> List<Str> {
  usual: List<Str> = [
    "--listen",
    "127.0.0.1:8090",
    "MAILROOM_TOKENS=mailroom:the-token-of-mailroom",
    "DRAFTER_TOKENS=dana:the-token-of-dana,eli:the-token-of-eli",
  ]
  usual + options
}

// Opens a new connection for each member of the staff, under their name.
pub fn sign_in_all() {
  for (name, role) in roles {
    expect member(send(name, sign_in_line(role, name)), "name") == name
  }
}

// Replaces those connections, as the clients would after a restart.
pub fn reconnect_all() {
  for (name, _) in roles { scenarios.close(name) }
  sign_in_all()
}

// Any `options` take the place of those that the server had.
pub fn restart_after_power_loss(options: [Str] = []) {
  power_loss()
  start(settings_with(options).map(each => Text(each)))
  reconnect_all()
}

pub fn sign_in_line(role: Str, name: Str) -> Text {
  json.object().put("role", role).put("token", "the-token-of-{name}").finish()
}

// Sends a request on the named connection, which stays open, and returns the lines that come back.
pub fn send(connection: Str, request: Str) -> Text {
  write_bytes(connection, "{request}\n", 10s).bytes().utf8_lossy().trim_end()
}

// Returns a member of the first line's object, as JSON or as bare text. It's "null" if missing.
pub fn member(response: Str, name: Str) -> Text {
  document = json.parse(response.cut('\n').0) catch _ { return "" }
  document.at(name).as_text() else document.at(name).json()
}

pub fn undated_letter(reference: Str, writer: Str, text: Str) -> json.Writer {
  json.object()
    .put("op", "submit")
    .put("reference", reference)
    .put("writer", writer)
    .put("text", text)
}

pub fn submit(reference: Str, text: Str, received: Str = "2020-03-01") -> Text {
  request = undated_letter(reference, "{reference}@example.org", text).put("received", received)
  send("mailroom", request.finish())
}

pub fn status(reference: Str) -> Text {
  send("mailroom", json.object().put("op", "status").put("reference", reference).finish())
}

pub fn collect(drafter: Str) -> Text { send(drafter, `{"op":"collect"}`) }

// The start of a request about the handout that `collect` returned.
pub fn about(brief: Str, op: Str) -> json.Writer {
  json.object().put("op", op).put("handout", member(brief, "handout"))
}

pub fn release(drafter: Str, brief: Str) -> Text { send(drafter, about(brief, "release").finish()) }

pub fn reply(drafter: Str, brief: Str, text: Str) -> Text {
  send(drafter, about(brief, "reply").put("text", text).finish())
}

// `review_over` is that member's JSON.
pub fn reply_over(drafter: Str, brief: Str, review_over: Str) -> Text {
  request = about(brief, "reply").put("text", "It stays.").raw("review_over", review_over)
  send(drafter, request.finish())
}

pub fn split(drafter: Str, brief: Str, letters: List<Text>) -> Text {
  send(drafter, about(brief, "split").put("letters", letters).finish())
}

pub fn split_by(drafter: Str, brief: Str, phrase: Str) -> Text {
  send(drafter, about(brief, "split").put("phrase", phrase).finish())
}

pub fn mark_sent(brief: Str, writer: Str) -> Text {
  send("mailroom", about(brief, "sent").put("writer", writer).finish())
}

// Each task's number and how many letters it has, in the order of the queue.
pub fn queued() -> List<(Int, Int)> {
  listing = json.decode<schedule.Listing>(send("mailroom", `{"op":"queue"}`))
  listing.tasks.map(each => (Int(each.task), Int(each.letters)))
}

// The writer and the text of each message that's waiting.
pub fn waiting_messages() -> List<Text> {
  lines = send("mailroom", `{"op":"outbox"}`)
  expect member(lines, "messages") == "{lines.lines().size - 1}"
  lines.lines()[1..].map(line => "{member(line, "writer")}: {member(line, "text")}")
}
