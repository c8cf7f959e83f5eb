// Handles one connection. A change is confirmed only once it's safely on disk.
import error
import json { Json }
import net
import tasks
import time
import server/listener { Connection }
import server/rules
import server/store
import ./briefs
import ./handouts
import ./intake
import ./office { Office }
import ./outbox { MessageId }
import ./protocol { Done, Failure, OutboxPage, Request, Sent, SignIn, Welcome }
import ./refusal { Refusal }
import ./replies
import ./schedule
import ./splits
import ./staff { Caller, Staff }
import ./state { database, Handout }
import ./words { Words }

const max_sign_in_size = 1 << 10

// This leaves room for a reply that has the longest text and flags every letter of a full handout,
// with the escapes that JSON needs for them.
const max_line_size = 2 << 20

pub const options: listener.Options = listener.Options {
  idle_timeout: 30m,
  request_read_timeout: 60s,
  shutdown_timeout: 10s,
  memory_per_connection: 2 * max_line_size,
  limits: tasks.Limits { cpu: :per_slice(10s), memory: 256 << 20 },
}

pub fn handle_connection(edit connection: Connection, staff: Staff, office: Office) {
  connection.mark_idle()
  greeting = json.decode_strict<SignIn>(
    connection.read_line(max_sign_in_size)
  ) catch json.Error(_) {
    return send_failure(edit connection, "bad_request", "begin with a role and a token")
  }

  caller = staff.sign_in(connection.socket, greeting.role, greeting.token)
    else return send_failure(edit connection, "unauthorized", "the token wasn't accepted")
  send(edit connection, Welcome { name: caller.name })

  loop {
    connection.mark_idle()  // A shutdown doesn't wait for a connection that is between requests.
    line = connection.read_line(max_line_size)

    // The client may be speaking another protocol, so its later lines mustn't run as requests.
    request = json.decode_strict<Request>(line) catch e {
      return send_failure(edit connection, "bad_request", e.public_message())
    }

    respond(edit connection, caller, request, office) catch e {
      match e {
        Refusal(refusal) => send_failure(edit connection, refusal.name, refusal.detail)
        listener.EndReason(reason) => fail reason
        error.Error(failure) => {
          Log.line("the store failed: {failure}")
          return send_failure(edit connection, "unavailable", "send the same request again later")
        }
      }
    }
  }
}

fn respond(edit connection: Connection, caller: Caller, request: Request, office: Office) {
  if not protocol.is_allowed(caller.role, request) { fail Refusal.forbidden }
  match request {
    :submit(submission) => {
      letter = database.change(rules.no_caller(), (state, tx) => {
        intake.submit(edit state, submission, office, time.date(tx.now))
      })

      send(edit connection, protocol.status_of(submission.reference, letter))
    }
    :queue => send(edit connection, schedule.list(database.state()))
    :status(asked) => {
      letter = database.state().letters.get(asked.reference) else fail Refusal.unknown_letter
      send(edit connection, protocol.status_of(asked.reference, letter))
    }
    :collect => {
      (cover, handout) = database.change(rules.no_caller(), (state, tx) => {
        (task, lent) = handouts.collect(edit state, caller.name, office, tx.now, tx.new_id())
        (briefs.cover(state, task, lent), lent)
      })

      send(edit connection, cover)
      send_marked_letters(edit connection, handout)
    }
    :release(asked) => {
      database.change(rules.no_caller(), (state, _) => {
        handouts.release(edit state, caller.name, asked.handout)
      })

      send(edit connection, Done {})
    }
    :reply(acknowledgment) => {
      receipt = database.change(rules.no_caller(), (state, _) => {
        replies.acknowledge(edit state, caller.name, acknowledgment)
      })

      send(edit connection, receipt)
    }
    :split(asked) => {
      receipt = database.change(rules.no_caller(), (state, _) => {
        splits.split(edit state, caller.name, asked)
      })

      send(edit connection, receipt)
    }
    :outbox(asked) => send_messages(edit connection, asked.after)
    :sent(id) => {
      removed = database.change(rules.no_caller(), (state, _) => outbox.mark_sent(edit state, id))
      send(edit connection, Sent { removed })
    }
  }
}

fn send_marked_letters(edit connection: Connection, handout: Handout) {
  representative = Words(handout.representative)
  for reference, _ in handout.added_words {
    marked = store.read_state(
      database.state(),
      state => briefs.mark(state, handout, representative, reference),
    )
    send(edit connection, marked)
  }
}

fn send_messages(edit connection: Connection, after: MessageId?) {
  snapshot = database.state()
  keys = outbox.page(snapshot, after)
  send(edit connection, OutboxPage { total: snapshot.outbox.size(), messages: keys.size })
  for key in keys {
    send(edit connection, store.read_state(copy snapshot, state => outbox.outgoing(state, key)))
  }
}

fn send<T: Json>(edit connection: Connection, value: T) { connection.send(to_line(value)) }

fn send_failure(edit connection: Connection, code: Str, detail: Str) {
  send(edit connection, Failure { error: code, detail })
}

fn to_line<T: Json>(value: T) -> Text { "{json.encode(value)}\n" }

// The listener calls this whenever a connection ends, unless handle_connection returned normally.
pub fn send_goodbye(socket: net.Conn, reason: listener.EndReason) {
  failure = match reason {
    :full => Failure { error: "unavailable", detail: "the server is full" }
    :too_long => Failure { error: "bad_request", detail: "the line is too long" }
    :draining | :idle | :stopped(_) | :closed | :aborted => return
  }

  _ = Net.write(socket, to_line(failure))
}
