// The messages that the mailroom still has to send. Each stays here until it's confirmed as sent.
import json { Json }
import ./letters { HandoutId, Reference, Writer }
import ./state { MessageKey, State }

const page_size = 100

// A reply makes one message for each writer, so the two identify it.
pub data MessageId is Json { handout: HandoutId, writer: Writer }

pub data Outgoing is Json {
  handout: HandoutId,
  writer: Writer,
  letters: List<Reference>,
  text: Text,
}

// The first few messages, or the few that follow `after`. They're in the order of their handouts.
pub fn page(state: State, after: MessageId?) -> List<MessageKey> {
  start: MessageKey? = after.map(id => (id.handout, id.writer))
  state.outbox.all().after(start).limit(page_size).keys()
}

pub fn outgoing(state: State, key: MessageKey) -> Outgoing {
  (handout, writer) = key
  message = state.outbox.get(key) else panic("the key is from a page of the same state")
  Outgoing { handout, writer, letters: message.letters, text: state.reply(handout).text }
}

// Returns false if the message wasn't there, as when a client retries.
pub fn mark_sent(edit state: State, id: MessageId) -> Bool {
  was_waiting = state.outbox.has((id.handout, id.writer))
  state.outbox.remove((id.handout, id.writer))
  was_waiting
}
