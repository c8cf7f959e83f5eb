// The messages that the mailroom still has to send. Each stays here until it's confirmed as sent.
import json { Json }
import ./letters { HandoutId, Reference, Writer }
import ./state { MessageKey, State }

const page_size = 100

// A reply makes one message for each writer, so the two identify it.
pub data MessageId is Json { handout: HandoutId, writer: Writer }

pub data Outgoing is Json {
  handout: HandoutId,
  writer: Writer,
  letters: List<Reference>,
  text: Text,
}

// The first few messages, or the few that follow `after`. They're in the order of their handouts.
pub fn page(state: State, after: MessageId?) -> List<MessageKey> {
  start: MessageKey? = after.map(id => (id.handout, id.writer))
  state.outbox.all().after(start).limit(page_size).keys()
}

pub fn outgoing(state: State, key: MessageKey) -> Outgoing {
  // The mailroom is given that message's writer and letters, with the text of its handout's reply.
  claim (result.handout, result.writer) == key
  claim state.outbox.row(key) is some(message) and result.letters == message.letters
  claim state.replies.row(key.0) is some(reply) and result.text == reply.text

  (handout, writer) = key
  message = state.outbox.get(key) else panic("the key is from a page of the same state")
  Outgoing { handout, writer, letters: message.letters, text: state.reply(handout).text }
}

// Returns false if the message wasn't there, as when a client retries.
pub fn mark_sent(edit state: State, id: MessageId) -> Bool {
  // It removes that message and no other.
  claim state.outbox.row((id.handout, id.writer)) is none
  claim state.outbox.differs_only_at((old state).outbox, (id.handout, id.writer))
  claim result == ((old state).outbox.row((id.handout, id.writer)) is not none)

  was_waiting = state.outbox.has((id.handout, id.writer))
  state.outbox.remove((id.handout, id.writer))
  was_waiting
}
