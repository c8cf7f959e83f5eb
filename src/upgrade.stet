// Keeps saved data working when what a word is changes. Two saved things are made from words: a
// campaign's sketch, and the key of a split by a phrase. So to change any text's keys:
//
// 1. Raise `words.version`. The next start then makes the sketches again, and new splits' keys have
//    the new number.
// 2. Have `as_read_by` undo the change for the earlier versions. A split's phrase isn't saved, so
//    its key can't be made again, and a repeat is looked up as each version would have saved it.
//    A new apostrophe only needs a line in `words.apostrophe_since`.
// 3. Add a campaign and a split, as the last version saved them, to upgrade.tests.
import server/rules
import ./letters { TaskId }
import ./phrases { Phrase }
import ./search
import ./state { Campaign, database, State }
import ./words

// ## Sketches

const campaigns_per_change = 1_000

// A campaign's copies wouldn't find it by a sketch of words that were split in another way. This
// runs before the server listens. If it's interrupted, the next start does it again.
pub fn refresh_sketches() {
  if database.state().words_version == words.version { return }

  ids = database.state().campaigns.all().keys()
  for batch in ids.chunks(campaigns_per_change) {
    database.change(rules.no_caller(), (state, _) => resketch(edit state, batch))
  }

  database.change(rules.no_caller(), (state, _) => { state.words_version = words.version })
}

fn resketch(edit state: State, ids: [TaskId]) {
  claim every id: TaskId {
    (state.campaigns.row(id) is none) == ((old state).campaigns.row(id) is none)
  }

  for id in ids {
    campaign = state.campaigns.get(id) else panic("a campaign is never removed")
    sketch = search.sketch_of(state.representative(id))
    if sketch != campaign.sketch { state.campaigns.put(id, Campaign { ..campaign, sketch }) }
  }
}

// ## Splits' keys

// What stands for a phrase in the key of a split that's saved with this version of the words. The
// number keeps two versions' keys apart, and version 1 had none.
pub fn saved_phrase(phrase: Str, version: Int) -> Text {
  key = Phrase(as_read_by(version, phrase)).key
  if version == 1 { key } else { "{version}{key}" }
}

// A text whose words today are those that `version` found in this one.
fn as_read_by(version: Int, text: Str) -> Text {
  if version == words.version { return text }

  var rewritten = ""
  for c in text.chars {
    was_punctuation = words.apostrophe_since(c) is some(since) and since > version
    rewritten.push_char(if was_punctuation { '-' } else { c })
  }

  rewritten
}
