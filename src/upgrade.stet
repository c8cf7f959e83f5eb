// Brings data that an earlier release saved up to date, before the server listens.
import server/rules
import ./campaigns
import ./letters { TaskId }
import ./state { Campaign, database, State }
import ./words

const campaigns_per_change = 1_000

// A campaign's copies wouldn't find it by a sketch of words that were split in another way. If this
// is interrupted, the next start does it again.
pub fn refresh_sketches() {
  if database.state().words_version == words.version { return }

  ids = database.state().campaigns.all().keys()
  for batch in ids.chunks(campaigns_per_change) {
    database.change(rules.no_caller(), (state, _) => resketch(edit state, batch))
  }

  database.change(rules.no_caller(), (state, _) => { state.words_version = words.version })
}

fn resketch(edit state: State, ids: [TaskId]) {
  claim every id: TaskId {
    (state.campaigns.row(id) is none) == ((old state).campaigns.row(id) is none)
  }

  for id in ids {
    campaign = state.campaigns.get(id) else panic("a campaign is never removed")
    sketch = campaigns.sketch_of(state.representative(id))
    if sketch != campaign.sketch { state.campaigns.put(id, Campaign { ..campaign, sketch }) }
  }
}
