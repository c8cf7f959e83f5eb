// Keeps each campaign's panel and text, as letters join it or are split off. A letter that's like
// no other begins its own, since it may be the first of thousands.
import ./letters { Body, Reference, TaskId, Writer }
import ./panels
import ./refusal { Refusal }
import ./representative
import ./search
import ./state { Campaign, State }

// Returns the id of the letter's campaign, which is also the id of that campaign's bundle.
pub fn join_or_begin(
  edit state: State,
  reference: Reference,
  writer: Writer,
  text: Body,
) -> TaskId {
  // The id is a campaign's or a new one, so it's never a review's.
  claim state.campaigns.row(result) is not none
    and state.campaigns.differs_only_at((old state).campaigns, result)
  claim if (old state).campaigns.row(result) is none {
    (old state).task_count < Int(result) <= state.task_count
  }

  claim state.task_count >= (old state).task_count

  for id in search.close_matches(state, text) {
    if join(edit state, id, reference, writer, text) { return id }
  }

  id = state.new_task_id()
  save(edit state, id, [reference], text)
  id
}

// Returns false if the letter and the campaign's panel have too little in common.
fn join(edit state: State, id: TaskId, reference: Reference, writer: Writer, text: Body) -> Bool {
  claim (old state).campaigns.row(id) is not none and state.campaigns.row(id) is not none
  claim state.campaigns.differs_only_at((old state).campaigns, id)
  claim result or identical(state, old state)

  panel = state.campaigns.get(id)?.panel else panic("the id came from this table's index")
  if not panels.has_place_for(state, panel, writer) { return true }

  var texts = panels.texts(state, panel)
  texts.push(text)
  common = representative.refined_text(state.representative(id), texts) else return false
  save(edit state, id, panel + [reference], common)
  true
}

// Begins a campaign for the letters that a split moves, and returns its id. `left` has the rest of
// the handout's letters, and both lists are in the handout's order.
pub fn divide(edit state: State, id: TaskId, moved: [Reference], left: [Reference]) -> TaskId {
  // The id is a new one, and no other task gains or loses a campaign.
  claim if succeeds {
    (old state).campaigns.row(id) is not none
      and (old state).task_count < Int(result) <= state.task_count
      and every other: TaskId {
        other == result
          or (state.campaigns.row(other) is none) == ((old state).campaigns.row(other) is none)
      }
  }

  claim if fails { identical(state, old state) }

  campaign = state.campaigns.get(id) else panic("a bundle has a campaign")
  old_panel = panels.filled(state, campaign.panel.filter(member => not moved.has(member)), left)
  if old_panel.is_empty() { fail Refusal.cannot_split }

  new_panel = panels.filled(state, [], moved)
  new_id = state.new_task_id()
  save(edit state, id, old_panel, text_of(state, old_panel))
  save(edit state, new_id, new_panel, text_of(state, new_panel))
  new_id
}

fn text_of(state: State, panel: [Reference]) -> Text {
  representative.consensus(panels.texts(state, panel))?.text else panic("a panel isn't empty")
}

fn save(edit state: State, id: TaskId, panel: List<Reference>, text: Str) {
  state.campaigns.put(id, Campaign { panel, sketch: search.sketch_of(text) })
  state.representatives.put(id, text)
}
