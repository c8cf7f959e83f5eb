// Decides which campaign a letter belongs to. A letter that's like no other begins its own, since
// it may be the first of thousands.
import ./letters { Body, Reference, TaskId, Writer }
import ./refusal { Refusal }
import ./representative { panel_size }
import ./runs { Run }
import ./state { Campaign, State }
import ./words { Words }

// These bound the search. If they hide a match, the letter joins the next closest or begins a
// bundle.
const max_campaigns_per_run = 32
const max_candidates = 8

// Returns the id of the letter's campaign, which is also the id of that campaign's bundle.
pub fn join_or_begin(
  edit state: State,
  reference: Reference,
  writer: Writer,
  text: Body,
) -> TaskId {
  // The id is a campaign's or a new one, so it's never a review's.
  claim state.campaigns.row(result) is not none
    and state.campaigns.differs_only_at((old state).campaigns, result)
  claim if (old state).campaigns.row(result) is none {
    (old state).task_count < Int(result) <= state.task_count
  }

  claim state.task_count >= (old state).task_count

  letter_runs = runs.of(Words(text).keys)
  for id in close_matches(state, letter_runs) {
    if join(edit state, id, reference, writer, text) { return id }
  }

  id = state.new_task_id()
  save(edit state, id, [reference], text)
  id
}

// The closest comes first, and of two that are as close, the older.
fn close_matches(state: State, letter_runs: Set<Run>) -> List<TaskId> {
  var matches = List<(F64, TaskId)>()
  for id in candidates(state, letter_runs) {
    campaign_runs = runs.of(Words(state.representative(id)).keys)
    if runs.closeness(letter_runs, campaign_runs) is some(share) { matches.push((share, id)) }
  }

  matches.sorted_by(((share, id)) => (-share, id)).map(((_, id)) => id)
}

// A campaign whose sketch has `hits` of a letter's runs.
data Candidate { id: TaskId, hits: Int, sketch_size: Size }

fn Candidate.rank(self) -> (F64, TaskId) { (-F64(@hits) / F64(@sketch_size), @id) }

// A match has 30% of a campaign's runs or more, so it very seldom has under an eighth of a sketch.
fn Candidate.is_likely(self) -> Bool { 8 * @hits >= @sketch_size }

// The campaigns that are worth comparing with a letter in full.
fn candidates(state: State, letter_runs: Set<Run>) -> Set<TaskId> {
  by_run = letter_runs.map(run => {
    // Personal letters that quote a campaign each begin their own, and mustn't crowd it out.
    largest_first = state.campaigns.all_by(it => it.run).under(run).reversed()
    largest_first.limit(max_campaigns_per_run).keys()
  })

  var hits = Map<TaskId, Int>()
  for id in by_run.flat_map(ids => ids) { hits.increment(id) }
  all = Map.of(hits.keys(), id => {
    (id, Candidate { id, hits: hits[id], sketch_size: sketch_size(state, id) })
  })

  // Each run has its own places, so letters that share a sign-off only compete with each other.
  var found = Set<TaskId>(), unlikely = Set<TaskId>()
  for ids in by_run {
    for id in best_of(ids, all) {
      if all[id].is_likely() { found.add(id) } else { unlikely.add(id) }
    }
  }

  found.extend(best_of(unlikely.keys(), all))

  // Campaigns that were split from one may differ by a word, which their sketches seldom show.
  for id, each in all {
    if each.is_likely() and state.split_texts.has(id) { found.add(id) }
  }

  found
}

fn best_of(ids: [TaskId], all: Map<TaskId, Candidate>) -> List<TaskId> {
  copy ids.sorted_by(id => all[id].rank()).first_items(max_candidates)
}

fn sketch_size(state: State, id: TaskId) -> Size {
  state.campaigns.read(id, campaign => campaign.sketch.size)
    else panic("the id came from this table's index")
}

// Returns false if the letter and the campaign's panel have too little in common.
fn join(edit state: State, id: TaskId, reference: Reference, writer: Writer, text: Body) -> Bool {
  claim (old state).campaigns.row(id) is not none and state.campaigns.row(id) is not none
  claim state.campaigns.differs_only_at((old state).campaigns, id)
  claim result or identical(state, old state)

  panel = state.campaigns.get(id)?.panel else panic("the id came from this table's index")
  if not has_place_for(state, panel, writer) { return true }

  var texts = panel.map(member => Text(state.text(member)))
  texts.push(text)
  common = representative.refined_text(state.representative(id), texts) else return false
  save(edit state, id, panel + [reference], common)
  true
}

// Begins a campaign for the letters that a split moves, and returns its id. `left` has the rest of
// the handout's letters, and both lists are in the handout's order.
pub fn divide(edit state: State, id: TaskId, moved: [Reference], left: [Reference]) -> TaskId {
  // The id is a new one, and no other task gains or loses a campaign.
  claim if succeeds {
    (old state).campaigns.row(id) is not none
      and (old state).task_count < Int(result) <= state.task_count
      and every other: TaskId {
        other == result
          or (state.campaigns.row(other) is none) == ((old state).campaigns.row(other) is none)
      }
  }

  claim if fails { identical(state, old state) }

  campaign = state.campaigns.get(id) else panic("a bundle has a campaign")
  old_panel = filled(state, campaign.panel.filter(member => not moved.has(member)), left)
  if old_panel.is_empty() { fail Refusal.cannot_split }

  new_panel = filled(state, [], moved)
  new_id = state.new_task_id()
  save(edit state, id, old_panel, text_of(state, old_panel))
  save(edit state, new_id, new_panel, text_of(state, new_panel))
  new_id
}

fn filled(state: State, take panel: List<Reference>, waiting: [Reference]) -> List<Reference> {
  for reference in waiting {
    if has_place_for(state, panel, state.letter(reference).writer) { panel.push(reference) }
  }

  panel
}

// With two votes, a writer could turn their own question into part of the campaign.
fn has_place_for(state: State, panel: [Reference], writer: Writer) -> Bool {
  panel.size < panel_size and not panel.any(member => state.letter(member).writer == writer)
}

fn text_of(state: State, panel: [Reference]) -> Text {
  texts = panel.map(member => Text(state.text(member)))
  representative.consensus(texts)?.text else panic("a panel isn't empty")
}

fn save(edit state: State, id: TaskId, panel: List<Reference>, text: Str) {
  state.campaigns.put(id, Campaign { panel, sketch: sketch_of(text) })
  state.representatives.put(id, text)
}

pub fn sketch_of(text: Str) -> List<Run> { runs.sketch(runs.of(Words(text).keys)) }
