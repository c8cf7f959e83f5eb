// Finds the campaigns that a letter matches, without comparing it with every one. An index of their
// sketches gives a few candidates, and only those are compared in full.
import ./letters { TaskId }
import ./runs { Run }
import ./state { State }

// These bound the search. If they hide a match, the letter joins the next closest or begins a
// bundle.
const max_campaigns_per_run = 32
const max_candidates = 8

// The runs by which a campaign with this text is indexed.
pub fn sketch_of(text: Str) -> List<Run> { runs.sketch(runs.of_text(text)) }

// The closest comes first, and of two that are as close, the older.
pub fn close_matches(state: State, letter: Str) -> List<TaskId> {
  letter_runs = runs.of_text(letter)
  var matches = List<(F64, TaskId)>()
  for id in candidates(state, letter_runs) {
    campaign_runs = runs.of_text(state.representative(id))
    if runs.closeness(letter_runs, campaign_runs) is some(share) { matches.push((share, id)) }
  }

  matches.sorted_by(((share, id)) => (-share, id)).map(((_, id)) => id)
}

// A campaign whose sketch has `hits` of a letter's runs.
data Candidate { id: TaskId, hits: Int, sketch_size: Size }

fn Candidate.rank(self) -> (F64, TaskId) { (-F64(@hits) / F64(@sketch_size), @id) }

// A match has 30% of a campaign's runs or more, so it very seldom has under an eighth of a sketch.
fn Candidate.is_likely(self) -> Bool { 8 * @hits >= @sketch_size }

// The campaigns that are worth comparing with a letter in full.
fn candidates(state: State, letter_runs: Set<Run>) -> Set<TaskId> {
  by_run = letter_runs.map(run => indexed_under(state, run))
  all = tally(state, by_run)
  var found = shortlist(by_run, all)
  found.extend(likely_from_splits(state, all))
  found
}

// Personal letters that quote a campaign each begin their own, and mustn't crowd it out. So those
// with the largest panels come first.
fn indexed_under(state: State, run: Run) -> List<TaskId> {
  state.campaigns.all_by(it => it.run).under(run).reversed().limit(max_campaigns_per_run).keys()
}

fn tally(state: State, by_run: [List<TaskId>]) -> Map<TaskId, Candidate> {
  var hits = Map<TaskId, Int>()
  for id in by_run.flat_map(ids => ids) { hits.increment(id) }
  Map.of(hits.keys(), id => {
    (id, Candidate { id, hits: hits[id], sketch_size: sketch_size(state, id) })
  })
}

fn sketch_size(state: State, id: TaskId) -> Size {
  state.campaigns.read(id, campaign => campaign.sketch.size)
    else panic("the id came from this table's index")
}

// Each run has its own places, so letters that share a sign-off only compete with each other. The
// unlikely ones among those then compete for one more set of places.
fn shortlist(by_run: [List<TaskId>], all: Map<TaskId, Candidate>) -> Set<TaskId> {
  var found = Set<TaskId>(), unlikely = Set<TaskId>()
  for ids in by_run {
    for id in best_of(ids, all) {
      if all[id].is_likely() { found.add(id) } else { unlikely.add(id) }
    }
  }

  found.extend(best_of(unlikely.keys(), all))
  found
}

fn best_of(ids: [TaskId], all: Map<TaskId, Candidate>) -> List<TaskId> {
  copy ids.sorted_by(id => all[id].rank()).first_items(max_candidates)
}

// Campaigns that were split from one may differ by a word, which their sketches seldom show.
fn likely_from_splits(state: State, all: Map<TaskId, Candidate>) -> List<TaskId> {
  all.keys().filter(id => all[id].is_likely() and state.split_texts.has(id))
}
