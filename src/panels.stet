// A campaign's panel is the letters that its representative text is made from, with one for each
// writer. These are the rules for who's on it, and for what its size means.
import ./letters { Reference, Writer }
import ./state { State }

// The representative text is settled once this many writers have had a say in it.
pub const panel_size = 15

// Up to this many writers, most of a campaign's may be one household that asks the same question,
// so its handouts' texts are shortened. It's low because one writer who cuts a sentence then sends
// all of the others to review.
const few_writers = 5

pub fn has_few_writers(panel: [Reference]) -> Bool { panel.size <= few_writers }

// With two votes, a writer could turn their own question into part of the campaign.
pub fn has_place_for(state: State, panel: [Reference], writer: Writer) -> Bool {
  panel.size < panel_size and not panel.any(member => state.letter(member).writer == writer)
}

// The panel, with each of the waiting letters in turn that it has a place for.
pub fn filled(state: State, take panel: List<Reference>, waiting: [Reference]) -> List<Reference> {
  for reference in waiting {
    if has_place_for(state, panel, state.letter(reference).writer) { panel.push(reference) }
  }

  panel
}

pub fn texts(state: State, panel: [Reference]) -> List<Text> {
  panel.map(member => Text(state.text(member)))
}
