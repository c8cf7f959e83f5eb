// Compares texts by their overlapping runs of words, which are also known as shingles.
import xxh
import ./words { Range, Words }

pub const run_length = 3

// Two texts are a close match if they share this much of the shorter one, and this much of the
// longer. The second is low, so that a copy still matches when its writer has added a lot to it.
const min_percent_of_shorter = 60
const min_percent_of_longer = 30

const sketch_size = 24

// A run is known by its hash. Sketches are saved, so the hash mustn't change between releases.
pub type Run = u64

// Returns the runs in order, including the shorter ones that hang over each end of the text. So
// word i is in the `run_length` runs that begin at position i of the result.
pub fn in_order(words: [Text]) -> List<Run> {
  if words.is_empty() { return [] }
  List.filled_by(words.size + run_length - 1, last => {
    var hash: Run = 0
    for i in last + 1 - run_length..=last {
      hash = xxh.xxh64(if 0 <= i < words.size { words[i] } else { "" }, seed: hash)
    }

    hash
  })
}

// The positions of some consecutive runs. A stretch is counted in runs, and a passage in words.
pub data Stretch { start: Size, end: Size }

// The words that those runs have.
pub fn Stretch.words_among(self, word_count: Size) -> Range {
  Range { start: max(@start + 1 - run_length, 0), end: min(@end, word_count) }
}

pub fn of(words: [Text]) -> Set<Run> { Set.of(in_order(words)) }

pub fn of_text(text: Str) -> Set<Run> { of(Words(text).keys) }

// Returns none unless the texts are a close match. Otherwise it's the share of all their runs that
// they have in common. The counts are far too small for two different shares to round to one F64.
pub fn closeness(a: Set<Run>, b: Set<Run>) -> F64? {
  common = a.count(run => b.has(run))
  is_close = common > 0
    and 100 * common >= min_percent_of_shorter * min(a.size, b.size)
    and 100 * common >= min_percent_of_longer * max(a.size, b.size)
  if is_close { F64(common) / F64(a.size + b.size - common) } else { none }
}

// A small sample of a text's runs, for an index. The lowest hashes are as good as a random choice,
// so a close match is all but certain to contain some of them.
pub fn sketch(runs: Set<Run>) -> List<Run> { copy runs.keys().sorted().first_items(sketch_size) }
