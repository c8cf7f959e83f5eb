// A campaign's text has what most of its panel have, even if none of them sent a whole copy.
import random
import ./desk { Desk }
import ./representative { consensus, panel_size }
import ./samples { has_in_order, keep, numbered }
import ./state { Receipt }
import ./words { Words }

const protest = """
  Please do not close the Gull Island ferry this winter. It is our only link to the mainland, and
  our children ride it to school.
  """

const reworded: List<Text> = [
  protest.replace("ferry", "boat"),
  protest.replace("winter", "season"),
  protest.replace("link", "road"),
  protest.replace("children", "kids"),
  protest.replace("school", "class"),
]

const opposite: Text = protest.replace("not ", "")

test "a word that one writer leaves out stays in the text, though the others each change one" {
  var desk = Desk {}
  desk.submit_all(reworded + [opposite])
  handout = desk.collect("dana")
  expect handout.representative == protest
  expect handout.added_words.values() == [1, 1, 1, 1, 1, 0]

  marks = desk.differences(handout, handout.added_words.key_at(5))
  expect marks.map(each => "-{each.omitted} +{each.added}") == ["-not +"]
}

test "it stays once the panel is full, so later whole copies add nothing" {
  var desk = Desk {}
  desk.submit_all(reworded + [opposite] + reworded + reworded[..4])
  desk.submit_copies(100, protest)
  handout = desk.collect("dana")
  expect handout.representative == protest
  expect handout.added_words.values()[15..] == List.filled(100, 0)
  expect desk.reply(handout, review_over: 0) == Receipt { messages: 115, closed: 101, reviews: 14 }
}

test "the text has every sentence, though each writer on the panel cut one" {
  var desk = Desk {}
  sentences = List.filled_by(7, s => List.filled_by(15, w => "s{s + 1}w{w + 1}").join(" ") + ".")
  whole = sentences.join(" ")
  desk.submit_all(List.filled_by(15, i => whole.replace("{sentences[1 + i % 5]} ", "")))
  desk.submit_copies(100, whole)
  handout = desk.collect("dana")
  expect handout.representative == whole and handout.added_words.values() == List.filled(115, 0)
  expect desk.reply(handout) == Receipt { messages: 115, closed: 115, reviews: 0 }
}

test "a passage is written as in the shortest letter that has it" {
  var desk = Desk {}
  desk.submit_all(["Ann", "Bo", "Cy", "Di", "Ed"].map(name => "{keep} {name}"))
  desk.submit_all([keep.upper_ascii()])
  handout = desk.collect("dana")
  expect handout.representative == keep.upper_ascii()
  expect handout.added_words.values() == [1, 1, 1, 1, 1, 0]
}

test "the first writer's order doesn't win, even if it makes no new run" {
  usual = "As I said I support the first bill. As I said I oppose the first tax."
  swapped = "As I said I oppose the first bill. As I said I support the first tax."
  expect consensus([Text(swapped)] + List.filled(14, Text(usual)))?.text == usual
}

// Each character stands for a sentence, and "7ab" is seven letters that have a and then b.
fn outline_of(panel: Str) -> Text {
  letters = panel.words().list().flat_map(group => {
    count = group[..1].to_int() else panic("a group begins with a digit")
    List.filled(count, group[1..].char_list().map(name => numbered("{name}", 5)).join(". "))
  })

  text = Words(consensus(letters)?.text else panic("the panel isn't empty")).keys
  names = text.filter_map(key => key.strip_suffix("0").map(name => Text(name)))
  expect text.join(" ") == names.map(name => numbered(name, 5)).join(" ")
  names.join("")
}

test "a passage goes where most of the letters that have it put it" {
  expect outline_of("7abd 7acd 1cb") == "acbd"
  expect outline_of("1adbce 5acde 5abde 4abce") == "abcde"
  expect outline_of("3abrcrd 3arrcrd 3arbcrd 3arbrrd 3arbrcd") == "arbrcrd"
  expect outline_of("7abc 7ac 1ax") == "ac"
}

test "if its place isn't settled, the earliest letter decides, but it doesn't break another" {
  expect outline_of("7ba 7ab 1x") == "ba" and outline_of("7ab 7ba 1x") == "ab"
  expect outline_of("5axb 5xab 5abx") == "abx"
  expect outline_of("4axbc 4abxc 7abc") == "abcx"
}

// ## Any full panel

// `place` is the word's position in the campaign's letter, or none if the writer put it in.
data Word { key: Text, place: Int? = none, sentence: Int? = none }

// Real campaigns open several sentences in the same way, and keep naming their subject.
fn random_campaign(edit rng: random.Rng) -> List<Word> {
  var campaign = List<Word>()
  for sentence in 0..7 {
    opening = if rng.chance(0.4) { "we ask that you" } else { "" }
    subject = if rng.chance(0.4) { "the gull island ferry" } else { "" }
    (start, end) = (numbered("s{sentence}a", 2), numbered("s{sentence}z", 1 + rng.below(5)))
    for key in "{opening} {start} {subject} {end}".words() {
      campaign.push(Word { key, place: campaign.size, sentence })
    }
  }

  campaign
}

type Change = cut_sentence | move_sentence | cut_words | reword | add | quote

fn random_copy(edit rng: random.Rng, campaign: [Word], writer: Int) -> List<Word> {
  var letter = copy campaign
  own = Word { key: "own{writer}" }
  for _ in 0..=rng.below(2) {
    (at, size, sentence) = (rng.below(letter.size), 1 + rng.below(6), rng.below(7))
    match Change.all[rng.below(Change.all.size)] {
      :cut_sentence => letter.retain(word => word.sentence != sentence)
      :move_sentence => {
        letter = letter[..at].filter(word => word.sentence != sentence)
          + letter.filter(word => word.sentence == sentence)
          + letter[at..].filter(word => word.sentence != sentence)
      }
      :cut_words => letter.remove_range(at, min(at + size, letter.size))
      :reword => letter[at] = own
      :add => letter = letter[..at] + List.filled(size, own) + letter[at..]
      :quote => {
        quoted = campaign[rng.below(campaign.size)..].first_items(size)
        addition = [own] + quoted.map(word => Word { key: word.key }) + [own]
        letter = letter[..at] + addition + letter[at..]
      }
    }
  }

  letter
}

// The campaign's words that are in a passage of three which most of the letters left whole.
fn left_whole_by_most(campaign: [Word], letters: [List<Word>]) -> List<Text> {
  var is_kept = List.filled(campaign.size, false)
  for start in 0..campaign.size - 2 {
    passage = campaign[start..start + 3]
    votes = letters.count(letter => {
      letter.find(passage[0]) is some(at) and letter[at..].first_items(3) == passage
    })

    if 2 * votes > letters.size {
      for i in start..start + 3 { is_kept[i] = true }
    }
  }

  List.filled_by(campaign.size, i => i).filter(i => is_kept[i]).map(i => campaign[i].key)
}

test "a full panel's text has what most of it have, in order, whatever each writer changed" {
  var rng = random.new(each(0..300))
  campaign = random_campaign(edit rng)
  letters = List.filled_by(panel_size, writer => random_copy(edit rng, campaign, writer))
  found = consensus(letters.map(letter => letter.map(word => word.key).join(" ")))
  text = Words(found?.text else panic("the panel isn't empty")).keys
  expect has_in_order(text, left_whole_by_most(campaign, letters))
  expect has_in_order(campaign.map(word => word.key), text)
  for key in text {
    expect 2 * letters.count(letter => letter.any(word => word.key == key)) > panel_size
  }
}

// These repeat, end sentences, and meet with no space between them.
table Piece | written: Str {
  a         | "a "
  b         | "B-"
  stop      | "c. "
  quoted    | "(d) "
  han       | "养"
  flag      | "🇨🇦"
  dash      | " -- "
}

type Pieces = List<Piece> where it.size <= 30
type Panel = List<Pieces> where 1 <= it.size <= panel_size

test "a text has no word that only half of the panel have, however odd their letters are" (
  panel: Panel,
) {
  letters = panel.map(pieces => pieces.map(piece => piece.written).join(""))
  for key in Words(consensus(letters)?.text else panic("the panel isn't empty")).keys {
    expect 2 * letters.count(letter => Words(letter).keys.has(key)) > letters.size
  }
}
