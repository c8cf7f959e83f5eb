// Compares the queue with a plain model of SPEC.md, over random sequences of requests. The model
// knows how each letter was made up, so it needs none of the code that compares texts.
import sim
import ./desk { day, Desk }
import ./handouts
import ./letters { Reference }
import ./office { Threshold }
import ./refusal { Refusal }
import ./schedule
import ./splits { SplitRequest }
import ./state { Handout }

const campaign_size = 60
const panel_size = 15
const few_writers = 5
const threshold = 12
const drafters: List<Text> = ["dana", "eli", "fay"]

// Some words that a letter has before word `at` of its campaign. Two additions with different names
// have no word in common.
data Addition { name: Text, size: Size, at: Size }

const plain = Addition { name: "plain", size: 0, at: 0 }

// A bundle is named by its campaign's number, with a suffix if a split began it, and a review by
// its letter's reference.
data ModelLetter {
  reference: Text,
  writer: Text,
  due: Int,
  campaign: Int,
  addition: Addition,
  task: Text?,
  answered_with: Addition? = none,  // What the representative text had at its first reply.
}

// `common` is the addition that the representative text had when the task was collected.
data Loan {
  handout: Handout,
  task: Text,
  references: List<Text>,
  common: Addition,
  expires: Moment,
}

// `split_with` is the addition in the text of the handout in its latest split.
data ModelCampaign { number: Int, panel: List<ModelLetter> = [], split_with: Addition? = none }

data Model {
  campaigns: Int = 1,
  bundles: Map<Text, ModelCampaign> = Map(),  // By name, with the oldest first.
  letters: List<ModelLetter> = [],
  loans: List<Loan> = [],
  messages: List<(Text, Text)> = [],
}

fn Model.open_tasks(self) -> List<Text> {
  Set.of(@letters.filter_map(letter => letter.task)).keys()
}

fn Model.letters_in(self, task: Str) -> List<ModelLetter> {
  @letters
    .filter(letter => letter.task == task)
    .sorted_by(letter => (letter.due, letter.reference[..]))
}

fn Model.due(self, task: Str) -> Int { @letters_in(task)[0].due }

fn ModelCampaign.fill_panel(edit self, letters: [ModelLetter]) {
  for letter in letters {
    if @panel.size < panel_size and @panel.all(member => member.writer != letter.writer) {
      @panel.push(letter)
    }
  }
}

// The addition that more than half of the panel's letters have.
fn ModelCampaign.addition(self) -> Addition {
  additions = @panel.map(letter => letter.addition)
  additions.first_where(one => 2 * additions.count(other => other == one) > @panel.size) else plain
}

// With few writers, a handout's text has that addition only if it's in all of those letters, in all
// that are being lent, and in the text of the handout that was last split.
fn ModelCampaign.common_addition(self, lent: [ModelLetter]) -> Addition {
  common = @addition()
  is_in_all = (@panel + lent).all(letter => letter.addition == common)
    and (@split_with is none or @split_with == common)
  if @panel.size > few_writers or is_in_all { common } else { plain }
}

// The name of the bundle that a letter joins.
fn Model.closest_bundle(self, campaign: Int, addition: Addition) -> Text {
  names = @bundles.keys().filter(name => @bundles[name].number == campaign)
  if names.size <= 1 { return "{campaign}" }

  own = triples(text_of(campaign, addition))
  var closest = names[0], best = (0, 1)
  for name in names {
    theirs = triples(text_of(campaign, @bundles[name].addition()))
    (common, all) = (own.intersection(theirs).size, own.union(theirs).size)
    if common * best.1 > best.0 * all { (closest, best) = (name, (common, all)) }
  }

  closest
}

fn triples(text: Str) -> Set<Text> {
  padded = "< < {text} > >".words().map(word => Text(word))
  Set.of(List.filled_by(padded.size - 2, i => padded[i..i + 3].join(" ")))
}

fn ModelLetter.added_words(self, common: Addition) -> Int {
  if @addition == common { 0 } else { @addition.size }
}

fn text_of(campaign: Int, addition: Addition) -> Text {
  own = List.filled_by(addition.size, i => "{addition.name}x{i}")
  body = List.filled_by(campaign_size, i => "c{campaign}x{i}")
  (body[..addition.at] + own + body[addition.at..]).join(" ")
}

fn submit(
  edit desk: Desk,
  edit model: Model,
  writer: Str,
  campaign: Int,
  addition: Addition,
  received: Int,
) {
  reference: Text = "{writer}.{model.letters.size}"
  _ = desk.submit(reference, text_of(campaign, addition), received)
  task = model.closest_bundle(campaign, addition)
  letter = ModelLetter { reference, writer, due: received + 30, campaign, addition, task }
  model.bundles.get_or_insert(task, ModelCampaign { number: campaign }).fill_panel([letter])
  model.letters.push(letter)
}

// Tasks go out in this order. The model lets the queue choose their numbers.
fn rank(desk: Desk, model: Model, task: Str) -> (Int, Int) {
  (model.due(task), Int(desk.state.letter(model.letters_in(task)[0].reference).task))
}

fn collect(edit desk: Desk, edit model: Model, drafter: Str) {
  if edit model.loans.first_where(each => each.handout.drafter == drafter) is some(held) {
    expect desk.collect(drafter).added_words.keys() == held.references
    held.expires = desk.now + 1h
    return
  }

  free = model.open_tasks().filter(task => {
    not model.loans.any(loan => loan.task == task and desk.now < loan.expires)
  })

  if free.is_empty() {
    expect desk.collect(drafter) fails Refusal.no_work
    return
  }

  handout = desk.collect(drafter)
  task = model.letters.first_where(
    letter => letter.reference == handout.added_words.key_at(0)
  )?.task else panic("a closed letter was handed out")
  expect free.has(task) and free.all(other => rank(desk, model, task) <= rank(desk, model, other))

  lent = copy model.letters_in(task).first_items(desk.office.handout_letters)
  references = lent.map(letter => letter.reference)
  common = lent[0].answered_with else model.bundles[task].common_addition(lent)
  expect handout.representative == text_of(lent[0].campaign, common)
  expect handout.added_words.keys() == references
  expect handout.added_words.values() == lent.map(letter => letter.added_words(common))
  model.loans.retain(loan => loan.task != task)
  model.loans.push(Loan { handout, task, references, common, expires: desk.now + 1h })
}

fn reply(edit desk: Desk, edit model: Model, loan: Loan, review_over: Threshold? = none) {
  _ = desk.reply(loan.handout, review_over: review_over)
  for edit letter in model.letters {
    if not loan.references.has(letter.reference) { continue }
    model.messages.push_unique((Text(loan.handout.id), letter.writer))
    was_reviewed = loan.task == letter.reference
    letter.answered_with = loan.common
    added = letter.added_words(loan.common)
    adds_too_much = added > threshold or (review_over is some(limit) and added > limit)
    letter.task = if adds_too_much and not was_reviewed { letter.reference } else { none }
  }
}

// Chooses the letters that have the same addition as one of them, by a phrase, or else any by name.
fn split(edit desk: Desk, edit model: Model, index: Size) {
  loan = copy model.loans[index]
  lent = model.letters_in(loan.task).filter(letter => loan.references.has(letter.reference))
  wanted: Addition? = if Sim.below(2) == 0 { lent[Sim.below(lent.size)].addition } else { none }
  moved = lent.filter(letter => {
    if wanted is none { Sim.below(2) == 0 } else { letter.addition == wanted and wanted != plain }
  })

  left = lent.filter(letter => not moved.has(letter))
  references = moved.map(letter => Reference(letter.reference))
  request = match wanted {
    some(addition) => SplitRequest { handout: loan.handout.id, phrase: "{addition.name}x1" }
    none => SplitRequest { handout: loan.handout.id, letters: references.reversed() }
  }

  var begun = ModelCampaign { number: lent[0].campaign, split_with: loan.common }, kept = copy begun
  begun.fill_panel(moved)
  if model.bundles.get(loan.task) is some(whole) {
    kept.fill_panel(whole.panel.filter(member => not references.has(member.reference)) + left)
  }

  if begun.panel.is_empty() or kept.panel.is_empty() {
    expect splits.split(edit desk.state, loan.handout.drafter, request) fails Refusal.cannot_split
    return
  }

  receipt = splits.split(edit desk.state, loan.handout.drafter, request)
  expect receipt.letters == moved.size and receipt.due == day(moved[0].due)
  name: Text = "{loan.task}/{model.bundles.size}"
  model.bundles[loan.task] = kept
  model.bundles[name] = begun
  for edit letter in model.letters {
    if references.has(letter.reference) { letter.task = name }
  }

  model.loans[index].references = left.map(letter => letter.reference)
  model.loans.retain(each => not each.references.is_empty())
}

// Writers may share this one, so it comes and goes from the campaign's representative text.
fn shared_addition(campaign: Int) -> Addition {
  Addition { name: "shared{campaign}", size: 13, at: campaign * campaign_size / 2 }
}

// It's the shared one, a repeat of the writer's last, or a new one near the threshold or far from
// it.
fn random_addition(model: Model, writer: Str, campaign: Int) -> Addition {
  earlier =
    model.letters.last_where(letter => letter.writer == writer and letter.campaign == campaign)
  if Sim.below(3) == 0 { return shared_addition(campaign) }
  if earlier is some(letter) and Sim.below(3) == 0 { return letter.addition }

  size = [0, 3, 12, 13, 25][Sim.below(5)]
  at = Sim.below(3) * campaign_size / 2
  if size == 0 { plain } else { Addition { name: "p{model.letters.size}", size, at } }
}

// Half of the replies have one, which is at or just under the size of some additions.
fn random_review_over() -> Threshold? {
  if Sim.below(2) == 0 { none } else { [0, 2, 3, 11, 12, 13, 25][Sim.below(7)] }
}

fn take_step(edit desk: Desk, edit model: Model) {
  match Sim.below(10) {
    0..=2 => {
      (writer, campaign) = ("w{Sim.below(5)}", Sim.below(model.campaigns))
      addition = random_addition(model, writer, campaign)
      submit(edit desk, edit model, writer, campaign, addition, Sim.below(10))
    }
    3..=5 => collect(edit desk, edit model, drafters[Sim.below(drafters.size)])
    6 => desk.now += 30m
    else => if not model.loans.is_empty() {
      loan = model.loans.remove(Sim.below(model.loans.size))
      if Sim.below(4) == 0 {
        handouts.release(edit desk.state, loan.handout.drafter, loan.handout.id)
      } else {
        reply(edit desk, edit model, loan, random_review_over())
      }
    }
  }
}

fn expect_agreement(desk: Desk, model: Model) {
  for letter in model.letters {
    stored = desk.state.letter(letter.reference)
    expect stored.due == day(letter.due) and (stored.stage is :closed) == (letter.task is none)
    expect (stored.stage is :in_review(_)) == (letter.task == letter.reference)
  }

  listed = schedule.list(desk.state).tasks.map(task => (task.due, Int(task.letters)))
  expected =
    model.open_tasks().map(task => (day(model.due(task)), Int(model.letters_in(task).size)))
  expect listed.sorted() == expected.sorted()
  expect desk.state.outbox.all().keys().map(key => (Text(key.0), Text(key.1)))
    == model.messages.sorted()
}

// Each campaign opens with these letters, from different writers, and random requests follow.
fn expect_agreement_after(campaigns: Int, opening: [Addition], has_splits: Bool = false) {
  var desk = Desk {}, model = Model { campaigns }
  desk.office.handout_letters = if Sim.below(2) == 0 { 3 } else { 100 }
  for campaign in 0..campaigns {
    for i, addition in opening {
      submit(edit desk, edit model, "early{i}", campaign, addition, Sim.below(10))
    }
  }

  for _ in 0..60 {
    if has_splits and not model.loans.is_empty() and Sim.below(4) == 0 {
      split(edit desk, edit model, Sim.below(model.loans.size))
    } else {
      take_step(edit desk, edit model)
    }

    expect_agreement(desk, model)
  }
}

test "the queue agrees with a plain model" {
  simulate(() => expect_agreement_after(3, [plain, plain]))
}

test "it agrees from a campaign's first letter, while the representative text is changing" {
  simulate(() => expect_agreement_after(3, []))
}

test "it agrees when the panel's last writer breaks a tie, and later ones have no say" {
  tied = List.filled_by(panel_size - 1, i => if i % 2 == 0 { plain } else { shared_addition(0) })
  simulate(() => expect_agreement_after(1, tied))
}

test "it agrees when drafters split their handouts, whether the panel is small or full" {
  simulate(() => {
    writers = [3, 8, 20][Sim.below(3)]
    opening = List.filled_by(writers, _ => [plain, shared_addition(0)][Sim.below(2)])
    expect_agreement_after(1, opening, has_splits: true)
  })
}

type Pause = nothing | collect | answer

// Each of three letters is plain, has its writer's question or has one that writers may share.
// After each, a drafter may collect the bundle and keep it, or answer it.
test "it agrees for every way that a campaign can begin" {
  var desk = Desk {}, model = Model {}
  for i, writer in ["ann", each("ann", "bo"), each("ann", "cy")] {
    own = Addition { name: writer, size: 13, at: campaign_size }
    submit(edit desk, edit model, writer, 0, [plain, own, shared_addition(0)][each(0..3)], i)
    pause = if i < 2 { each(Pause.all) } else { :nothing }
    if pause is not :nothing { collect(edit desk, edit model, "dana") }
    if pause is :answer { reply(edit desk, edit model, model.loans.remove(0)) }
    expect_agreement(desk, model)
  }

  while not model.open_tasks().is_empty() {
    collect(edit desk, edit model, "dana")
    reply(edit desk, edit model, model.loans.remove(0))
    expect_agreement(desk, model)
  }
}
