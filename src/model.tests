// Compares the queue with a plain model of SPEC.md, over random sequences of requests. The model
// knows how each letter was made up, so it needs none of the code that compares texts.
import sim
import ./desk { day, Desk }
import ./handouts
import ./refusal { Refusal }
import ./samples { numbered }
import ./schedule
import ./state { Handout }

const campaigns = 3
const threshold = 12
const drafters: List<Text> = ["dana", "eli", "fay"]

// A bundle is named by its campaign's number, and a review by its letter's reference.
data ModelLetter { reference: Text, writer: Text, due: Int, added: Int, task: Text? }
data Loan { handout: Handout, task: Text, references: List<Text>, expires: Moment }

data Model {
  letters: List<ModelLetter> = [],
  loans: List<Loan> = [],
  messages: List<(Text, Text)> = [],
}

fn Model.open_tasks(self) -> List<Text> {
  Set.of(@letters.filter_map(letter => letter.task)).keys()
}

fn Model.letters_in(self, task: Str) -> List<ModelLetter> {
  @letters
    .filter(letter => letter.task == task)
    .sorted_by(letter => (letter.due, letter.reference[..]))
}

fn Model.due(self, task: Str) -> Int { @letters_in(task)[0].due }

fn submit(edit desk: Desk, edit model: Model, writer: Str, campaign: Int, added: Size) {
  reference: Text = "{writer}.{model.letters.size}"
  received = Sim.below(10)
  text = "{numbered("c{campaign}x", 30)} {numbered("p{model.letters.size}x", added)}"
  _ = desk.submit(reference, text, received)
  model.letters.push(ModelLetter {
    reference,
    writer,
    due: received + 30,
    added,
    task: "{campaign}",
  })
}

fn collect(edit desk: Desk, edit model: Model, drafter: Str) {
  if edit model.loans.first_where(each => each.handout.drafter == drafter) is some(held) {
    expect desk.collect(drafter).added_words.keys() == held.references
    held.expires = desk.now + 1h
    return
  }

  free = model.open_tasks().filter(task => {
    not model.loans.any(loan => loan.task == task and desk.now < loan.expires)
  })

  if free.is_empty() {
    expect desk.collect(drafter) fails Refusal.no_work
    return
  }

  // The model lets the queue choose among the tasks that are due on the same day.
  handout = desk.collect(drafter)
  task = model.letters.first_where(
    letter => letter.reference == handout.added_words.key_at(0)
  )?.task else panic("a closed letter was handed out")
  expect free.has(task) and free.all(other => model.due(task) <= model.due(other))

  lent = copy model.letters_in(task).first_items(desk.office.handout_letters)
  references = lent.map(letter => letter.reference)
  expect handout.added_words.keys() == references
  expect handout.added_words.values() == lent.map(letter => letter.added)
  model.loans.retain(loan => loan.task != task)
  model.loans.push(Loan { handout, task, references, expires: desk.now + 1h })
}

fn reply(edit desk: Desk, edit model: Model, loan: Loan) {
  _ = desk.reply(loan.handout)
  for edit letter in model.letters {
    if not loan.references.has(letter.reference) { continue }
    model.messages.push_unique((Text(loan.handout.id), letter.writer))
    was_reviewed = loan.task == letter.reference
    letter.task = if letter.added > threshold and not was_reviewed {
      letter.reference
    } else {
      none
    }
  }
}

fn take_step(edit desk: Desk, edit model: Model) {
  match Sim.below(10) {
    0..=2 => submit(
      edit desk,
      edit model,
      "w{Sim.below(5)}",
      Sim.below(campaigns),
      [0, 3, 12, 13, 25][Sim.below(5)],
    )
    3..=5 => collect(edit desk, edit model, drafters[Sim.below(drafters.size)])
    6 => desk.now += 30m
    else => if not model.loans.is_empty() {
      loan = model.loans.remove(Sim.below(model.loans.size))
      if Sim.below(4) == 0 {
        handouts.release(edit desk.state, loan.handout.drafter, loan.handout.id)
      } else {
        reply(edit desk, edit model, loan)
      }
    }
  }
}

fn expect_agreement(desk: Desk, model: Model) {
  for letter in model.letters {
    stored = desk.state.letter(letter.reference)
    expect stored.due == day(letter.due) and (stored.stage is :closed) == (letter.task is none)
  }

  listed = schedule.list(desk.state).tasks.map(task => (task.due, Int(task.letters)))
  expected =
    model.open_tasks().map(task => (day(model.due(task)), Int(model.letters_in(task).size)))
  expect listed.sorted() == expected.sorted()
  expect desk.state.outbox.all().keys().map(key => (Text(key.0), Text(key.1)))
    == model.messages.sorted()
}

test "the queue agrees with a plain model" {
  simulate(() => {
    var desk = Desk {}, model = Model {}
    desk.office.handout_letters = if Sim.below(2) == 0 { 3 } else { 100 }

    // Two plain copies of each campaign come first, so that its text is known from the start.
    for campaign in 0..campaigns {
      for writer in ["ann", "bo"] { submit(edit desk, edit model, writer, campaign, 0) }
    }

    for _ in 0..60 {
      take_step(edit desk, edit model)
      expect_agreement(desk, model)
    }
  })
}
