import ./desk { Desk }
import ./samples { ferry, parks, pension, visa }

test "copies of a campaign's letter share a bundle, and other letters don't" {
  var desk = Desk {}
  texts = [ferry, parks, "{ferry} {pension}", visa, parks.upper_ascii(), "???", "???"]
  tasks = List.filled_by(texts.size, i => Int(desk.submit("writer{i}", texts[i]).task))
  expect tasks == [1, 2, 1, 3, 2, 4, 5]
}

test "the first writer's question leaves the representative text when a second copy arrives" {
  var desk = Desk {}
  id = desk.submit("ann", "{ferry} {pension}").task
  expect desk.submit("ann.2", "{ferry} {pension}").task == id
  expect desk.submit("bo", "{ferry} {visa}").task == id
  expect desk.state.representative(id) == ferry
}

test "the representative text is settled by the first 15 writers" {
  var desk = Desk {}
  for i in 0..15 { _ = desk.submit("early{i}", ferry) }
  for i in 0..20 {
    expect desk.submit("late{i}", "{ferry} {visa}").task == TaskId(1)
  }

  expect desk.state.representative(TaskId(1)) == ferry
}

test "a letter that has two campaigns' texts doesn't merge them" {
  var desk = Desk {}
  _ = desk.submit("both", "{ferry} {parks}")
  ferry_bundle = desk.submit("ann", ferry).task
  parks_bundle = desk.submit("bo", parks).task
  expect ferry_bundle != parks_bundle
  expect desk.submit("cy", ferry).task == ferry_bundle
  expect desk.submit("di", parks).task == parks_bundle
}

test "a copy with another kind of apostrophe joins the campaign, and adds nothing" {
  var desk = Desk {}
  text = "Please don't stop the Gull Island ferry. It's our only link, and we can't do without it."
  desk.submit_copies(20, text)
  desk.submit_all(["‘", "´", "`"].map(mark => text.replace("'", mark)))
  handout = desk.collect("dana")
  expect desk.state.task_count == 1 and handout.added_words.values() == List.filled(23, 0)
  expect desk.reply(handout, review_over: 0).closed == 23
}
