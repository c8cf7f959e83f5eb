import random
import ./desk { Desk }
import ./samples { ferry, numbered, pension }
import ./words { Words }

test "a letter joins the closest of the campaigns that it matches" {
  var desk = Desk {}
  (first, second) = (numbered("a", 40), numbered("b", 60))
  _ = desk.submit("ann", first)
  closer = desk.submit("bo", second).task
  expect desk.submit("cy", "{first} {second}").task == closer
}

test "a campaign is found among many letters that open in the same way" {
  var desk = Desk {}
  opening = "Dear Minister, the ferry to Gull Island is"
  id = desk.submit("ann", ferry).task
  for i in 0..100 {
    expect desk.submit("w{i}", "{opening} {numbered("w{i}x", 20)}").task != id
  }

  expect desk.submit("bo", "{ferry} {pension}").task == id
}

test "a short campaign stays one bundle while longer letters quote it" {
  var desk = Desk {}
  slogan = "Please keep the Gull Island ferry running all winter."
  id = desk.submit("ann", "{slogan} Ann Lee").task
  for i in 0..100 {
    expect desk.submit("copy{i}", "{slogan} {numbered("name{i}x", 2)}").task == id
    expect desk.submit("own{i}", "Hello{i}. {slogan} {numbered("w{i}x", 23)}").task != id
  }
}

type Place = first | middle | last

// Each of these letters has the whole campaign, and too much else to match it or each other.
fn submit_quotations(edit desk: Desk, name: Str, count: Size, size: Size, place: Place) {
  for i in 0..count {
    var parts: List<Text> = [numbered("{name}{i}a", 2 * size), numbered("{name}{i}z", size)]
    parts.insert(Int(place), numbered("c", size))
    _ = desk.submit("{name}{i}", parts.join(" "))
  }
}

test "a copy finds a campaign that has two writers, whatever came before them or since" {
  var desk = Desk {}
  (size, place) = (each(6, 9, 14), each(Place.all))
  campaign = numbered("c", size)
  submit_quotations(edit desk, "before", each(0, 20, 60), size, place)
  id = desk.submit("ann", "{campaign} Ann Lee").task
  expect desk.submit("bo", "{campaign} Bo Roy").task == id
  submit_quotations(edit desk, "since", each(0, 20, 60), size, place)
  expect desk.submit("cy", "{campaign} Cy Fox").task == id
  expect desk.submit("di", campaign).task == id
}

test "unrelated letters with the same sign-off don't keep a copy out" {
  var desk = Desk {}
  slogan = "Please keep the Gull Island ferry running all winter."
  sign_off = "Thank you for your time, and I look forward to your reply."
  unrelated = each(8, 200)
  desk.submit_copies(20, slogan)
  desk.submit_all(List.filled_by(unrelated, i => "{numbered("a{i}b", 10)}. {sign_off}"))
  expect desk.state.task_count == 1 + unrelated

  expect desk.submit("zoe", "{slogan} {sign_off}").task == TaskId(1)
  expect desk.collect("dana").added_words["zoe"] == 12
}

// The campaign that comparing a letter with every one of them would choose.
fn closest_of_all(state: State, letter: Str) -> TaskId? {
  own = runs.of(Words(letter).keys)
  matches = state.campaigns.all().keys().filter_map(id => {
    runs.closeness(own, runs.of(Words(state.representative(id)).keys)).map(share => (share, id))
  })

  matches.min_by(((share, id)) => (-share, id)).map(((_, id)) => id)
}

test "the search finds a copy's campaign, whatever crowds share the rest of its words" {
  var rng = random.new(each(0..100)), desk = Desk {}
  size = 5 + rng.below(40)
  desk.submit_copies([1, 2, 15][rng.below(3)], numbered("c", size))

  // The copy may be cut short, and ends with the sign-offs of one or two crowds.
  var letter = numbered("c", size - rng.below(size / 3))
  for crowd in 0..=rng.below(2) {
    length = 3 + rng.below(size)
    sign_off = numbered("thanks{crowd}x", length)
    letter.add(" {sign_off}")
    desk.submit_all(List.filled_by(rng.below(50), i => {
      "{numbered("w{crowd}x{i}x", length - rng.below(length / 3))} {sign_off}"
    }))
  }

  if closest_of_all(desk.state, letter) == TaskId(1) {
    expect close_matches(desk.state, letter).first() == TaskId(1)
  }
}
