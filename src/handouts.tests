import ./desk { Desk }
import ./samples { ferry, numbered, parks, pension }

fn two_bundles() -> Desk {
  var desk = Desk {}
  _ = desk.submit("ann", "{ferry} {pension}", received: 9)
  _ = desk.submit("bo", parks, received: 5)
  _ = desk.submit("cy", ferry, received: 1)
  desk
}

test "each drafter gets the most urgent bundle that nobody holds" {
  var desk = two_bundles()
  first = desk.collect("dana")
  expect first.representative == ferry
  expect first.added_words.keys() == ["cy", "ann"] and first.added_words.values() == [0, 14]
  expect desk.collect("eli").added_words.keys() == ["bo"]
  expect desk.collect("fay") fails Refusal.no_work
}

test "collecting again renews the lease, and adds no letters" {
  var desk = two_bundles()
  first = desk.collect("dana")
  _ = desk.submit("di", ferry)
  desk.now += 59m
  expect desk.collect("dana") == Handout { ..first, expires: desk.now + 1h }
  desk.now += 59m
  expect desk.collect("eli").added_words.keys() == ["bo"]
}

test "a task goes to another drafter once its lease has run out" {
  var desk = two_bundles()
  first = desk.collect("dana")
  desk.now += 1h
  expect desk.collect("eli").added_words == first.added_words
  expect release(edit desk.state, "dana", first.id) fails Refusal.not_held
}

test "only its drafter can release a task, which anyone can then collect" {
  var desk = two_bundles()
  first = desk.collect("dana")
  expect release(edit desk.state, "eli", first.id) fails Refusal.not_held
  release(edit desk.state, "dana", first.id)
  expect desk.collect("eli").added_words == first.added_words
}

test "a bundle that's too large goes out in parts, starting with its most urgent letters" {
  var desk = two_bundles()
  desk.office.handout_letters = 1
  expect desk.collect("dana").added_words.keys() == ["cy"]
}

test "a handout has its most urgent letter even if there's no time to compare more" {
  var desk = two_bundles()
  (_, handout) = collect(edit desk.state, "dana", desk.office, desk.now, "h1", time_limit: 0s)
  expect handout.added_words.keys() == ["cy"]
}

test "however many tasks are held, the next is found, and a tie goes to the lower number" {
  var desk = Desk {}
  for i in 0..20 {
    _ = desk.submit("w{i}", numbered("w{i}x", 5), received: i % 2)
  }

  for i in List.filled_by(20, n => n).sorted_by(n => n % 2) {
    expect desk.collect("drafter{i}").added_words.keys() == ["w{i}"]
  }

  expect desk.collect("dana") fails Refusal.no_work
}
