// Data that was saved with an earlier version of the words still works.
import codec
import sha256
import server/saved_state
import server/saved_state_disk
import server/scenarios
import ./clients { member, queued, settings_with, sign_in_all, submit }
import ./desk { day, Desk }
import ./intake { Submission }
import ./main
import ./splits { SplitRequest }
import ./state { Split, SplitReceipt }

with scenarios

// Saves a campaign as a release did in which ‘ divided words.
fn save_earlier_campaign(text: Str) {
  with saved_state.Store = saved_state_disk.open_in(database, "data") {
    database.change(rules.no_caller(), (state, _) => {
      letter = Submission { reference: "L1", writer: "ann", text, received: none }
      id = intake.submit(edit state, letter, Desk {}.office, day(0)).task
      sketch = search.sketch_of(text.replace("‘", " "))
      _ = state.campaigns.update(id, campaign => { campaign.sketch = sketch })
    })

    database.close()
  }
}

fn main_on_earlier_data() -> u8 {
  save_earlier_campaign("Don‘t! It‘s ours, isn‘t it? Don‘t!") catch _ { panic("the disk works") }
  main.main()
}

test "a campaign that was saved when its apostrophes divided words still gets its copies" {
  scenarios.run(main_on_earlier_data, settings: settings_with([]), () => {
    sign_in_all()
    expect member(submit("L2", "Don't! It's ours, isn't it? Don't!"), "task") == "1"
    expect queued() == [(1, 2)]
  })
}

// Whether a split by the phrase repeats one whose saved key is the digest of `saved`.
fn is_repeat_of(saved: Str, phrase: Str) -> Bool {
  var desk = Desk {}
  receipt = SplitReceipt { task: TaskId(2), due: day(30), letters: 1 }
  digest = codec.hex(sha256.sha256(saved))
  desk.state.splits.insert(("h1", digest), Split { drafter: "dana", receipt })
  request = SplitRequest { handout: "h1", phrase }
  found = splits.split(edit desk.state, "dana", request) catch _ { return false }
  found == receipt
}

test "a split that was saved when its apostrophe divided a word can still be repeated" {
  mark = each("‘", "‛", "´", "`", "′", "＇")
  expect is_repeat_of(`[null,"\ndon\nt\nstop\n"]`, "Don{mark}t stop")
}

test "so can one from then whose apostrophe didn't divide it" {
  mark = each("'", "’", "ʼ")
  expect is_repeat_of(`[null,"\ndont\nstop\n"]`, "Don{mark}t stop")
  expect not is_repeat_of(`[null,"\ndon\nt\nstop\n"]`, "Don{mark}t stop")
}

test "so can one that was saved with version 2 of the words" {
  expect is_repeat_of(`[null,"2\ndont\nstop\n"]`, "Don‘t stop")
}
