// The order of a campaign's text, when its writers don't agree on one.
import ./representative { consensus }
import ./samples { numbered }
import ./words { Words }

test "the first writer's order doesn't win, even if it makes no new run" {
  usual = "As I said I support the first bill. As I said I oppose the first tax."
  swapped = "As I said I oppose the first bill. As I said I support the first tax."
  expect consensus([Text(swapped)] + List.filled(14, Text(usual)))?.text == usual
}

// Each character stands for a sentence, and "7ab" is seven letters that have a and then b.
fn outline_of(panel: Str) -> Text {
  letters = panel.words().list().flat_map(group => {
    count = group[..1].to_int() else panic("a group begins with a digit")
    List.filled(count, group[1..].char_list().map(name => numbered("{name}", 5)).join(". "))
  })

  text = Words(consensus(letters)?.text else panic("the panel isn't empty")).keys
  names = text.filter_map(key => key.strip_suffix("0").map(name => Text(name)))
  expect text.join(" ") == names.map(name => numbered(name, 5)).join(" ")
  names.join("")
}

test "a passage goes where most of the letters that have it put it" {
  expect outline_of("7abd 7acd 1cb") == "acbd"
  expect outline_of("1adbce 5acde 5abde 4abce") == "abcde"
  expect outline_of("3abrcrd 3arrcrd 3arbcrd 3arbrrd 3arbrcd") == "arbrcrd"
  expect outline_of("7abc 7ac 1ax") == "ac"
}

test "if its place isn't settled, the earliest letter decides, but it doesn't break another" {
  expect outline_of("7ba 7ab 1x") == "ba" and outline_of("7ab 7ba 1x") == "ab"
  expect outline_of("5axb 5xab 5abx") == "abx"
  expect outline_of("4axbc 4abxc 7abc") == "abcx"
}
