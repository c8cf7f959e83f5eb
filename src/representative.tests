import ./samples { ferry, numbered, parks, pension, visa }

test "a personal addition is left out, even if it came first" {
  expect common_text(["{ferry} {pension}", ferry]) == ferry
  expect common_text(["{pension} {ferry}", "{ferry} {visa}"]) == ferry
}

test "it's left out of the middle too, when every letter has one there" {
  letters = [pension, visa].map(addition => ferry.replace("Please", "{addition} Please"))
  expect common_text(letters) == ferry
}

test "most of the letters decide, and a tie leaves a passage out" {
  edited = ferry.replace("winter", "January")
  expect common_text([edited, ferry, ferry]) == ferry
  expect common_text([edited, ferry]) == ferry.replace("winter\n", "")
}

test "signatures are left out" {
  letters = ["Ann Lee", "Bo Roy", "Cy Fox"].map(name => "{ferry}\nSincerely, {name}")
  expect common_text(letters) == "{ferry}\nSincerely,"
}

test "there's none if it wouldn't be a close match for every letter" {
  expect common_text([ferry, ferry, parks]) is none
  expect common_text([ferry, "{ferry} {numbered("a", 200)}"]) is none
  expect common_text([]) is none
}
