// Made-up letters that the tests share.

pub const ferry = """
  Dear Minister, the ferry to Gull Island is our only link to the mainland. Cutting the winter
  sailings would strand our students, our nurses and our elders. Please keep the ferry running all
  year, and meet with our council before the spring budget.
  """

pub const parks = """
  Dear Minister, the old forest at Cedar Lake shelters birds that nest nowhere else. Logging would
  end that within a decade. Please make it a national park, so that our children can walk among
  those trees as we did.
  """

// Each of these has 14 words.
pub const pension = "Also, my late husband's pension stopped in May and nobody will tell me why."
pub const visa = "Could your office find out what happened to the visa application of my daughter?"

// This has 7, which is under the usual threshold.
pub const short_question = "Why did my pension stop in May?"

// A short campaign, its opposite, and a copy whose question is above the usual threshold.
pub const keep: Text =
  "Please keep the Gull Island ferry running all winter. It is our only link to the mainland."

pub const stop: Text = keep.replace("keep", "stop")
pub const asking: Text = "{keep} {pension}"

// This has 12 words, and borrows some of them from `keep`.
pub const clinic = "Can you please tell me who will keep the Gull Island clinic?"

// A text of `count` words, none of which is in a text with another prefix.
pub fn numbered(prefix: Str, count: Size) -> Text {
  List.filled_by(count, i => "{prefix}{i}").join(" ")
}

pub fn has_in_order(letter: [Text], wanted: [Text]) -> Bool {
  var found: Size = 0
  for word in letter {
    if wanted.get(found) == word { found += 1 }
  }

  found == wanted.size
}
