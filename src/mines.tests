// Surveys for the tests to share.

// A straight tunnel, in which radio 1 is next to the portal and each hears only its neighbors.
pub fn tunnel(sends: [Int], settings: Str) -> Text {
  var survey = "portal r0\n{settings}\n"
  for i, count in sends {
    survey.add("radio r{i + 1} sends {count}\nlink r{i} r{i + 1}\n")
  }

  survey
}
