table Mark | lower: Str | upper: Str {
  a        | "a"        | "A"
  b        | "b"        | "B"
  one      | "1"        | "1"
  hyphen   | "-"        | "-"
  slash    | "/"        | "/"
}

table Gap  | text: Str {
  closed   | ""
  space    | " "
  spaces   | "  "
  tab      | "\t"
  no_break | "\u{a0}"
  wide     | "\u{3000}"
}

// How someone types a number of three marks.
data Typing { is_upper: [Bool; 3], gaps: [Gap; 4] }

fn key_of(marks: [Mark; 3], typing: Typing) -> Text {
  var prison_number = Text(typing.gaps[3].text)
  for i, mark in marks {
    prison_number.add(if typing.is_upper[i] { mark.upper } else { mark.lower })
    prison_number.add(typing.gaps[i].text)
  }

  Family { name: "Adams", prisoner: "Sam Adams", prison_number }.prisoner_key()
}

test "prison numbers match just when they differ in nothing but case and spaces" (
  marks: [Mark; 3],
  others: [Mark; 3],
  first: Typing,
  second: Typing,
) {
  expect key_of(marks, first) == key_of(marks, second)
  expect (key_of(marks, first) == key_of(others, second)) == (marks == others)
}
