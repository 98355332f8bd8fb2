import ./fixtures { february, march }

// A visit whose family could come on these days in March. Each session's id is its day.
fn visit(
  family_id: Str,
  days: [Int],
  canceled: Int = 20,
  due: Int = 20,
  free_places: Int = 1,
) -> Waiting {
  Waiting {
    visit_id: "{family_id}{canceled}",
    family_id,
    original_date: february(canceled),
    deadline: march(due),
    openings: days.map(day => Opening { session_id: "{day}", date: march(day), free_places }),
  }
}

fn order(waiting: [Waiting]) -> Text { rank(waiting).map(it => it.family_id).join("") }

test "a session on the deadline is a chance, and one on the next day isn't" {
  expect visit("a", [19, 20, 21], due: 20).chances().map(it => it.session_id) == ["19", "20"]
}

test "fewer chances come before an older cancellation, or a nearer deadline" {
  expect order([visit("a", [2, 3], canceled: 1, due: 3), visit("b", [9, 21, 22])]) == "ba"
}

test "a tie goes to the oldest cancellation, and then to the first recorded" {
  expect order([visit("c", [2], due: 2), visit("a", [3]), visit("b", [4], canceled: 19)]) == "bca"
}

test "a visit with no chances comes first" {
  expect order([visit("a", [2], canceled: 1), visit("b", []), visit("c", [5], due: 1)]) == "bca"
  expect order([]) == ""
}
