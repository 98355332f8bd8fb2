import ./fixtures { february, march, two_pm }

// A visit whose family could come on these days in March. Each session's id is its day.
fn visit(
  family_id: Str,
  days: [Int],
  canceled: Int = 20,
  due: Int = 20,
  free_places: Int = 1,
) -> Waiting {
  Waiting {
    visit_id: "{family_id}{canceled}",
    family_id,
    prisoner: family_id,
    original_date: february(canceled),
    deadline: march(due),
    openings: days.map(day => Opening {
      session_id: "{day}",
      date: march(day),
      starts_at: march(day).at(two_pm),
      free_places,
    }),
  }
}

fn order(waiting: [Waiting]) -> Text { rank(waiting).map(it => it.family_id).join("") }

test "a session on the deadline is a chance, and one on the next day isn't" {
  expect visit("a", [19, 20, 21], due: 20).chances().map(it => it.session_id) == ["19", "20"]
}

test "fewer chances come before an older cancellation, or a nearer deadline" {
  expect order([visit("a", [2, 3], canceled: 1, due: 3), visit("b", [9, 21, 22])]) == "ba"
}

test "a tie goes to the oldest cancellation, and then to the first recorded" {
  expect order([visit("c", [2], due: 2), visit("a", [3]), visit("b", [4], canceled: 19)]) == "bca"
}

test "a visit with no chances comes first" {
  expect order([visit("a", [2], canceled: 1), visit("b", []), visit("c", [5], due: 1)]) == "bca"
  expect order([]) == ""
}

fn passed_by(ahead: [Waiting], chosen: Waiting) -> List<Text> {
  passed_over(ahead, chosen, chosen.openings[0])
}

test "nobody is passed over while there's still a place for each family ahead" {
  ahead = [visit("a", [6]), visit("a", [6], canceled: 21), visit("b", [6, 7]), visit("c", [7])]
  expect passed_by(ahead, visit("z", [6], free_places: 3)).is_empty()
  expect passed_by(ahead, visit("z", [6], free_places: 2)) == ["a", "b"]
  expect passed_by(ahead, visit("a", [6], free_places: 2)).is_empty()
}

// Another household that visits the prisoner of the family "a", and can only come to the chapel.
fn household(days: [Int], due: Int = 20) -> Waiting {
  other = visit("b", days, due: due)
  openings = other.openings.map(it => Opening { ..it, session_id: "chapel {it.session_id}" })
  Waiting { ..other, prisoner: "a", openings }
}

test "a household that's ahead is passed over if it needs any room at that time" {
  chosen = visit("a", [6], free_places: 5)
  expect passed_by([household([6, 9]), household([6])], chosen) == ["b"]
  expect passed_by([household([6], due: 1)], chosen) == ["b"]
  expect passed_by([household([5, 6], due: 5), household([9]), household([])], chosen).is_empty()
}

test "any place strands a household whose chances are all at that time" {
  chosen = visit("a", [6], free_places: 5)
  expect stranded([household([6, 21])], chosen, chosen.openings[0]) == ["b"]
  spared = [household([6, 9]), household([9]), household([6], due: 1)]
  expect stranded(spared, chosen, chosen.openings[0]).is_empty()
}

test "a family only competes for a late session if it has no chance in time" {
  queue = [visit("overdue", [9], due: 1), visit("in time", [6, 9], due: 6)]
  expect line_for(queue, "9").map(it => it.family_id) == ["overdue"]
}

test "the last place strands those who have no other chance" {
  queue = [visit("a", [6], due: 1), visit("b", [6, 21]), visit("c", [7]), visit("d", [6, 7])]
  expect stranded(queue, queue[0], queue[0].openings[0]) == ["b"]
  expect stranded(queue, queue[1], queue[1].openings[0]).is_empty()
}

test "any place can strand the same family's other visit" {
  roomy = visit("a", [6, 9], canceled: 21, free_places: 5)
  expect stranded(
    [visit("a", [6, 9], due: 6), visit("b", [6]), copy roomy],
    roomy,
    roomy.openings[0],
  ) == ["a"]
}
