test "news that an older release left unsent is named by its newest letter" {
  var db = State {}
  (booked, moved) =
    (News { family_id: "reyes", topic: :booked }, News { family_id: "reyes", topic: :moved })
  expect newest_untold(db, "reyes") is none
  db.outbox.insert(("rosa", "1"), booked)
  db.outbox.insert(("nia", "3"), News { family_id: "novak", topic: :owed })
  if each(true, false) {
    db.outbox.insert(("ana", "2"), moved)
  } else {
    db.calls_due.insert(("reyes", "2"), moved)
  }

  expect newest_untold(db, "reyes") == some(("2", moved))
}
