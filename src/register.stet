// The whole record, for staff: every visit that was ever canceled, whether or not it's still owed.
import fields
import text_search
import time { Date }
import extra/data_table { Query, ServerPage }
import server/backend { Now, ServerZone, User }
import ./access
import ./prison_time { PrisonTime }
import ./state { State }
import ./summaries { Stage, Summary }

pub data Line {
  id: Text,
  family: Text,
  prisoner: Text,
  original_date: Date,
  deadline: Date,
  reason: Text,
  stage: Stage,
  replacement: Date?,
  is_late: Bool,
}

pub Line is fields.Fields

// The record only grows, so the page gets it a part at a time.
export query search(
  user: User,
  db: State,
  now: Now,
  here: ServerZone,
  query: Query,
) -> ServerPage<Line> {
  access.check_staff(user)
  (words, stages) = (query.search_words(), query.filter_values("stage"))
  var found = summaries.all_of(db, user, db.visits.all().keys(), PrisonTime(now, here)).map(line)
  found.retain(it => stages.is_empty() or stages.has(it.stage.name))
  found.retain(
    it => words.all(word => text_search.contains("{it.family} {it.prisoner} {it.reason}", word))
  )

  order = query.order("-original_date")
  match order.field {
    "family" => found.sort_by(it => text_search.fold(it.family))
    "deadline" => found.sort_by(it => it.deadline)
    "stage" => found.sort_by(it => Int(it.stage))
    else => found.sort_by(it => it.original_date)
  }

  if order.is_descending { found.reverse() }
  query.page_of(found)
}

fn line(visit: Summary) -> Line {
  replacement = visit.replacement?.date
  Line {
    id: visit.id,
    family: visit.family.name,
    prisoner: "{visit.family.prisoner} ({visit.family.prison_number})",
    original_date: visit.original_date,
    deadline: visit.deadline,
    reason: visit.reason,
    stage: visit.stage,
    replacement,
    is_late: if replacement is some(date) { date > visit.deadline } else { visit.is_overdue },
  }
}
