// How a visit is shown in lists.
import locale
import ../../src/summaries { Stage, Summary }
import ./words

pub table stage_name(stage: Stage) -> Str {
  :waiting    => "Waiting"
  :booked     => "Booked"
  :to_confirm => "To confirm"
  :made_up    => "Made up"
  :withdrawn  => "Withdrawn"
}

table stage_tone(stage: Stage) -> Literal {
  :waiting               => "warning"
  :booked or :to_confirm => "primary"
  :made_up               => "success"
  :withdrawn             => "muted"
}

pub view StageBadge(stage: Stage) {
  <span class="badge {stage_tone(stage)}">{stage_name(stage)}</span>
}

pub view Deadline(visit: Summary) {
  <span class="deadline">
    "Due by {locale.date(visit.deadline)}"
    if visit.is_owed {
      " · " <span class.danger={visit.is_overdue}>{words.time_left(visit)}</span>
    }
  </span>
}

// One of a family's visits, as they or staff see it. Give it a `prisoner` if it's shown among
// another family's.
pub view VisitCard(visit: Summary, prisoner: Text? = none, children: view()) {
  <li class="visit" data-stage={visit.stage.name}>
    if prisoner is some(name) { <p class="whose">"Visiting {name}"</p> }
    <header>
      <h3>
        <a href="/visits/{visit.id}">"For the visit of {locale.date(visit.original_date)}"</a>
      </h3>
      <StageBadge stage={visit.stage}/>
    </header>
    if visit.called_off is some(off) {
      <p class="alert warning">"The replacement on {words.when(off.slot)} is off: {off.reason}"</p>
    }
    if visit.replacement is some(slot) {
      <p class="headline">{words.when_and_where(slot)}</p>
      if slot.date > visit.deadline { <p class="caution">"This is after the deadline."</p> }
    }
    if visit.outlook is some(outlook) {
      <p class="headline">
        if visit.is_overdue {
          "Overdue, and still owed"
        } else if outlook.chances.is_empty() {
          "Needs a session before the deadline"
        } else {
          "{words.chances(outlook.chances.size)} before the deadline"
        }
      </p>
    }
    children()
    <footer>
      <span>"The prison's reason: {visit.reason}"</span>
      <Deadline visit={visit}/>
    </footer>
  </li>
}
