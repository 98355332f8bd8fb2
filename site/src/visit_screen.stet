// One visit and its history, for its family and for staff.
import locale
import ../../src/account
import ../../src/history { Entry }
import ../../src/moves { Booking }
import ./layout { Shell }
import ./move_dialog { MoveButton }
import ./parts { FamilyFacts }
import ./visit_actions { ConfirmButtons, GiveBackButton, LiaisonActions }
import ./visit_parts { VisitCard }
import ./words

view VisitScreen(id: Text) at "/visits/{id}" in Shell {
  live me = await Server.account.me()
  live story = await Server.history.of_visit(id)
  live visit = @story.visit

  <title>"A canceled visit"</title>
  <nav>
    if @me.is_staff {
      <a href="/families/{@visit.family_id}">"← {@visit.family.name} family"</a>
    } else {
      <a href="/">"← Your visits"</a>
    }
  </nav>
  <header>
    <hgroup>
      <h1>"The {@visit.family.name} family's canceled visit"</h1>
      <FamilyFacts family={@visit.family}/>
    </hgroup>
    if @me.is_liaison {
      <MoveButton visit={@visit} booking={Booking { visit_id: id, steps: @story.entries.size }}/>
      <LiaisonActions visit={@visit}/>
    }
  </header>
  <ul class="visits">
    <VisitCard visit={@visit}>
      if @visit.stage is :booked {
        <GiveBackButton
          visit={@visit}
          label={if @me.is_staff { "They can't come" } else { "We can't come" }}
        />
      }
      if @visit.stage is :to_confirm and @me.is_staff {
        <div class="row"><ConfirmButtons visit={@visit}/></div>
      }
    </VisitCard>
  </ul>
  <section>
    <h2>"What has happened"</h2>
    <ol class="timeline">
      for index, entry in @story.entries key index { <TimelineEntry entry={entry}/> }
    </ol>
  </section>
}

view TimelineEntry(entry: Entry) {
  <li class="lines">
    <strong>{describe(entry)}</strong>
    if not entry.note.is_empty() { <q>{entry.note}</q> }
    if entry.extra_wait is some(days) {
      <span class="from-plan">"From a plan, with an extra wait of {words.days(days)}"</span>
    }
    <small>
      {locale.date_time(entry.at)}
      if not entry.who.is_empty() { " · {entry.who}" }
    </small>
  </li>
}

fn describe(entry: Entry) -> Text {
  session = entry.slot.map(words.when) else ""
  match entry.step {
    :recorded => "Recorded as owed"
    :place_given => "Given a place on {session}"
    :moved => {
      from = entry.moved_from.map(words.when_and_where) else ""
      "Moved from {from} to {entry.slot.map(words.when_and_where) else ""}"
    }
    :place_taken_back => "The prison took back the place on {session}"
    :place_given_back => "The family gave back the place on {session}"
    :session_canceled => "The prison canceled the replacement on {session}"
    :missed => "The replacement on {session} didn't happen"
    :made_up => "Made up on {session}"
    :withdrawn => "Withdrawn"
    :reopened => "Reopened, and owed again"
  }
}
