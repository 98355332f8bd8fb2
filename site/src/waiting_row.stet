// A waiting visit and its chances, as the queue and a session's line show it.
import locale
import ../../src/summaries { Outlook, Summary }
import ./visit_parts { Deadline }
import ./words

pub view WaitingRow(turn: Int, visit: Summary, children: view()) {
  outlook = visit.outlook else return

  <li>
    <span class="turn">"{turn}"</span>
    <ChanceCount count={outlook.chances.size}/>
    <div class="lines">
      <a class="who" href="/visits/{visit.id}">"{visit.family.name} family"</a>
      <small>
        "{visit.family.prisoner} · "
        <span class="whole">"Canceled {locale.date(visit.original_date)}"</span>
      </small>
    </div>
    <div class="lines outlook">
      <span class="prospect">{prospect(outlook)}</span>
      <small><Deadline visit={visit}/></small>
    </div>
    <div class="act">children()</div>
  </li>
}

view ChanceCount(count: Int) {
  <span class="chances" class.none-left={count == 0} class.one-left={count == 1}>
    <b>"{count}"</b>
    if count == 1 { " chance" } else { " chances" }
  </span>
}

fn prospect(outlook: Outlook) -> Text {
  match outlook.prospect {
    :in_time => "Can come on {words.any_of(outlook.chances)}"
    :only_late => "Can only come after the deadline"
    :no_room => "No room at the sessions they ticked"
    :nothing_ticked => "No upcoming session ticked"
  }
}
