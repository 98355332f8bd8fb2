// The staff's first screen: every visit that's still owed, with the most pressing at the top.
import icons { Icon }
import locale
import time { Date }
import widgets/dialog
import ../../src/account
import ../../src/news { Call, Why }
import ../../src/queue { Queue }
import ../../src/summaries { Summary }
import ./closure_sessions { SessionsToCancel }
import ./layout { Shell }
import ./place_dialog { PlaceButton, can_be_placed }
import ./visit_actions { ConfirmOrBadge }
import ./visit_parts { Deadline }
import ./waiting_row { WaitingRow }
import ./words

// `closure` is the day of one that has just been recorded.
view QueueScreen(closure: Date? = none) at "/queue" in Shell {
  live me = await Server.account.me()
  live owed = await Server.queue.get()
  live to_phone = await Server.news.to_phone()
  live next = @owed.waiting.find_where(can_be_placed)

  <title>"Visits still owed"</title>
  <header>
    <hgroup>
      <h1>"Visits still owed"</h1>
      <p>"Families with the fewest chances left come first. Ties go to the oldest cancellation."</p>
    </hgroup>
    <a class="button" href="/queue/plan"><Icon name={icons.list_checks}/>"Plan the whole queue"</a>
    <a class="button primary" href="/record">
      <Icon name={icons.calendar_x}/>"Record canceled visits"
    </a>
  </header>
  if closure is some(day) { <SessionsToCancel day={day}/> }
  if not @to_phone.is_empty() { <PhoneList listed={@to_phone}/> }
  <Totals owed={@owed}/>
  <section>
    <h2>"Waiting for a place"</h2>
    if @owed.waiting.is_empty() { <p class="empty">"Nobody is waiting for a place."</p> }
    <ol class="queue">
      for index, visit in @owed.waiting {
        <WaitingRow turn={index + 1} visit={visit}>
          if @me.is_liaison and can_be_placed(visit) {
            <PlaceButton visit={visit} is_next={@next == index}/>
          } else {
            <a class="button" href="/families/{visit.family_id}">"See their ticks"</a>
          }
        </WaitingRow>
      }
    </ol>
  </section>
  if not @owed.booked.is_empty() {
    <section class="booked">
      <hgroup>
        <h2>"Booked, but not yet made up"</h2>
        <p>"These are owed until someone confirms that they took place."</p>
      </hgroup>
      <ul class="list">
        for visit in @owed.booked { <BookedRow visit={visit}/> }
      </ul>
    </section>
  }
}

view PhoneList(listed: List<Call>) {
  <div class="notice to-phone" role="status">
    <p>"Phone these families. They have news that hasn't been emailed."</p>
    <ul>
      for entry in listed {
        family = entry.family
        <li>
          <span>
            <a href="/families/{entry.id}">"{family.name} family"</a>
            " ({family.prison_number}) · "
            if family.phone.is_blank() {
              "No phone number is listed"
            } else {
              <b>{family.phone}</b>
            }
          </span>
          <small>{explain(entry.why)}</small>
          <button
            class="small"
            aria-label="Mark {family.name} as phoned"
            on.click={await ask_if_phoned(entry)}
          >
            "Mark as phoned"
          </button>
        </li>
      }
    </ul>
  </div>
}

// The list may be out of date, so this asks for the family's news as it is now.
fn ask_if_phoned(call: Call) {
  latest = await Server.news.latest(call.id) else return
  question = "Has the {call.family.name} family been phoned?"
  from = latest.at.map(at => ", from {locale.date_time(at)}") else ""
  detail = "Their latest news is “{latest.subject}”{from}. The mark covers that and anything earlier, but nothing newer."
  if await dialog.confirm(question, detail, accept: "They have", decline: "Go back") {
    await Server.news.mark_phoned(call.id, latest.id)
  }
}

table explain(why: Why) -> Str {
  :nobody_to_email => "They had no relative who could be emailed about a visit."
  :mail_is_late    => "An email about a visit is still unsent after an hour."
}

view Totals(owed: Queue) {
  live overdue = (owed.waiting + owed.booked).count(visit => visit.is_overdue)

  <dl class="stats">
    <div><dt>"Still owed"</dt><dd>"{owed.waiting.size + owed.booked.size}"</dd></div>
    <div><dt>"Without a place"</dt><dd>"{owed.waiting.size}"</dd></div>
    <div><dt>"Past their deadline"</dt><dd class.danger={@overdue > 0}>"{@overdue}"</dd></div>
    <div><dt>"Free places"</dt><dd>"{owed.free_places}"</dd></div>
  </dl>
}

view BookedRow(visit: Summary) {
  slot = visit.replacement else return

  <li>
    <div>
      <a class="who" href="/visits/{visit.id}">"{visit.family.name} family"</a>
      <small><Deadline visit={visit}/></small>
    </div>
    <a href="/sessions/{slot.id}">{words.when(slot)}</a>
    <ConfirmOrBadge visit={visit}/>
  </li>
}
