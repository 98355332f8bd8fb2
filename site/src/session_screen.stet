// One session, as staff see it. Printed, it's the list for the gate.
import calls
import ../../src/account
import ../../src/session_sheet { Sheet }
import ../../src/summaries { Summary }
import ./layout { Shell }
import ./parts { Change, ReasonButton }
import ./place_dialog { PlaceButton }
import ./session_forms { EditSessionDialog }
import ./visit_actions { ConfirmOrBadge }
import ./waiting_row { WaitingRow }
import ./words

view SessionScreen(id: Text) at "/sessions/{id}" in Shell {
  live me = await Server.account.me()
  live sheet = await Server.session_sheet.get(id)
  live slot = @sheet.listing.slot

  <title>{words.when(@slot)}</title>
  <header>
    <hgroup>
      <h1>{words.when(@slot)}</h1>
      <p>"{@slot.room} · {words.occupancy(@sheet.listing)}"</p>
    </hgroup>
    if @slot.phase is not :canceled { <SessionActions sheet={@sheet}/> }
  </header>
  if @sheet.why_canceled is some(reason) {
    <p class="alert danger">"This session was canceled: {reason}"</p>
    <FamilyList
      heading="Make sure that these families know"
      visits={@sheet.turned_away}
      empty="Nobody had a place."
    />
  } else {
    <FamilyList heading="Families with a place" visits={@sheet.placed} empty="Nobody has a place."/>
  }
  if @slot.phase is :upcoming {
    <section class="screen-only">
      <h2>"Next in turn"</h2>
      if @sheet.line.is_empty() {
        is_full = @sheet.listing.taken == @sheet.listing.places
        <p class="empty">
          if is_full { "This session is full." } else { "No waiting family needs this session." }
        </p>
      }
      <ol class="queue">
        for index, visit in @sheet.line {
          <WaitingRow turn={index + 1} visit={visit}>
            if @me.is_liaison {
              <PlaceButton visit={visit} preferred={id} is_next={index == 0}/>
            }
          </WaitingRow>
        }
      </ol>
    </section>
  }
  if not @sheet.changes.is_empty() {
    <section class="screen-only">
      <h2>"Changes to its places"</h2>
      <ol class="timeline">
        for entry in @sheet.changes {
          verb = if entry.to > entry.from { "Raised" } else { "Lowered" }
          <Change
            what="{verb} from {entry.from} to {words.places(entry.to)}"
            at={entry.at}
            who={entry.who}
          />
        }
      </ol>
    </section>
  }
}

view SessionActions(sheet: Sheet) {
  live decision = calls.deciding_on(sheet.roll)
  var is_editing = false

  <button on.click={@is_editing = true}>"Edit"</button>
  if sheet.placed.all(visit => visit.is_owed) {
    <ReasonButton
      label="Cancel this session"
      detail="{words.visits(sheet.placed.size)} will go back into the queue, keeping the original dates."
      accept="Cancel it"
      is_destructive={true}
      on.reason={await Server.session_sheet.cancel(@decision.seen, value)}
    />
  }
  if @is_editing {
    <EditSessionDialog listing={sheet.listing} on.close={@is_editing = false}/>
  }
}

view FamilyList(heading: Str, visits: List<Summary>, empty: Str) {
  <section class="roll">
    <h2>{heading}</h2>
    if visits.is_empty() { <p class="empty">{empty}</p> }
    <ul class="list">
      for visit in visits {
        <li>
          <div>
            <a class="who" href="/visits/{visit.id}">"{visit.family.name} family"</a>
            <small>"Visiting {visit.family.prisoner} ({visit.family.prison_number})"</small>
          </div>
          <span class="phone">{visit.family.phone}</span>
          <ConfirmOrBadge visit={visit}/>
        </li>
      }
    </ul>
  </section>
}
