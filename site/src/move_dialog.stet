// Where a liaison moves a booked visit to another session.
import calls { Seen }
import widgets/toasts
import ../../src/moves { Booking }
import ../../src/places { Offer }
import ../../src/summaries { Summary }
import ./offer_parts { OfferList, TurnReason }
import ./parts { FormButtons, FormDialog }
import ./visit_parts { Deadline }
import ./words

// The dialog outlasts the button, so that it can say why if the visit stops being booked.
pub view MoveButton(visit: Summary, booking: Booking) {
  // This doesn't follow the booking, so that nobody moves one that they haven't looked at.
  var opened_on: Booking? = none

  if visit.stage is :booked {
    <button on.click={@opened_on = booking}>"Move to another session"</button>
  }
  if @opened_on is some(seen) {
    <MoveDialog
      visit={visit}
      seen={seen}
      has_changed={seen != booking}
      on.close={@opened_on = none}
    />
  }
}

view MoveDialog(visit: Summary, seen: Booking, has_changed: Bool, on.close) {
  live loaded = Server.moves.offers(visit.id)
  var chosen: Text? = none
  live offer = @loaded?.first_where(it => it.slot.id == @chosen)

  <FormDialog title="Move the {visit.family.name} family's visit" on.close={on.close()}>
    if visit.replacement is some(slot) { <p>"Booked for {words.when_and_where(slot)}"</p> }
    <p class="muted"><Deadline visit={visit}/></p>
    if not visit.family.travel_note.is_blank() { <p class="muted">{visit.family.travel_note}</p> }
    <form
      class="offers"
      on.submit={
        session_id = @chosen else return
        // allow(unchecked-edit): this is the booking as it was when they opened the list.
        await Server.moves.move(Seen.of(seen), session_id, form)
        toasts.show("The {visit.family.name} family's visit has been moved.", kind: :success)
        on.close()
      }
    >
      if @loaded is some(offers) {
        if not offers.is_empty() {
          <OfferList
            offers={offers}
            chosen={@chosen}
            names_rooms={true}
            on.choose={@chosen = value}
          />
        }
        if @offer is some(offer) {
          if not offer.passes_over.is_empty() { <TurnReason/> }
        } else if hindrance(visit, has_changed, @chosen, offers) is some(why) {
          <p class="alert warning" role="alert">{why}</p>
        }
      } else {
        <p class="empty">"Looking for places…"</p>
      }
      <FormButtons accept="Move the visit" is_disabled={@offer is none} on.close={on.close()}/>
    </form>
  </FormDialog>
}

// Why there's no move to confirm, unless it's just that they haven't chosen yet.
fn hindrance(visit: Summary, has_changed: Bool, chosen: Text?, offers: [Offer]) -> Text? {
  if has_changed {
    "This visit's booking has changed. Go back to see it as it is now."
  } else if visit.stage is not :booked {
    "This visit's own session has already started."
  } else if chosen is not none {
    "The session that you chose is no longer open to them."
  } else if offers.is_empty() {
    "There's no session to move to. No other that the family has ticked is open to them."
  } else {
    none
  }
}
