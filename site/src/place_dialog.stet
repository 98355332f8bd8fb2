// Where a liaison chooses a visit's place, and sees what each choice would cost other families.
import widgets/toasts
import ../../src/places { Offer }
import ../../src/summaries { Summary }
import ./offer_parts { OfferList, TurnReason }
import ./parts { FormButtons, FormDialog }
import ./visit_parts { Deadline }

// `preferred` is the session to start with, in place of the suggested one.
pub view PlaceButton(visit: Summary, preferred: Text? = none, is_next: Bool = false) {
  var is_open = false

  <button
    class.primary={is_next}
    aria-label="Give {visit.family.name} a place"
    on.click={@is_open = true}
  >
    "Give a place"
  </button>
  if @is_open {
    <PlaceDialog visit={visit} preferred={preferred} on.close={@is_open = false}/>
  }
}

pub fn can_be_placed(visit: Summary) -> Bool {
  visit.outlook?.prospect is some(:in_time | :only_late)
}

view PlaceDialog(visit: Summary, preferred: Text?, on.close) {
  live loaded = Server.places.offers(visit.id)

  <FormDialog title="A place for the {visit.family.name} family" on.close={on.close()}>
    <p class="muted"><Deadline visit={visit}/></p>
    if not visit.family.travel_note.is_blank() { <p class="muted">{visit.family.travel_note}</p> }
    if @loaded is some(offers) {
      <PlaceForm visit={visit} offers={offers} preferred={preferred} on.close={on.close()}/>
    } else {
      <p class="empty">"Looking for places…"</p>
    }
  </FormDialog>
}

// The soonest session that's in time and costs nobody else, or else the nearest thing to that.
fn suggested(offers: [Offer]) -> Text {
  best_first = offers.sorted_by(it => (it.is_late, not it.passes_over.is_empty(), it.strands.size))
  best_first.first()?.slot.id else ""
}

view PlaceForm(visit: Summary, offers: List<Offer>, preferred: Text?, on.close) {
  // This doesn't follow the suggestion, so that nobody gives a place that they haven't looked at.
  var chosen = preferred else suggested(offers)
  live offer = offers.first_where(it => it.slot.id == @chosen)

  <form
    class="offers"
    on.submit={
      done = "The {visit.family.name} family has a place."
      // allow(unchecked-edit): its only named field is the reason, which starts empty.
      await Server.places.give(visit.id, @chosen, form)
      toasts.show(done, kind: :success)
      on.close()
    }
  >
    <OfferList
      offers={offers}
      chosen={@chosen}
      suggested={if offers.size > 1 { suggested(offers) } else { none }}
      on.choose={@chosen = value}
    />
    if @offer is some(offer) {
      if not offer.passes_over.is_empty() { <TurnReason/> }
      <FormButtons accept="Give this place" on.close={on.close()}/>
    } else {
      <p class="alert warning" role="alert">
        "The session that you chose is no longer open to them."
      </p>
      <footer><button type="button" on.click={on.close()}>"Go back"</button></footer>
    }
  </form>
}
