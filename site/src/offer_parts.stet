// What the dialogs that give a place and move a visit share.
import ../../src/places { Offer }
import ./parts { Field }
import ./words

// With `names_rooms`, a screen reader says each one's room as well as its time.
pub view OfferList(
  offers: List<Offer>,
  chosen: Text?,
  suggested: Text? = none,
  names_rooms: Bool = false,
  on.choose: Text,
) {
  <div class="stack" role="radiogroup" aria-label="Session">
    for offer in offers key offer.slot.id {
      <label class="tile">
        <input
          type="radio"
          checked={chosen == offer.slot.id}
          on.change={on.choose(offer.slot.id)}
          aria-label={
            if names_rooms { words.when_and_where(offer.slot) } else { words.when(offer.slot) }
          }
        />
        <OfferText offer={offer} is_suggested={suggested == offer.slot.id}/>
      </label>
    }
  </div>
}

view OfferText(offer: Offer, is_suggested: Bool) {
  <span class="lines">
    <strong>{words.when(offer.slot)}</strong>
    <small>"{offer.slot.room} · {words.places(offer.free_places)} free"</small>
    if is_suggested { <span class="status success">"Suggested"</span> }
    if offer.is_late { <span class="caution">"After their deadline"</span> }
    if not offer.passes_over.is_empty() {
      <span class="caution">"Goes ahead of {words.some_of(offer.passes_over)}"</span>
    }
    if not offer.strands.is_empty() {
      <span class="caution">"Takes the last chance from {words.some_of(offer.strands)}"</span>
    }
  </span>
}

pub view TurnReason() {
  <Field
    label="Why go out of turn?"
    hint="This stays on the record. Only staff can read it."
    name="reason"
    required
  />
}
