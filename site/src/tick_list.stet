// The upcoming sessions, each with a box to tick. A tick is saved at once.
import ../../src/ticks { Choice }
import ./parts { DateTile }
import ./words

pub view TickList(family_id: Text, choices: List<Choice>) {
  if choices.is_empty() {
    <p class="empty">"No spare sessions are listed at the moment."</p>
  }
  <ul class="tiles ticks">
    for choice in choices key choice.slot.id { <TickTile family_id={family_id} choice={choice}/> }
  </ul>
}

view TickTile(family_id: Text, choice: Choice) {
  live slot = choice.slot
  live is_ticked = match Server.ticks.set.pending_for(@slot.id) {
    some(saving) if saving.family_id == family_id => saving.is_ticked
    else => choice.is_ticked
  }

  <li>
    <label class="tile">
      <DateTile date={@slot.date}/>
      <span class="lines">
        <strong>{words.when(@slot)}</strong>
        <small>{@slot.room}</small>
      </span>
      <input
        type="checkbox"
        aria-label="Can travel on {words.when(@slot)}"
        checked={@is_ticked}
        on.change={Server.ticks.set(@slot.id, family_id, checked)}
      />
    </label>
  </li>
}
