// The upcoming sessions, each with a box to tick. A tick is saved at once.
import ../../src/overview { Overview }
import ../../src/ticks { Choice }
import ./parts { DateTile }
import ./words

pub view TickList(family: Overview) {
  live last_deadline = family.visits.filter(it => it.stage is :waiting).map(it => it.deadline).max()

  if family.choices.is_empty() {
    <p class="empty">"No spare sessions are listed at the moment."</p>
  }
  <ul class="tiles ticks">
    for choice in family.choices key choice.slot.id {
      is_late = @last_deadline is some(deadline) and choice.slot.date > deadline
      <TickTile family_id={family.id} choice={choice} is_late={is_late}/>
    }
  </ul>
}

view TickTile(family_id: Text, choice: Choice, is_late: Bool) {
  live slot = choice.slot
  live is_ticked = match Server.ticks.set.pending_for(@slot.id) {
    some(saving) if saving.family_id == family_id => saving.is_ticked
    else => choice.is_ticked
  }

  <li>
    <label class="tile">
      <DateTile date={@slot.date}/>
      <span class="lines">
        <strong>{words.when(@slot)}</strong>
        <small>{@slot.room}</small>
        if choice.has_place {
          <span class="status primary">"Booked"</span>
        } else if choice.has_other_visit {
          <span class="status">"Prisoner has another visit"</span>
        } else if choice.is_full {
          <span class="status">"Full for now"</span>
        } else if is_late {
          <span class="status warning">"After the deadline"</span>
        }
      </span>
      <input
        type="checkbox"
        aria-label="Can travel on {words.when(@slot)}"
        disabled={choice.has_place}
        checked={@is_ticked}
        on.change={Server.ticks.set(@slot.id, family_id, checked)}
      />
    </label>
  </li>
}
