// Small views that several screens use.
import icons { Icon }
import locale
import time { Date }
import widgets/dialog
import ../../src/families { Details }
import ../../src/records { Reason }

// An input and its label. If what's typed is refused, Stet puts the reason after the label, inside
// the div.
pub view Field(label: Str, hint: Str = "", ...input) {
  <div>
    <label>{label} <input .../></label>
    if not hint.is_empty() { <small class="muted hint">{hint}</small> }
  </div>
}

pub view FormDialog(title: Str, on.close, children: view()) {
  <dialog.Dialog class="form-dialog" aria-label={title} on.close={on.close()}>
    <h2>{title}</h2>
    children()
  </dialog.Dialog>
}

// In this app "Cancel" means calling off a visit, so the way out of a form is "Go back".
pub view FormButtons(
  accept: Str,
  is_destructive: Bool = false,
  is_disabled: Bool = false,
  on.close,
) {
  <footer>
    <button type="button" on.click={on.close()}>"Go back"</button>
    <button class={if is_destructive { "danger" } else { "primary" }} disabled={is_disabled}>
      {accept}
    </button>
  </footer>
}

// A leaf from a calendar. The date is always written out beside it, so screen readers skip this.
pub view DateTile(date: Date) {
  <span class="leaf" aria-hidden="true">
    <span>{locale.month_name(date.month, short: true)}</span>
    <b>"{date.day}"</b>
  </span>
}

pub view FamilyFacts(family: Details) {
  <p class="facts">
    <span><Icon name={icons.user}/>"Visiting {family.prisoner} ({family.prison_number})"</span>
    if not family.phone.is_blank() { <span><Icon name={icons.phone}/>{family.phone}</span> }
    if not family.travel_note.is_blank() {
      <span><Icon name={icons.bus}/>{family.travel_note}</span>
    }
  </p>
}

// One line of a timeline, with when it happened and who did it.
pub view Change(what: Str, at: Moment, who: Str) {
  <li class="lines">
    <strong>{what}</strong>
    <small>"{locale.date_time(at)} · {who}"</small>
  </li>
}

// A button for a step that needs a reason, which it asks for in a dialog.
pub view ReasonButton(
  label: Str,
  detail: Str,
  accept: Str,
  is_destructive: Bool = false,
  on.reason: Reason,
) {
  var is_open = false

  <button on.click={@is_open = true}>{label}</button>
  if @is_open {
    <FormDialog title="{label}?" on.close={@is_open = false}>
      <form
        on.submit={
          await on.reason(form)
          @is_open = false
        }
      >
        <p>{detail}</p>
        <Field label="Reason" hint="Relatives will read this." name="value" required/>
        <FormButtons accept={accept} is_destructive={is_destructive} on.close={@is_open = false}/>
      </form>
    </FormDialog>
  }
}
