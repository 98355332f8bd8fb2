// Small views that several screens use.
import locale
import time { Date }
import widgets/dialog

// An input and its label. If what's typed is refused, Stet puts the reason after the label, inside
// the div.
pub view Field(label: Str, hint: Str = "", ...input) {
  <div>
    <label>{label} <input .../></label>
    if not hint.is_empty() { <small class="muted hint">{hint}</small> }
  </div>
}

pub view FormDialog(title: Str, on.close, children: view()) {
  <dialog.Dialog class="form-dialog" aria-label={title} on.close={on.close()}>
    <h2>{title}</h2>
    children()
  </dialog.Dialog>
}

// In this app "Cancel" means calling off a visit, so the way out of a form is "Go back".
pub view FormButtons(accept: Str, is_destructive: Bool = false, on.close) {
  <footer>
    <button type="button" on.click={on.close()}>"Go back"</button>
    <button class={if is_destructive { "danger" } else { "primary" }}>
      {accept}
    </button>
  </footer>
}

// A leaf from a calendar. The date is always written out beside it, so screen readers skip this.
pub view DateTile(date: Date) {
  <span class="leaf" aria-hidden="true">
    <span>{locale.month_name(date.month, short: true)}</span>
    <b>"{date.day}"</b>
  </span>
}
