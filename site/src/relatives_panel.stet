// The relatives who can sign in for a family.
import avatar { Avatar }
import widgets/dialog
import ../../src/relatives { Relative }
import ./parts { Field, FormButtons, FormDialog }

pub view RelativesPanel(family_id: Text, listed: List<Relative>) {
  var is_inviting = false

  <section class="relatives">
    <header>
      <h2>"Relatives"</h2>
      <button class="small" on.click={@is_inviting = true}>"Invite a relative"</button>
    </header>
    if listed.is_empty() {
      <p class="empty">"Nobody in this family can sign in yet."</p>
    }
    <ul class="list">
      for relative in listed { <RelativeRow family_id={family_id} relative={relative}/> }
    </ul>
    if @is_inviting {
      <InviteDialog family_id={family_id} on.close={@is_inviting = false}/>
    }
  </section>
}

view RelativeRow(family_id: Text, relative: Relative) {
  action remove() {
    skip if running

    detail = "They'll no longer see this family's visits."
    if await dialog.confirm(
      "Remove {relative.name}?",
      detail,
      accept: "Remove",
      is_destructive: true,
    ) {
      await Server.relatives.remove(family_id, relative.id)
    }
  }

  <li>
    <Avatar name={relative.name}/>
    <div>{relative.name} <small>{relative.email}</small></div>
    if relative.is_disabled {
      <span class="badge">"Disabled"</span>
    } else if relative.is_invited {
      <span class="badge">"Invited"</span>
    }
    <button class="ghost small" aria-label="Remove {relative.name}" on.click={remove()}>
      "Remove"
    </button>
  </li>
}

view InviteDialog(family_id: Text, on.close) {
  <FormDialog title="Invite someone to this family" on.close={on.close()}>
    <form
      on.submit={
        await Server.relatives.invite(family_id, form)
        form.reset()
        on.close()
      }
    >
      <Field label="Their name" name="name" required autocomplete="off"/>
      <Field
        label="Their email"
        hint="Check it with care, since whoever has it will see this family's visits."
        name="email"
        type="email"
        required
        autocomplete="off"
      />
      <FormButtons accept="Invite" on.close={on.close()}/>
    </form>
  </FormDialog>
}
