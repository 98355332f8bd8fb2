// The staff's list of accounts. For anyone else the query is refused, and they get the error page.
import icons { Icon }
import extra/data_table { DataTable }
import widgets/dialog
import widgets/menus
import ../../src/account
import ../../src/people { Person }
import ../../src/roles { Role }
import ./layout { Shell }
import ./parts { Field, FormButtons, FormDialog }

table role_name(role: Role) -> Str {
  :relative => "Relative"
  :staff    => "Staff"
  :liaison  => "Liaison"
  :admin    => "Admin"
}

view PeopleScreen() at "/people" in Shell {
  live everyone = await Server.people.list()
  live me = await Server.account.me()
  live columns = [
    data_table.column("name", "Name"),
    data_table.column("email", "Email"),
    data_table.column("role", "Role", filter: true),
    data_table.actions_column("Actions"),
  ]
  live table =
    data_table.table(@everyone, person => person.id, @columns, default_sort: "-role,name")
  var is_inviting = false

  <title>"People"</title>
  <header>
    <hgroup>
      <h1>"People"</h1>
      <p>"Everyone who can sign in. To invite a relative, open their family."</p>
    </hgroup>
    if @me.is_admin {
      <button class="primary" on.click={@is_inviting = true}>
        <Icon name={icons.plus}/>"Invite staff"
      </button>
    }
  </header>
  <DataTable table={@table} label="Accounts">
    view cell(person, field) {
      match field {
        "name" => <PersonName person={person}/>
        "role" => "{role_name(person.role)}"
        "actions" => <PersonMenu person={person} is_admin={@me.is_admin}/>
        else => "{@table.cell_text(person, field)}"
      }
    }
  </DataTable>
  if @is_inviting { <InviteDialog on.close={@is_inviting = false}/> }
}

view PersonName(person: Person) {
  <span class="badges">
    {person.name}
    if person.is_invited { <span class="badge">"Invited"</span> }
    if person.is_disabled { <span class="badge">"Disabled"</span> }
  </span>
}

view PersonMenu(person: Person, is_admin: Bool) {
  action give_role(role: Role) {
    skip if running

    detail = if role is :relative { "" } else { "They'll see every family's visits." }
    if await dialog.confirm(
      "Give {person.name} the {role.name} role?",
      detail,
      accept: "Change role",
      decline: "Go back",
    ) {
      await Server.people.set_role(person.id, role)
    }
  }

  if not person.may_change { return }
  <menus.Menu class="ghost icon small" aria-label="Change {person.email}">
    view label() { <Icon name={icons.ellipsis}/> }
    for role in Role.all.filter(it => is_admin and it != person.role) key role {
      <menus.MenuItem on.click={give_role(role)}>"Make {role.name}"</menus.MenuItem>
    }
    <menus.MenuItem on.click={await Server.people.set_disabled(person.id, not person.is_disabled)}>
      if person.is_disabled { "Enable" } else { "Disable" }
    </menus.MenuItem>
    if person.is_invited {
      <menus.MenuItem on.click={await Server.people.withdraw(person.id)}>
        "Withdraw the invitation"
      </menus.MenuItem>
    }
  </menus.Menu>
}

view InviteDialog(on.close) {
  <FormDialog title="Invite a member of staff" on.close={on.close()}>
    <form
      on.submit={
        await Server.people.invite(form)
        form.reset()
        on.close()
      }
    >
      <Field label="Their name" name="name" required autocomplete="off"/>
      <Field label="Their email" name="email" type="email" required autocomplete="off"/>
      <label>
        "Their role"
        <select name="role">
          for role in Role.all.filter(it => it is not :relative) key role {
            <option value={role}>{role_name(role)}</option>
          }
        </select>
      </label>
      <p class="muted">
        "Staff keep the records, and a liaison also gives out places. An admin can do both, and can demote or disable any other admin, including you."
      </p>
      <FormButtons accept="Invite" on.close={on.close()}/>
    </form>
  </FormDialog>
}
