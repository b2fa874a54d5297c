// The therapists' list of accounts, and their invitations.
import fields
import icons { Icon }
import extra/data_table { actions_column, column, DataTable }
import widgets/dialog
import widgets/menus
import widgets/toasts
import ../../../src/account
import ../../../src/people { Person }
import ../../../src/roles { Role }
import ../layout { Field, Shell }

data Row { id: Text, name: Text, email: Text, role: Text, status: Text }
Row is fields.Fields

table label_of(role: Role) -> Str {
  :recipient => "Recipient"
  :maker     => "Maker"
  :therapist => "Therapist"
  :admin     => "Admin"
}

table status_of(is_disabled: Bool, is_invited: Bool) -> Str {
  true  | _     => "Can't sign in"
  false | true  => "Invited"
  false | false => "Joined"
}

fn row_for(person: Person) -> Row {
  status = status_of(person.is_disabled, person.is_invited)
  Row { id: person.id, name: person.name, email: person.email, role: label_of(person.role), status }
}

view PeopleScreen() at "/people" in Shell {
  live everyone = await Server.people.list()
  live me = await Server.account.me()
  var is_inviting = false

  live roles = Role.all.filter(role => @me.is_admin or role is :recipient | :maker)
  live columns = [
    column("name", "Name", also_shows: ["email"]),
    column("role", "Role", filter: true),
    column("status", "Account"),
    actions_column("Change"),
  ]
  live table =
    data_table.table(@everyone.map(row_for), row => row.id, @columns, default_sort: "name")

  <title>"People"</title>
  <header>
    <hgroup>
      <h1>"People"</h1>
      <p>"Invite each maker. Recipients join by themselves, once something is ready for them."</p>
    </hgroup>
    <button class="primary" on.click={@is_inviting = true}>
      <Icon name={icons.user_plus}/>"Invite someone"
    </button>
  </header>
  <DataTable table={@table} label="People">
    view cell(row, field) {
      if field == "name" {
        <div class="person">{row.name} " " <small>{row.email}</small></div>
      } else if field != "actions" {
        {@table.cell_text(row, field)}
      } else if @everyone.first_where(it => it.id == row.id) is some(person) and person.may_change {
        <PersonMenu person={person} roles={@roles}/>
      }
    }
  </DataTable>
  if @is_inviting {
    <InviteDialog roles={@roles} on.close={@is_inviting = false}/>
  }
}

view PersonMenu(person: Person, roles: [Role]) {
  action invite_again() {
    skip if running

    await Server.people.invite_again(person.id)
    toasts.show("A new invitation is on its way.", kind: :success)
  }

  <menus.Menu aria-label="Change {person.email}" class="ghost icon">
    view label() { <Icon name={icons.ellipsis}/> }
    for role in roles if role != person.role key role {
      <menus.MenuItem on.click={await Server.people.set_role(person.id, role)}>
        "Change to {role.name}"
      </menus.MenuItem>
    }
    if person.is_invited {
      <menus.MenuItem on.click={invite_again()}>"Invite again"</menus.MenuItem>
      <menus.MenuItem on.click={await Server.people.withdraw(person.id)}>
        "Withdraw invitation"
      </menus.MenuItem>
    }
    <menus.MenuItem on.click={await Server.people.set_disabled(person.id, not person.is_disabled)}>
      if person.is_disabled { "Let them sign in" } else { "Stop them signing in" }
    </menus.MenuItem>
  </menus.Menu>
}

view InviteDialog(roles: [Role], on.close) {
  <dialog.Dialog aria-label="Invite someone" on.close={on.close()}>
    <form
      on.submit={
        await Server.people.invite(form)
        toasts.show("The invitation is on its way.", kind: :success)
        on.close()
      }
    >
      <h2>"Invite someone"</h2>
      <p class="muted">"They'll be emailed a link, to choose a password that only they know."</p>
      <Field label="Their name" name="name" required autocomplete="off" autofocus/>
      <Field label="Their email" name="email" type="email" required autocomplete="off"/>
      <label>
        "Their role"
        <select name="role" value="maker">
          for role in roles if role is not :recipient key role {
            <option value={role}>{label_of(role)}</option>
          }
        </select>
      </label>
      if roles.has(:admin) {
        <p class="muted">"An admin can demote or disable any other admin, including you."</p>
      }
      <footer>
        <button type="button" on.click={on.close()}>"Cancel"</button>
        <button class="primary">"Invite"</button>
      </footer>
    </form>
  </dialog.Dialog>
}
