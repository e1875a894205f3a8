// The administrator's list of accounts. For anyone else the query is refused, and they get the
// error page.
import avatar { Avatar }
import icons { Icon }
import locale
import extra/data_table { actions_column, column }
import widgets/menus { Menu, MenuItem }
import widgets/toasts
import ../../share/direction { isolated }
import ../../src/people { Person }
import ../../src/roles { Role }
import ./layout { Field, Shell }

table role_label(role: Role) -> Str {
  :moderator     => "Moderator"
  :administrator => "Administrator"
}

view PeopleScreen() at "/people" in Shell {
  live everyone = await Server.people.list()
  live columns = [
    column("name", "Name", cell_class: "wrap", also_shows: ["email"]),
    column("role", "Role"),
    actions_column("Change"),
  ]
  live table = data_table.table(@everyone, person => person.id, @columns, default_sort: "name")

  <title>"People"</title>
  <header>
    <hgroup>
      <h1>"People"</h1><p>"Everyone here can read every case, and record rulings."</p>
    </hgroup>
  </header>
  <div class="desk">
    <data_table.DataTable table={@table} label="People">
      view cell(person, field) { <Cell person={person} field={field}/> }
    </data_table.DataTable>
    <InviteForm/>
  </div>
}

view Cell(person: Person, field: Str) {
  match field {
    "name" => <div class="person">
      <Avatar name={person.name}/>
      <div>{person.name} <small class="muted">{person.email}</small></div>
    </div>
    "role" => <div class="row">
      {role_label(person.role)}
      if person.is_invited { <span class="badge">"Invited"</span> }
      if person.is_disabled { <span class="badge danger">"Disabled"</span> }
    </div>
    else => if person.may_change { <PersonMenu person={person}/> }
  }
}

view PersonMenu(person: Person) {
  <Menu class="ghost icon" aria-label="Change {person.email}">
    view label() { <Icon name={icons.ellipsis}/> }
    for role in Role.all.filter(it => it != person.role) key role {
      <MenuItem on.click={tell_withdrawn(await Server.people.set_role(person.id, role))}>
        "Make {role.name}"
      </MenuItem>
    }
    <MenuItem
      on.click={tell_withdrawn(await Server.people.set_disabled(person.id, not person.is_disabled))}
    >
      if person.is_disabled { "Enable" } else { "Disable" }
    </MenuItem>
    if person.is_invited {
      <MenuItem on.click={await Server.people.withdraw(person.id)}>
        "Withdraw the invitation"
      </MenuItem>
    }
  </Menu>
}

// This stays until it's dismissed, since some of them may need to be invited again.
fn tell_withdrawn(names: [Text]) {
  if names.is_empty() { return }
  words = if names.size == 1 {
    "The invitation to {isolated(names[0])} was withdrawn."
  } else {
    "The invitations to {locale.list(names.map(name => isolated(name)))} were withdrawn."
  }

  toasts.show(words, duration: 0s)
}

view InviteForm() {
  <form
    class="card"
    on.submit={
      await Server.people.invite(form)
      form.reset()
      toasts.show("The invitation is on its way.", kind: :success)
    }
  >
    <h2>"Invite someone"</h2>
    <Field label="Their name" name="name" required autocomplete="off"/>
    <Field label="Their email" name="email" type="email" required autocomplete="off"/>
    <label>
      "Their role"
      <select name="role">
        for role in Role.all key role { <option value={role}>{role_label(role)}</option> }
      </select>
    </label>
    <p class="muted">"An administrator can demote or disable any other, including you."</p>
    <button class="primary">"Invite"</button>
  </form>
}
