// The committee's list of accounts. Anyone else's query is refused, and they get the error page.
import calls
import icons { Icon }
import extra/data_table { DataTable }
import widgets/dialog { Dialog }
import widgets/menus { Menu, MenuItem }
import widgets/toasts
import ../../src/people { Admission, Person }
import ../../src/roles { Role }
import ./layout { DialogButtons, Field, Shell }

const given_roles: List<Role> = [:member, :ranger, :committee]

table title(role: Role) -> Str {
  :waiting   => "Waiting"
  :member    => "Member"
  :ranger    => "Ranger"
  :committee => "Committee"
}

view PeopleScreen() at "/people" in Shell {
  live everyone = await Server.people.list()
  live waiting = @everyone.filter(is_waiting)
  var is_inviting = false

  <title>"People"</title>
  <header>
    <hgroup>
      <h1>"People"</h1>
      <p>"Representatives are appointed on the " <a href="/villages">"list of villages"</a> "."</p>
    </hgroup>
    <button class="primary" on.click={@is_inviting = true}>
      <Icon name={icons.plus}/>"Invite someone"
    </button>
  </header>
  if not @waiting.is_empty() {
    <div class="card stack">
      <h2>"Waiting to be let in"</h2>
      <ul class="list">
        for person in @waiting { <Newcomer person={person}/> }
      </ul>
    </div>
  }
  <PeopleTable rows={@everyone.filter(person => not is_waiting(person))}/>
  if @is_inviting { <InviteDialog on.close={@is_inviting = false}/> }
}

fn is_waiting(person: Person) -> Bool { person.role is :waiting and not person.is_disabled }

fn admission(person: Person) -> Admission {
  Admission { role: person.role, is_disabled: person.is_disabled }
}

view Newcomer(person: Person) {
  live decision = calls.deciding_on(admission(person))

  <li tabindex="-1">
    <div>{person.name} <small>{person.email}</small></div>
    <button
      aria-label="Let in {person.email}"
      on.click={await Server.people.set_role(person.id, @decision.seen, :member)}
    >
      "Let in"
    </button>
    <button
      class="ghost"
      aria-label="Turn away {person.email}"
      on.click={await Server.people.set_disabled(person.id, @decision.seen, true)}
    >
      "Turn away"
    </button>
  </li>
}

view PeopleTable(rows: List<Person>) {
  live columns = [
    data_table.column("name", "Name"),
    data_table.column("email", "Email"),
    data_table.column(
      "role",
      "Role",
      filter: true,
      options: Role.all.map(it => data_table.FilterOption { value: it.name, label: title(it) }),
    ),
    data_table.actions_column("Change"),
  ]
  live table = data_table.table(rows, person => person.id, @columns, default_sort: "name")

  <DataTable table={@table} label="People">
    view cell(person, field) {
      match field {
        "role" => {
          {title(person.role)}
          if person.is_invited { " " <span class="badge">"Invited"</span> }
          if person.is_disabled { " " <span class="badge danger">"Disabled"</span> }
        }
        "actions" => if person.may_change { <PersonMenu person={person}/> }
        else => "{@table.cell_text(person, field)}"
      }
    }
  </DataTable>
}

view PersonMenu(person: Person) {
  live decision = calls.deciding_on(admission(person))

  <Menu class="ghost icon small" aria-label="Change {person.email}">
    view label() { <Icon name={icons.ellipsis}/> }
    for role in given_roles.filter(it => it != person.role) key role {
      <MenuItem on.click={await Server.people.set_role(person.id, @decision.seen, role)}>
        "Make {role.name}"
      </MenuItem>
    }
    <MenuItem
      on.click={await Server.people.set_disabled(person.id, @decision.seen, not person.is_disabled)}
    >
      if person.is_disabled { "Enable" } else { "Disable" }
    </MenuItem>
    if person.is_invited {
      <MenuItem on.click={await Server.people.withdraw(person.id, @decision.seen)}>
        "Withdraw invitation"
      </MenuItem>
    }
  </Menu>
}

view InviteDialog(on.close) {
  <Dialog aria-label="Invitation" on.close={on.close()}>
    <form
      on.submit={
        await Server.people.invite(form)
        toasts.show("They'll get an email with a link to choose a password.", kind: :success)
        on.close()
      }
    >
      <h2>"Invitation"</h2>
      <Field label="Their name" name="name" required autocomplete="off"/>
      <Field label="Their email" name="email" type="email" required autocomplete="off"/>
      <label>
        "Their role"
        <select name="role">
          for role in given_roles key role { <option value={role}>{title(role)}</option> }
        </select>
      </label>
      <p class="muted">
        "Anyone on the committee can demote or disable the others, including you."
      </p>
      <DialogButtons accept="Invite" on.cancel={on.close()}/>
    </form>
  </Dialog>
}
