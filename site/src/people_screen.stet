// The admins' list of accounts. For anyone else the query is refused, and they get the error page.
import fields
import extra/data_table { DataTable }
import widgets/dialog
import ../../share/groups { Group }
import ../../src/people { Person }
import ../../src/roles { Role }
import ./layout { EmailField, Field, Shell }

data PersonRow { id: Text, name: Text, email: Text, group: Text, role: Text, status: Text }
PersonRow is fields.Fields

fn row_of(person: Person) -> PersonRow {
  PersonRow {
    id: person.id,
    name: person.name,
    email: person.email,
    group: group_label(person),
    role: role_label(person.role),
    status: if person.is_disabled {
      "Disabled"
    } else if person.is_invited {
      "Invited"
    } else {
      "Active"
    },
  }
}

fn group_label(person: Person) -> Text {
  person.group?.label else if person.is_on_roll == false { "Not on the roll" } else { "Not chosen" }
}

table role_label(role: Role) -> Str {
  :member  => "Member"
  :manager => "Facilities manager"
  :admin   => "Admin"
}

view PeopleScreen() at "/people" in Shell {
  live everyone = await Server.people.list()
  live columns = [
    data_table.column("name", "Name"),
    data_table.column("email", "Email"),
    data_table.column("group", "Group", filter: true),
    data_table.column("role", "Role", filter: true),
    data_table.column("status", "Status"),
    data_table.actions_column("Change", width: 110),
  ]
  live table =
    data_table.table(@everyone.map(row_of), row => row.id, @columns, default_sort: "name")
  var open_id: Text? = none
  var is_inviting = false

  <title>"People"</title>
  <header>
    <h1>"People"</h1>
    <button class="primary" on.click={@is_inviting = true}>"Invite someone"</button>
  </header>
  <DataTable table={@table} label="People">
    view cell(row, field) {
      if field == "actions" {
        <button class="small" aria-label="Change {row.email}" on.click={@open_id = row.id}>
          "Change"
        </button>
      } else {
        "{@table.cell_text(row, field)}"
      }
    }
  </DataTable>
  if @is_inviting { <InviteDialog on.close={@is_inviting = false}/> }
  if @everyone.first_where(person => person.id == @open_id) is some(person) {
    <PersonDialog person={person} on.close={@open_id = none}/>
  }
}

view InviteDialog(on.close) {
  <dialog.Dialog aria-label="Invitation" on.close={on.close()}>
    <form
      on.submit={
        await Server.people.invite(form)
        await on.close()
      }
    >
      <h2>"Invite someone"</h2>
      <Field label="Their name" name="name" required autocomplete="off"/>
      <EmailField label="Their email" autocomplete="off"/>
      <label>
        "Their role"
        <select name="role">
          for role in Role.all { <option value={role}>{role_label(role)}</option> }
        </select>
      </label>
      <p class="muted">"An admin can demote or disable any other admin, including you."</p>
      <footer>
        <button type="button" on.click={on.close()}>"Cancel"</button>
        <button class="primary">"Invite"</button>
      </footer>
    </form>
  </dialog.Dialog>
}

view PersonDialog(person: Person, on.close) {
  <dialog.Dialog aria-label="Change {person.name}" on.close={on.close()}>
    <div class="stack">
      <hgroup><h2>{person.name}</h2><p>{person.email}</p></hgroup>
      <small class="muted">"Group"</small>
      if person.is_on_roll is none {
        <div class="segmented" role="group" aria-label="Their group">
          for group in Group.all {
            <button
              aria-pressed={person.group == group}
              on.click={await Server.people.set_group(person.id, group)}
            >
              {group.label}
            </button>
          }
        </div>
      } else {
        <p>"{group_label(person)}. To change that, load a new roll."</p>
      }
      if person.may_change {
        <small class="muted">"Role"</small>
        <div class="segmented" role="group" aria-label="Their role">
          for role in Role.all {
            <button
              aria-pressed={person.role == role}
              on.click={await Server.people.set_role(person.id, role)}
            >
              {role_label(role)}
            </button>
          }
        </div>
      }
      <p class="muted">
        "Promoting or disabling someone takes them out of any draw that's still to come. If a change removes or moves their ticket, they're emailed, and the question's page counts it."
      </p>
      <div class="row">
        if person.may_change {
          <button on.click={await Server.people.set_disabled(person.id, not person.is_disabled)}>
            if person.is_disabled { "Enable account" } else { "Disable account" }
          </button>
        }
        if person.is_invited {
          <button on.click={await Server.people.withdraw(person.id)}>"Delete invitation"</button>
        }
        <button class="primary end" on.click={on.close()}>"Done"</button>
      </div>
    </div>
  </dialog.Dialog>
}
