// The head tutor's table of accounts.
import fields
import icons { Icon }
import extra/data_table { DataTable }
import widgets/menus { Menu, MenuItem }
import widgets/toasts
import ../../src/people { Person }
import ../../src/teams { Team }
import ./people_forms { AddressEditor, InviteLearner, InviteTutor, LearnerEditor }

data Row { id: Text, name: Text, email: Text, role: Text, team: Text, account: Text }

Row is fields.Fields

type Invitee = learner | tutor

pub view PeopleSection(everyone: [Person], all_teams: [Team]) {
  var inviting: Invitee? = none
  live columns = [
    data_table.column("name", "Name"),
    data_table.column("email", "Email"),
    data_table.column("role", "Role"),
    data_table.column("team", "Team"),
    data_table.column("account", "Account"),
    data_table.actions_column("Changes"),
  ]
  live rows = everyone.map(person => row_for(person, all_teams))
  live table = data_table.table(@rows, row => row.id, @columns, default_sort: "name")

  <section>
    <header>
      <h2>"People"</h2>
      <button on.click={@inviting = :tutor}>"Invite a tutor"</button>
      <button class="primary" disabled={all_teams.is_empty()} on.click={@inviting = :learner}>
        "Invite a learner"
      </button>
    </header>
    <DataTable table={@table} label="People">
      view cell(row, field) {
        if field != "actions" {
          "{@table.cell_text(row, field)}"
        } else if everyone.first_where(it => it.id == row.id and it.may_change) is some(person) {
          <PersonMenu person={person} all_teams={all_teams}/>
        }
      }
    </DataTable>
    if @inviting is some(:tutor) { <InviteTutor on.close={@inviting = none}/> }
    if @inviting is some(:learner) {
      <InviteLearner all_teams={all_teams} on.close={@inviting = none}/>
    }
  </section>
}

fn row_for(person: Person, all_teams: [Team]) -> Row {
  team = all_teams.first_where(team => team.id == person.learner?.team_id)
  Row {
    id: person.id,
    name: person.name,
    email: person.email,
    role: match person.learner {
      some(learner) => "Learner, {learner.level.label}"
      none => if person.role is :head { "Head tutor" } else { "Tutor" }
    },
    team: team?.details.name else "",
    account: if person.is_disabled {
      "Disabled"
    } else if person.is_invited {
      "Invited"
    } else {
      "Active"
    },
  }
}

// The row's address may be out of date, so the server says where the link went.
fn send_new_link(take id: Text) {
  email = await Server.people.send_new_link(id)
  toasts.show("A new link is on its way to {email}.")
}

view PersonMenu(person: Person, all_teams: [Team]) {
  var is_editing = false
  var is_correcting = false

  <Menu class="ghost icon" aria-label="Change {person.name}">
    view label() { <Icon name={icons.ellipsis}/> }
    match person.role {
      :learner => <MenuItem on.click={@is_editing = true}>"Edit name, level or team"</MenuItem>
      :tutor => <MenuItem on.click={await Server.people.set_head(person.id, true)}>
        "Make head tutor"
      </MenuItem>
      :head => <MenuItem on.click={await Server.people.set_head(person.id, false)}>
        "Make tutor"
      </MenuItem>
    }
    <MenuItem on.click={await Server.people.set_disabled(person.id, not person.is_disabled)}>
      if person.is_disabled { "Enable" } else { "Disable" }
    </MenuItem>
    if person.is_invited and not person.is_disabled {
      <MenuItem on.click={await send_new_link(person.id)}>"Send a new link"</MenuItem>
      <MenuItem on.click={@is_correcting = true}>"Correct address"</MenuItem>
    }
    if person.is_invited {
      <MenuItem on.click={await Server.people.withdraw(person.id)}>"Withdraw invitation"</MenuItem>
    }
  </Menu>
  if @is_correcting {
    <AddressEditor person={person} on.close={@is_correcting = false}/>
  }
  if @is_editing and person.learner is some(details) {
    <LearnerEditor
      id={person.id}
      details={details}
      all_teams={all_teams}
      on.close={@is_editing = false}
    />
  }
}
