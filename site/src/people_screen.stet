// The coordinator's list of accounts. Anyone else gets the error page, since the query is refused.
import fields
import extra/data_table
import ../../share/letters
import ../../src/account
import ../../src/people { Person }
import ../../src/teams { ListedTeam }
import ./layout { Shell }
import ./people_dialogs { InviteDialog, PersonDialog, team_name }

data PersonRow {
  id: Text,
  name: Text,
  email: Text,
  team: Text,
  role: Text,
  status: Text,
  words_found: Text = "",
}

PersonRow is fields.Fields

fn PersonRow.new(person: Person, all_teams: [ListedTeam]) -> PersonRow {
  var team = team_name(person.team_id, all_teams)
  if person.intended_team_id != person.team_id {
    team.add(" ({team_name(person.intended_team_id, all_teams)} after this round)")
  }

  PersonRow {
    id: person.id,
    name: person.name,
    email: person.email,
    team,
    role: person.role.name,
    status: if person.is_disabled {
      "disabled"
    } else if person.is_invited {
      "invited"
    } else {
      "active"
    },
  }
}

// The table's own search tells ｶﾅ from カナ, so each row also lists the search's words that it has
// in either width.
fn PersonRow.searched_for(self, words: [Text]) -> PersonRow {
  key = letters.search_key("{@name}\n{@email}\n{@team}")
  found = words.filter(word => key.contains(letters.search_key(word)))
  PersonRow { ..self, words_found: found.join(" ") }
}

view PeopleScreen() at "/people" in Shell {
  live everyone = await Server.people.list()
  live all_teams = await Server.teams.list()
  live me = await Server.account.me()
  live waiting = @everyone.filter(
    it => it.intended_team_id is none and it.role is :member and not it.is_disabled
  )
  var is_inviting = false
  var managed_id: Text? = none

  <title>"People"</title>
  <header>
    <hgroup>
      <h1>"People"</h1>
      <p>"Anyone can create an account, but sees nothing until you put them on a team."</p>
    </hgroup>
    <button class="primary" on.click={@is_inviting = true}>"Invite someone"</button>
  </header>
  if not @waiting.is_empty() {
    <p class="alert warning">"Waiting for a team: {@waiting.map(it => it.name).join(", ")}"</p>
  }
  <PeopleTable
    rows={@everyone.map(it => PersonRow(it, @all_teams))}
    on.manage={@managed_id = value}
  />
  if @is_inviting {
    <InviteDialog all_teams={@all_teams} is_admin={@me.is_admin} on.close={@is_inviting = false}/>
  }
  if @everyone.first_where(it => it.id == @managed_id) is some(person) {
    <PersonDialog
      person={person}
      all_teams={@all_teams}
      is_admin={@me.is_admin}
      on.close={@managed_id = none}
    />
  }
}

view PeopleTable(rows: List<PersonRow>, on.manage: Text) {
  var query = data_table.Query {}
  live searched = rows.map(row => row.searched_for(@query.search_words()))
  live columns = [
    data_table.column("name", "Name", also_shows: ["words_found"]),
    data_table.column("email", "Email"),
    data_table.column("team", "Team", filter: true),
    data_table.column("role", "Role", filter: true),
    data_table.column("status", "Account"),
    data_table.actions_column("Manage", width: 110),
  ]
  live table = data_table.table(
    @searched,
    row => row.id,
    @columns,
    @query,
    default_sort: "name",
    on.query: @query = value,
  )

  <data_table.DataTable table={@table} label="People">
    view cell(row, field) {
      if field == "actions" {
        <button class="small" aria-label="Manage {row.email}" on.click={on.manage(row.id)}>
          "Manage"
        </button>
      } else {
        {@table.cell_text(row, field)}
      }
    }
  </data_table.DataTable>
}
