// How the head tutor sets up the teams.
import calls { Edit, Seen }
import unicode
import server/backend { Staff, Tx }
import ../share/team_color { TeamColor }
import ./access { Tutor }
import ./state { State, TeamName }
import ./visible

pub data Details { name: TeamName, color: TeamColor = :tomato }
pub data Team { key id: Text, details: Details }

pub fn details_of(saved: state.Team) -> Details { Details { name: saved.name, color: saved.color } }

export query list(_: Staff, db: State) -> List<Team> {
  db.teams.all().to_list().map(((id, saved)) => Team { id, details: details_of(saved) })
}

export mutation add(_: Staff, edit db: State, edit tx: Tx, details: Details) -> Text {
  access.check_is_head(tx.role)
  id = tx.new_id()
  save(edit db, id, details)
  id
}

export mutation update(
  _: Staff,
  edit db: State,
  edit tx: Tx,
  id: Text,
  change: Edit<Details>,
) -> Details {
  access.check_is_head(tx.role)
  details = change.over(details_of(find(db, id)))
  save(edit db, id, details)
  details
}

export mutation remove(staff: Staff, edit db: State, edit tx: Tx, seen: Seen<Team>) {
  access.check_is_head(tx.role)
  id = seen.value.id
  seen.check_unchanged(Team { id, details: details_of(find(db, id)) })
  if db.learners_for(Tutor.of_staff(staff)).count_by(it => it.team, id) > 0 {
    fail calls.invalid("Move this team's learners to another team first.")
  }

  db.teams.remove(id)
}

pub fn find(db: State, id: Str) -> state.Team {
  db.teams.get(id) else fail calls.not_found("That team has been removed.")
}

fn save(edit db: State, id: Str, details: Details) {
  key = name_key(details.name)
  all_teams = db.teams.all().to_list()
  is_taken = all_teams.any(((other_id, other)) => other_id != id and name_key(other.name) == key)

  // A team can always keep its name, since older data may have two that count as the same.
  if is_taken and db.teams.get(id)?.name != details.name {
    fail calls.invalid("Another team has that name.", field: "name")
  }

  db.teams.put(id, state.Team { name: details.name, color: details.color })
}

// Names that differ only in capitals, invisible characters or the spaces around them have the same
// key. Unlike in `habit.title_key`, inner spaces count on purpose: "LosLobos" isn't "Los Lobos".
fn name_key(name: Str) -> Text { unicode.name_key(visible.part_of(name)) }
