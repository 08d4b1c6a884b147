// A learner's name, level, team and habits.
import calls { Edit }
import unicode
import server/backend { Staff, Tx, User }
import ../share/level { Level }
import ./access { Tutor }
import ./account
import ./cards { Card }
import ./state { Learner, State, UserName }
import ./teams

pub data Details { name: UserName, level: Level = :a1, team_id: Text }

pub data Profile { key id: Text, name: Text, level: Level, team: teams.Details, cards: List<Card> }

export query profile(user: User, db: State, id: Text) -> Profile { profile_of(db, user, id) }

export query list(user: User, db: State) -> List<Profile> {
  enrolled(db, Tutor.of(user)).map(((id, _)) => profile_of(db, user, id))
}

fn profile_of(db: State, user: User, id: Str) -> Profile {
  habits = access.habits_of(db, user, id)
  Details { name, level, .. } = details_of(db, user, id) else panic("only learners have habits")
  Profile {
    id,
    name,
    level,
    team: team_of(db, user, id),
    cards: habits.map(found => cards.card(db, user, found)),
  }
}

export mutation update(
  staff: Staff,
  edit db: State,
  edit tx: Tx,
  id: Text,
  change: Edit<Details>,
) -> Details {
  access.check_is_head(tx.role)
  tutor = Tutor.of_staff(staff)
  saved = details_of(db, tutor.user, id) else fail calls.not_found("There's no such learner.")
  details = change.over(saved)
  save(edit db, tutor, id, details)
  details
}

// This is none for a tutor.
pub fn details_of(db: State, user: User, id: Str) -> Details? {
  learner = try db.learner_seen_by(user, id)
  Details { name: try db.name_seen_by(user, id), level: learner.level, team_id: learner.team_id }
}

// The learners who haven't left, with their ids, in the order of their names.
pub fn enrolled(db: State, tutor: Tutor) -> List<(Text, Learner)> {
  claim every (id, _) in result { db.is_enrolled(id) }
  claim every id: Text {
    if db.is_enrolled(id) {
      any (listed, _) in result { listed == id }
    }
  }

  claim result.all_distinct(((id, _)) => id)

  present = db.learners_for(tutor).all().to_list().filter(((_, learner)) => not learner.has_left)
  present.sorted_by(((id, _)) => unicode.name_key(account.name_of(db, tutor.user, id)))
}

pub fn team_of(db: State, user: User, id: Str) -> teams.Details {
  learner = db.learner_seen_by(user, id) else fail calls.not_found("There's no such learner.")
  teams.details_of(teams.find(db, learner.team_id))
}

pub fn save(edit db: State, tutor: Tutor, id: Str, details: Details) {
  _ = teams.find(db, details.team_id)
  has_left = db.learners_for(tutor).get(id)?.has_left else false
  db.names_for(tutor).put(id, details.name)
  db.learners_for(tutor)
    .put(id, Learner { team_id: details.team_id, level: details.level, has_left })
}
