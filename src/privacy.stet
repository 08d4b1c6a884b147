// Proves that what a learner can read doesn't depend on anything about another learner, apart from
// the teams' points. Nothing calls this code.
import server/backend { Now, User }
import server/private_rows { Private }
import ./access { Tutor }
import ./account
import ./agenda
import ./board
import ./habit { Habit }
import ./history
import ./learners
import ./retirement { LessonNumber }
import ./roles { Role }
import ./room
import ./state { Learner, Lesson, State, UserName }

// A change that a learner mustn't be able to notice. With none, the row is removed.
pub type Secret =
  | name(id: Text, name: UserName)
  | team_and_level(id: Text, learner: Learner)
  | joins(id: Text, name: UserName, learner: Learner)
  | habit(id: Text, stored: Private<Habit>?)
  | lesson(number: Int, lesson: Lesson?)

// Makes the change, unless it's about the user or a tutor. Its claim covers queries that are added
// later too, since without a Tutor they can only read the points and what `look_alike` compares.
fn with_secret(db: State, tutor: Tutor, user: User, secret: Secret) -> State {
  claim if user.role < Role.tutor.rank() { look_alike(db, result, user) }

  var other = copy db
  match secret {
    :name(id, name) => if id != user.id and db.learners_for(tutor).has(id) {
      other.names_for(tutor).put(id, name)
    }
    :team_and_level(id, learner) => if id != user.id and db.learners_for(tutor).has(id) {
      other.learners_for(tutor).put(id, learner)
    }
    :joins(id, name, learner) => if id != user.id and not db.names_for(tutor).has(id) {
      other.names_for(tutor).put(id, name)
      other.learners_for(tutor).put(id, learner)
    }
    :habit(id, stored) => if db.habits_for(tutor).get(id)?.owner != user.id
        and stored?.owner != user.id {
      if stored is some(row) {
        other.habits_for(tutor).put(id, row)
      } else {
        other.habits_for(tutor).remove(id)
      }
    }
    :lesson(number, lesson) => if lesson is some(row) {
      other.lessons_for(tutor).put(number, row)
    } else {
      other.lessons_for(tutor).remove(number)
    }
  }

  proof same_members_sorted(
    db.saved_habit_ids(user.id),
    other.saved_habit_ids(user.id),
    (a, b) => a < b,
  )
  other
}

// This has each function in rows.stet that's for anyone, except for the one that gives the points
// and the one that tests a wall link's code.
spec fn look_alike(db: State, other: State, user: User) -> Bool {
  identical(db.teams, other.teams)
    and identical(db.saved_habit_ids(user.id), other.saved_habit_ids(user.id))
    and every id: Text {
      db.name_seen_by(user, id) == other.name_seen_by(user, id)
        and db.learner_seen_by(user, id) == other.learner_seen_by(user, id)
        and identical(db.habit_seen_by(user, id), other.habit_seen_by(user, id))
    }
}

// ## The queries themselves
// `fails nothing` makes sure that refusals are caught and compared too.

type Outcome<T, E> = replied(T) | refused(E)

fn outcome<T, E>(query: fn() -> T fails E) -> Outcome<T, E> {
  :replied(query() catch refusal { return :refused(refusal) })
}

pub fn me_keeps_secret(db: State, tutor: Tutor, user: User, secret: Secret) -> ProofOnly<Bool>
    fails nothing {
  claim result

  if user.role >= Role.tutor.rank() { return proof_only(true) }
  other = with_secret(db, tutor, user, secret)
  before = outcome(() => account.me(user, db))
  after = outcome(() => account.me(user, other))
  proof_only(identical(before, after))
}

pub fn profile_keeps_secret(
  db: State,
  tutor: Tutor,
  user: User,
  secret: Secret,
  id: Text,
) -> ProofOnly<Bool> fails nothing {
  claim result

  if user.role >= Role.tutor.rank() { return proof_only(true) }
  other = with_secret(db, tutor, user, secret)
  prove learners.details_of(db, user, id) == learners.details_of(other, user, id)
  before = outcome(() => learners.profile(user, db, id))
  after = outcome(() => learners.profile(user, other, id))
  proof_only(identical(before, after))
}

pub fn history_keeps_secret(
  db: State,
  tutor: Tutor,
  user: User,
  secret: Secret,
  id: Text,
) -> ProofOnly<Bool> fails nothing {
  claim result

  if user.role >= Role.tutor.rank() { return proof_only(true) }
  other = with_secret(db, tutor, user, secret)
  before = outcome(() => history.of_habit(user, db, id))
  after = outcome(() => history.of_habit(user, other, id))
  proof_only(identical(before, after))
}

// The other queries that take a User give a learner the same refusal, whatever has been saved.
pub fn tutors_queries_tell_nothing(
  db: State,
  other: State,
  user: User,
  now: Now,
  number: LessonNumber,
) -> ProofOnly<Bool> fails nothing {
  claim result

  if user.role >= Role.tutor.rank() { return proof_only(true) }
  before = (
    outcome(() => agenda.candidates(user, db, now)),
    outcome(() => agenda.within_reach(user, db)),
    outcome(() => agenda.recent_lessons(user, db, now)),
    outcome(() => learners.list(user, db)),
    outcome(() => room.open(user, db, now, number)),
  )
  after = (
    outcome(() => agenda.candidates(user, other, now)),
    outcome(() => agenda.within_reach(user, other)),
    outcome(() => agenda.recent_lessons(user, other, now)),
    outcome(() => learners.list(user, other)),
    outcome(() => room.open(user, other, now, number)),
  )
  proof_only(identical(before, after))
}
