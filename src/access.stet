// Who may see and do what. An export that takes `Staff` is already closed to learners, and every
// other test of who is asking is here.
import calls
import server/backend { User }
import server/private_rows { Private }
import ./habit { Habit }
import ./learners
import ./retirement { Mark }
import ./roles { Role }
import ./state { State }

// A screen hears at once of a change to a query that takes `User`, but only every two seconds if it
// takes `Staff`. So the queries that tutors watch call this instead.
pub fn check_is_tutor(user: User) {
  if user.role < Role.tutor.rank() { fail calls.forbidden("This page is only for tutors.") }
}

pub fn check_is_head(rank: Int) {
  if rank < Role.head.rank() { fail calls.forbidden("Only the head tutor can do that.") }
}

// Rank makes no difference here.
pub fn may_undo(user_id: Str, mark: Mark) -> Bool { mark.tutor_id == user_id }

// A habit that the user may see.
pub data Found { id: Text, learner_id: Text, habit: Habit }

// Someone else's habit gets the same answer as one that doesn't exist.
pub fn habit(db: State, user: User, id: Str) -> Found {
  if db.habits.get(id) is some(stored) and read_habit(user, stored) is some(seen) {
    return Found { id, learner_id: stored.owner, habit: seen }
  }

  fail calls.not_found("There's no such habit. It may have been removed.")
}

// A learner's habits, oldest first.
pub fn habits_of(db: State, user: User, learner_id: Str) -> List<Found> {
  if not (db.learners.has(learner_id) and may_see(user, learner_id)) {
    fail calls.not_found("There's no such learner.")
  }

  db.habits.all_with_key(it => it.learner, learner_id).keys().map(id => habit(db, user, id))
}

// The habits of every learner who hasn't left.
pub fn current_habits(db: State, user: User) -> List<Found> {
  check_is_tutor(user)
  learners.enrolled(db).flat_map(((id, _)) => habits_of(db, user, id))
}

// When each of a team's points was won. Anyone may know that, but not who won it or for what.
pub fn points_of_team(db: State, team_id: Str) -> List<Moment> {
  claim result.size == count_retired(db, team_id)

  var won_at = List<Moment>()
  for (_, stored) in db.habits.all().to_list() {
    if db.learners.get(stored.owner)?.team_id != team_id { continue }
    seen = stored.read(private_rows.read_as(stored.owner)) else panic("its owner can read it")
    if seen.is_retired() { won_at.push(retirement.retired_at(seen.marks)) }
  }

  won_at
}

// This is the only way for an export to get a habit, as a claim in main.stet shows.
pub fn read_habit(user: User, stored: Private<Habit>) -> read Habit? {
  from stored
  claim (result is not none) == (user.role >= Role.tutor.rank() or stored.owner == user.id)

  if may_see(user, stored.owner) { stored.read(private_rows.read_as(stored.owner)) } else { none }
}

fn may_see(user: User, learner_id: Str) -> Bool {
  user.id == learner_id or user.role >= Role.tutor.rank()
}

// What a team's score has to be.
pub spec fn count_retired(db: State, team_id: Str) -> Int {
  db.habits.entries().count(((_, stored)) => {
    db.learners.row(stored.owner) is some(learner)
      and learner.team_id == team_id
      and stored.read(private_rows.read_as(stored.owner)) is some(habit)
      and retirement.meets_the_rule(habit.marks)
  })
}
