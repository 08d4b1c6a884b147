// Who may see and do what. An export that takes `Staff` is already closed to learners, and every
// other test of who is asking is here.
import calls
import server/backend { User }
import server/private_rows { Private }
import ./habit { Habit }
import ./retirement { Mark }
import ./roles { Role }
import ./state { State }

pub fn check_is_head(rank: Int) {
  if rank < Role.head.rank() { fail calls.forbidden("Only the head tutor can do that.") }
}

// Rank makes no difference here.
pub fn may_undo(user_id: Str, mark: Mark) -> Bool { mark.tutor_id == user_id }

// A habit that the user may see.
pub data Found { id: Text, learner_id: Text, habit: Habit }

// Someone else's habit gets the same answer as one that doesn't exist.
pub fn habit(db: State, user: User, id: Str) -> Found {
  if db.habits.get(id) is some(stored) and read_habit(user, stored) is some(seen) {
    return Found { id, learner_id: stored.owner, habit: seen }
  }

  fail calls.not_found("There's no such habit. It may have been removed.")
}

// A learner's habits, oldest first.
pub fn habits_of(db: State, user: User, learner_id: Str) -> List<Found> {
  if not (db.learners.has(learner_id) and may_see(user, learner_id)) {
    fail calls.not_found("There's no such learner.")
  }

  db.habits.all_with_key(it => it.learner, learner_id).keys().map(id => habit(db, user, id))
}

// This is the only way for an export to look inside a habit, as a claim in main.stet shows.
pub fn read_habit(user: User, stored: Private<Habit>) -> read Habit? {
  from stored
  claim (result is not none) == (user.role >= Role.tutor.rank() or stored.owner == user.id)

  if may_see(user, stored.owner) { stored.read(private_rows.read_as(stored.owner)) } else { none }
}

fn may_see(user: User, learner_id: Str) -> Bool {
  user.id == learner_id or user.role >= Role.tutor.rank()
}
