// Who may see and do what. An export that takes `Staff` is already closed to learners, and every
// other test of who is asking is here.
import calls
import server/backend { Staff, User }
import ./habit { Habit }
import ./learners
import ./retirement { Mark }
import ./roles { Role }
import ./state { Lesson, State }

// Someone who has been found to be a tutor. It takes one to read about other people (rows.stet).
pub check Tutor { pub readonly user: User } where user.role >= Role.tutor.rank()

// A screen hears at once of a change to a query that takes `User`, but only every two seconds if it
// takes `Staff`. So the queries that tutors watch take a `User`, and call this.
pub fn Tutor.of(user: User) -> Tutor {
  claim succeeds == (user.role >= Role.tutor.rank())
  claim if succeeds { result.user.id == user.id }

  if user.role < Role.tutor.rank() { fail calls.forbidden("This page is only for tutors.") }
  Tutor { user }
}

pub fn Tutor.of_staff(staff: Staff) -> Tutor {
  claim succeeds == (staff.role >= Role.tutor.rank())

  Tutor.of(User.of_staff(staff))
}

// Someone who has been found to be a head tutor. It takes one to read the wall link (rows.stet).
pub check Head { pub readonly rank: Int } where rank >= Role.head.rank()

pub fn Head.of(staff: Staff) -> Head {
  claim succeeds == (staff.role >= Role.head.rank())

  check_is_head(staff.role)
  Head { rank: staff.role }
}

pub fn check_is_head(rank: Int) {
  if rank < Role.head.rank() { fail calls.forbidden("Only the head tutor can do that.") }
}

pub fn may_see(user: User, learner_id: Str) -> Bool {
  user.id == learner_id or user.role >= Role.tutor.rank()
}

// Rank makes no difference here.
pub fn may_undo(user_id: Str, mark: Mark) -> Bool { mark.tutor_id == user_id }

// Nor does it here.
pub fn may_discard(user_id: Str, lesson: Lesson) -> Bool { lesson.tutor_id == user_id }

// A habit that the user may see.
pub data Found { id: Text, learner_id: Text, habit: Habit }

// Someone else's habit gets the same answer as one that doesn't exist.
pub fn habit(db: State, user: User, id: Str) -> Found {
  db.habit_seen_by(user, id)
    else fail calls.not_found("There's no such habit. It may have been removed.")
}

// A learner's habits, oldest first.
pub fn habits_of(db: State, user: User, learner_id: Str) -> List<Found> {
  claim if state.may_know_about(user, learner_id) and db.is_enrolled(learner_id) { succeeds }
  claim if succeeds {
    every found in result {
      identical(db.saved_habit(found.id), some(found)) and found.learner_id == learner_id
    }
  }

  claim if succeeds {
    every id: Text {
      if db.saved_habit(id)?.learner_id == learner_id {
        any found in result { found.id == id }
      }
    }
  }

  claim if succeeds { result.all_distinct(found => found.id) }
  claim if succeeds {
    result.map(found => found.id) == db.saved_habit_ids(learner_id)
  }

  if db.learner_seen_by(user, learner_id) is none {
    fail calls.not_found("There's no such learner.")
  }

  db.habit_ids_seen_by(user, learner_id).map(id => habit(db, user, id))
}

// The habits of every learner who hasn't left.
pub fn current_habits(db: State, tutor: Tutor) -> List<Found> {
  claim succeeds and every found in result {
    identical(db.saved_habit(found.id), some(found)) and db.is_enrolled(found.learner_id)
  }

  claim succeeds and every id: Text {
    if db.saved_habit(id) is some(saved) and db.is_enrolled(saved.learner_id) {
      any found in result { found.id == id }
    }
  }

  claim succeeds and result.all_distinct(found => found.id)

  present = learners.enrolled(db, tutor)
  var all = List<Found>()
  for done, (learner_id, _) in present {
    invariant every found in all {
      identical(db.saved_habit(found.id), some(found))
        and any i in 0..done { present[i].0 == found.learner_id }
    }

    invariant every id: Text {
      every i in 0..done {
        if db.saved_habit(id)?.learner_id == present[i].0 {
          any found in all { found.id == id }
        }
      }
    }

    invariant all.all_distinct(found => found.id)

    all.append(habits_of(db, tutor.user, learner_id))
  }

  all
}
