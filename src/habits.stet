// How tutors give a learner a habit to beat, reword it, set it aside for later, or take it away.
import calls { Edit }
import server/backend { Staff, Tx }
import ../share/creatures { Creature }
import ../share/goal { max_at_large }
import ../share/wording { Wording }
import ./access { Found, Tutor }
import ./account
import ./habit { Habit, Move, title_key }
import ./retirement
import ./roles { Role }
import ./state { State }

export mutation add(
  staff: Staff,
  edit db: State,
  edit tx: Tx,
  learner_id: Text,
  creature: Creature,
  wording: Wording,
  is_aside: Bool = false,
) -> Text {
  claim if succeeds { db.is_aside(result) == is_aside }
  claim if succeeds and not is_aside { (old db).count_at_large(learner_id) < 5 }

  tutor = Tutor.of_staff(staff)
  others = access.habits_of(db, tutor.user, learner_id)
  var added = Habit { creature, wording }
  check_is_new(added, others, account.name_of(db, tutor.user, learner_id))
  if is_aside {
    added.moves.push(Move { kind: :set_aside, tutor_id: tx.user_id, at: tx.now })
  } else {
    check_has_place(db, tutor, learner_id)
  }

  id = tx.new_id()
  db.habits_for(tutor).insert(id, state.wrapped(learner_id, added))
  id
}

export mutation reword(staff: Staff, edit db: State, id: Text, change: Edit<Wording>) -> Wording {
  tutor = Tutor.of_staff(staff)
  Found { learner_id, habit: saved, .. } = access.habit(db, tutor.user, id)
  wording = change.over(saved.wording)
  reworded = Habit { ..saved, wording }
  if wording.title != saved.wording.title {
    if saved.has_standing_marks() {
      fail calls.invalid("A tutor has marked this habit, so its title stays.", field: "title")
    }

    others = access.habits_of(db, tutor.user, learner_id).filter(other => other.id != id)
    check_is_new(reworded, others, account.name_of(db, tutor.user, learner_id))
  }

  db.habits_for(tutor).put(id, state.wrapped(learner_id, reworded))
  wording
}

export mutation set_aside(staff: Staff, edit db: State, edit tx: Tx, id: Text) {
  spec is_valid = staff.role >= Role.tutor.rank()
    and (old db).saved_habit(id) is some(found)
    and ((old db).is_aside(id) or not retirement.meets_the_rule(found.habit.marks))
  claim succeeds == is_valid
  claim if succeeds { db.is_aside(id) and only_moves(db, old db, id) }
  claim if (old db).is_aside(id) { identical(db, old db) }

  tutor = Tutor.of_staff(staff)
  Found { learner_id, habit: saved, .. } = access.habit(db, tutor.user, id)
  if saved.is_aside() { return }
  if saved.is_retired() {
    fail calls.invalid("This habit has retired, so it can't be set aside.")
  }

  var moved = copy saved
  moved.moves.push(Move { kind: :set_aside, tutor_id: tx.user_id, at: tx.now })
  db.habits_for(tutor).put(id, state.wrapped(learner_id, moved))
}

export mutation bring_back(staff: Staff, edit db: State, edit tx: Tx, id: Text) {
  claim if (old db).saved_habit(id) is some(found) and (old db).is_enrolled(found.learner_id) {
    succeeds
      == (staff.role >= Role.tutor.rank()
        and (not (old db).is_aside(id) or (old db).count_at_large(found.learner_id) < 5))
  }

  claim if succeeds { not db.is_aside(id) and only_moves(db, old db, id) }
  claim if not (old db).is_aside(id) { identical(db, old db) }

  tutor = Tutor.of_staff(staff)
  Found { learner_id, habit: saved, .. } = access.habit(db, tutor.user, id)
  if not saved.is_aside() { return }
  check_has_place(db, tutor, learner_id)

  var moved = copy saved
  moved.moves.push(Move { kind: :brought_back, tutor_id: tx.user_id, at: tx.now })
  db.habits_for(tutor).put(id, state.wrapped(learner_id, moved))
}

// This is for a habit that was added by mistake.
export mutation remove(staff: Staff, edit db: State, id: Text) {
  tutor = Tutor.of_staff(staff)
  if access.habit(db, tutor.user, id).habit.has_standing_marks() {
    fail calls.invalid("A tutor has marked this habit, so it stays.")
  }

  db.habits_for(tutor).remove(id)
}

fn check_has_place(db: State, tutor: Tutor, learner_id: Str) {
  claim if succeeds { db.count_at_large(learner_id) < 5 }
  claim if db.is_enrolled(learner_id) and db.count_at_large(learner_id) < 5 { succeeds }

  own = access.habits_of(db, tutor.user, learner_id)
  proof state.counts_at_large_by_id(db, learner_id)
  prove own.count(found => found.habit.is_at_large())
    == own.map(found => found.id).count(id => db.is_at_large(id))
  if own.count(found => found.habit.is_at_large()) >= max_at_large {
    name = account.name_of(db, tutor.user, learner_id)
    fail calls.invalid("{name} has enough creatures at large. Retire one or set one aside first.")
  }
}

// A second copy of a habit would score twice for one mistake. Only a Bicho, which can stand for
// anything, may come more than once.
fn check_is_new(candidate: Habit, others: [Found], learner_name: Str) {
  claim succeeds == every other in others { not state.are_twins(candidate, other.habit) }

  title = title_key(candidate.wording.title)
  for Found { habit: other, .. } in others {
    is_same_creature = other.creature == candidate.creature and other.creature is not :bicho
    if is_same_creature or title_key(other.wording.title) == title {
      where_it_is = if other.is_aside() { ", set aside for later" } else { "" }
      fail calls.invalid("{learner_name} already has that habit{where_it_is}.")
    }
  }
}

// Nothing has changed but where this habit is, so every team has the same score.
spec fn only_moves(db: State, before: State, id: Text) -> Bool {
  db.differs_only_in_history(before, id)
    and db.saved_marks(id) == before.saved_marks(id)
    and every team_id: Text { db.count_retired(team_id) == before.count_retired(team_id) }
}
