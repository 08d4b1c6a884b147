// A tutor's taps. Changes are saved one at a time, so two taps at once each find the habit as the
// other left it.
import calls
import server/backend { Staff, Tx }
import ./access { Found, Tutor }
import ./account
import ./lessons
import ./retirement { LessonNumber, Mark, MarkKind }
import ./state { State }

pub type Effect = noted | retired | revived

// `position` is what to pass to `undo`.
pub data Receipt { position: Int, effect: Effect }

export mutation add(
  staff: Staff,
  edit db: State,
  edit tx: Tx,
  habit_id: Text,
  lesson: LessonNumber,
  kind: MarkKind,
) -> Receipt {
  tutor = Tutor.of_staff(staff)
  Found { learner_id, habit: saved, .. } = access.habit(db, tutor.user, habit_id)
  if not lessons.under_way(db, tutor, lesson, tx.now).learner_ids.has(learner_id) {
    fail calls.invalid("{account.name_of(db, tutor.user, learner_id)} isn't in this lesson.")
  }

  var marked = copy saved
  marked.add_mark(Mark { kind, tutor_id: tx.user_id, lesson, at: tx.now })
  db.habits_for(tutor).put(habit_id, state.wrapped(learner_id, marked))
  Receipt { position: saved.marks.size, effect: effect(saved.is_retired(), marked.is_retired()) }
}

// This works after the lesson has ended too, and a second try changes nothing.
export mutation undo(
  staff: Staff,
  edit db: State,
  edit tx: Tx,
  habit_id: Text,
  position: Int,
) -> Effect {
  tutor = Tutor.of_staff(staff)
  Found { learner_id, habit: saved, .. } = access.habit(db, tutor.user, habit_id)
  mark = saved.marks.get(position) else fail calls.not_found("There's no such mark.")
  if not access.may_undo(tx.user_id, mark) {
    fail calls.forbidden(
      "Only {account.name_of(db, tutor.user, mark.tutor_id)} can undo that mark."
    )
  }

  var corrected = copy saved
  corrected.marks[position].is_undone = true
  db.habits_for(tutor).put(habit_id, state.wrapped(learner_id, corrected))
  effect(saved.is_retired(), corrected.is_retired())
}

pub table effect(was_retired: Bool, is_retired: Bool) -> Effect {
  false | true  => :retired
  true  | false => :revived
  _     | _     => :noted
}
