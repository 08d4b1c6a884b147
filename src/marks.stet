// A tutor's taps. Changes are saved one at a time, so two taps at once each find the habit as the
// other left it.
import calls
import server/backend { Staff, Tx }
import ./access { Found, Tutor }
import ./account
import ./habit { Move }
import ./lessons
import ./retirement { LessonNumber, Mark, MarkKind }
import ./roles { Role }
import ./state { State }

pub type Effect = noted | retired | revived

// `position` is what to pass to `undo`.
pub data Receipt { position: Int, effect: Effect }

export mutation add(
  staff: Staff,
  edit db: State,
  edit tx: Tx,
  habit_id: Text,
  lesson: LessonNumber,
  kind: MarkKind,
) -> Receipt {
  spec is_valid = staff.role >= Role.tutor.rank()
    and (old db).saved_habit(habit_id) is some(found)
    and (old db).attends(found.learner_id, lesson)
    and (old db).is_under_way(lesson, old tx.now)
    and (kind is :slip or not (old db).is_aside(habit_id))
  claim succeeds == is_valid

  // Whatever the clock has done, one conversation can't be counted in two lessons.
  claim if succeeds and (old db).saved_habit(habit_id) is some(found) {
    every other: Int {
      if (old db).attends(found.learner_id, other) and other != lesson {
        other < lesson and not (old db).is_under_way(other, old tx.now)
      }
    }
  }

  // It's saved as asked, and nothing else changes.
  spec was = (old db).saved_marks(habit_id)
  claim if succeeds {
    db.saved_marks(habit_id)
        == was + [Mark { kind, tutor_id: old tx.user_id, lesson, at: old tx.now }]
      and db.saved_moves(habit_id) == (old db).saved_moves(habit_id)
      and db.differs_only_in_history(old db, habit_id)
  }

  claim if succeeds {
    result.position == was.size and describes(result.effect, was, db.saved_marks(habit_id))
  }

  // A clean use never wakes a creature, and a slip always does. Every change is proved to keep
  // `has_lessons_for_marks` true.
  claim if succeeds and kind is :clean { result.effect is not :revived }
  claim if succeeds and kind is :slip and (old db).has_lessons_for_marks() {
    not retirement.meets_the_rule(db.saved_marks(habit_id))
  }

  tutor = Tutor.of_staff(staff)
  Found { learner_id, habit: saved, .. } = access.habit(db, tutor.user, habit_id)
  if not lessons.find_under_way(db, tutor, lesson, tx.now).learner_ids.has(learner_id) {
    fail calls.invalid("{account.name_of(db, tutor.user, learner_id)} isn't in this lesson.")
  }

  if kind is :clean and saved.is_aside() {
    fail calls.invalid("This habit is set aside. Bring it back before you mark it clean.")
  }

  var marked = copy saved
  marked.marks.push(Mark { kind, tutor_id: tx.user_id, lesson, at: tx.now })
  db.habits_for(tutor).put(habit_id, state.wrapped(learner_id, marked))
  Receipt { position: saved.marks.size, effect: effect(saved.is_retired(), marked.is_retired()) }
}

// This works after the lesson has ended too, and a second try changes nothing. `only_if_latest` is
// for a button that means "my last tap", whose screen may have missed one.
export mutation undo(
  staff: Staff,
  edit db: State,
  edit tx: Tx,
  habit_id: Text,
  position: Int,
  only_if_latest: Bool = false,
) -> Effect {
  spec was = (old db).saved_marks(habit_id)
  claim succeeds
    == (staff.role >= Role.tutor.rank()
      and was.get(position)?.tutor_id == old tx.user_id
      and not (only_if_latest and has_later_tap(was, position)))
  claim if succeeds {
    db.saved_marks(habit_id)
        == was.with_item_at(position, Mark { ..was[position], is_undone: true })
      and db.differs_only_in_history(old db, habit_id)
  }

  // A habit that's set aside stays there, unless this retires it.
  spec moves = (old db).saved_moves(habit_id)
  claim if succeeds {
    if (old db).is_aside(habit_id) and retirement.meets_the_rule(db.saved_marks(habit_id)) {
      db.saved_moves(habit_id)
        == moves + [Move { kind: :retired_by_undo, tutor_id: old tx.user_id, at: old tx.now }]
    } else {
      db.saved_moves(habit_id) == moves
    }
  }

  claim if succeeds { describes(result, was, db.saved_marks(habit_id)) }

  tutor = Tutor.of_staff(staff)
  Found { learner_id, habit: saved, .. } = access.habit(db, tutor.user, habit_id)
  mark = saved.marks.get(position) else fail calls.not_found("There's no such mark.")
  if not access.may_undo(tx.user_id, mark) {
    fail calls.forbidden(
      "Only {account.name_of(db, tutor.user, mark.tutor_id)} can undo that mark."
    )
  }

  latest = latest_undoable(saved.marks, tx.user_id, mark.lesson)
  if only_if_latest and not mark.is_undone and latest != position {
    fail calls.invalid("You've tapped this habit again since then, so nothing was undone.")
  }

  var corrected = copy saved
  corrected.marks[position].is_undone = true
  corrected.leave_aside_if_retired(tx.user_id, tx.now)
  db.habits_for(tutor).put(habit_id, state.wrapped(learner_id, corrected))
  effect(saved.is_retired(), corrected.is_retired())
}

// The position of the mark that this tutor's Undo takes back in this lesson.
pub fn latest_undoable(all_marks: [Mark], user_id: Str, lesson: Int) -> Int? {
  all_marks.find_last_where(mark => mark.stands_in(lesson) and access.may_undo(user_id, mark))
}

pub table effect(was_retired: Bool, is_retired: Bool) -> Effect {
  false | true  => :retired
  true  | false => :revived
  _     | _     => :noted
}

// This mark stands, and so does a later one that its tutor made in the same lesson.
spec fn has_later_tap(marks: [Mark], position: Int) -> Bool {
  marks.get(position) is some(mark) and not mark.is_undone and any i, later in marks {
    i > position
      and later.tutor_id == mark.tutor_id
      and later.lesson == mark.lesson
      and not later.is_undone
  }
}

// What a tutor is told has to be what their tap or undo did to the score.
spec fn describes(told: Effect, before: [Mark], after: [Mark]) -> Bool {
  (was_retired, is_retired) = (retirement.meets_the_rule(before), retirement.meets_the_rule(after))
  (told is :retired) == (is_retired and not was_retired)
    and (told is :revived) == (was_retired and not is_retired)
}
