// How the tutor who started a lesson by mistake discards it, which undoes its marks. This is a part
// of lessons so that its route is /_calls/lessons/discard.
part of lessons

// A second try changes nothing.
export mutation discard(staff: Staff, edit db: State, edit tx: Tx, number: LessonNumber) {
  // Every change is proved to keep `has_lessons_for_marks` true.
  spec is_valid = staff.role >= Role.tutor.rank()
    and (old db).started_by(number, old tx.user_id)
    and ((old db).is_discarded(number)
      or ((old db).is_under_way(number, old tx.now)
        and has_only_marks_of(old db, number, old tx.user_id)))
  claim if (old db).has_lessons_for_marks() { succeeds == is_valid }
  claim if fails or (old db).is_discarded(number) { identical(db, old db) }

  claim if succeeds {
    db.is_discarded(number) and db.differs_only_in_habits_and(old db, number)
  }

  claim if succeeds and (old db).has_lessons_for_marks() {
    every id: Text {
      if (old db).saved_habit(id) is some(was) {
        db.saved_habit(id) is some(now)
          and now.learner_id == was.learner_id
          and is_undone_as(was.habit, now.habit, number, old tx.user_id, old tx.now)
      } else {
        db.saved_habit(id) is none
      }
    }
  }

  // It can't touch a colleague's mark, or one from another lesson.
  claim every id: Text {
    every i, mark in (old db).saved_marks(id) {
      if mark.lesson != number or mark.tutor_id != old tx.user_id {
        db.saved_marks(id).get(i) == some(mark)
      }
    }
  }

  tutor = Tutor.of_staff(staff)
  lesson = find(db, tutor, number)
  if not access.may_discard(tx.user_id, lesson) {
    starter = account.name_of(db, tutor.user, lesson.tutor_id)
    fail calls.forbidden("Only {starter}, who started this lesson, can discard it.")
  }

  if lesson.is_discarded { return }
  if not db.is_under_way_for(tutor, number, tx.now) {
    fail calls.invalid("This lesson has ended, so it can't be discarded.")
  }

  marked = habits_marked_in(db, tutor, lesson, number)
  check_can_undo(db, tutor, tx.user_id, marked, number)
  undo_marks(edit db, tutor, marked, number, tx.user_id, tx.now)
  db.lessons_for(tutor)
    .put(number, Lesson { ..lesson, learner_ids: [], is_ended: true, is_discarded: true })
}

// The habits that have a mark standing in this lesson.
fn habits_marked_in(db: State, tutor: Tutor, lesson: Lesson, number: Int) -> List<Found> {
  claim succeeds and every found in result {
    identical(db.saved_habit(found.id), some(found))
      and lesson.learner_ids.has(found.learner_id)
      and any mark in found.habit.marks { mark.stands_in(number) }
  }

  claim succeeds and every id: Text {
    if db.saved_habit(id) is some(saved)
        and lesson.learner_ids.has(saved.learner_id)
        and any mark in saved.habit.marks { mark.stands_in(number) } {
      any found in result { found.id == id }
    }
  }

  ids = lesson.learner_ids.flat_map(learner_id => db.habit_ids_seen_by(tutor.user, learner_id))
  prove every id: Text {
    if db.saved_habit(id) is some(saved) and lesson.learner_ids.has(saved.learner_id) {
      ids.has(id)
    }
  }

  ids.map(id => access.habit(db, tutor.user, id)).filter(found => found.habit.is_marked_in(number))
}

// Starting a lesson gives a tutor no right to undo a colleague's marks in it.
fn check_can_undo(db: State, tutor: Tutor, user_id: Str, marked: [Found], number: Int) {
  claim succeeds == every found in marked {
    every mark in found.habit.marks {
      if mark.stands_in(number) { mark.tutor_id == user_id }
    }
  }

  for found in marked {
    for mark in found.habit.marks {
      if mark.stands_in(number) and not access.may_undo(user_id, mark) {
        colleague = account.name_of(db, tutor.user, mark.tutor_id)
        fail calls.invalid(refusals.has_colleagues_marks(colleague))
      }
    }
  }
}

fn undo_marks(
  edit db: State,
  tutor: Tutor,
  marked: [Found],
  number: Int,
  user_id: Str,
  now: Moment,
) {
  proved require every found in marked {
    identical(db.saved_habit(found.id), some(found))
      and any mark in found.habit.marks { mark.stands_in(number) }
  }

  claim db.differs_only_in_habits(old db, id => any found in marked { found.id == id })
  claim every found in marked {
    db.saved_habit(found.id) is some(saved)
      and saved.learner_id == found.learner_id
      and is_undone_as(found.habit, saved.habit, number, user_id, now)
  }

  for done, Found { id, learner_id, habit: saved } in marked {
    invariant db.differs_only_in_habits(old db, other => any i in 0..done { marked[i].id == other })
    invariant every i in 0..done {
      db.saved_habit(marked[i].id) is some(found)
        and found.learner_id == marked[i].learner_id
        and is_undone_as(marked[i].habit, found.habit, number, user_id, now)
    }

    corrected = with_lesson_undone(saved, number, user_id, now)
    db.habits_for(tutor).put(id, state.wrapped(learner_id, corrected))
  }
}

fn with_lesson_undone(saved: Habit, number: Int, user_id: Str, now: Moment) -> Habit {
  claim if any mark in saved.marks { mark.stands_in(number) } {
    is_undone_as(saved, result, number, user_id, now)
  }

  var corrected = copy saved
  for edit mark in corrected.marks {
    if mark.lesson == number { mark.is_undone = true }
  }

  // This comes last, or a habit could look retired by a Clean that's about to be undone too.
  corrected.leave_aside_if_retired(user_id, now)
  corrected
}

// ## For the claims

spec fn has_only_marks_of(db: State, number: Int, tutor_id: Text) -> Bool {
  every id: Text {
    every mark in db.saved_marks(id) {
      mark.lesson != number or mark.is_undone or mark.tutor_id == tutor_id
    }
  }
}

// The lesson's marks are undone. Nothing else changes, unless that retires a habit that's set
// aside.
spec fn is_undone_as(was: Habit, now: Habit, number: Int, tutor_id: Text, at: Moment) -> Bool {
  retires_from_aside = was.is_aside()
    and retirement.meets_the_rule(now.marks)
    and any mark in was.marks { mark.lesson == number and not mark.is_undone }
  moved = was.moves + [Move { kind: :retired_by_undo, tutor_id, at }]
  now.creature == was.creature
    and now.wording == was.wording
    and (if retires_from_aside { now.moves == moved } else { now.moves == was.moves })
    and now.marks.size == was.marks.size
    and every i, mark in was.marks {
      now.marks[i] == (Mark { ..mark, is_undone: mark.is_undone or mark.lesson == number })
    }
}
