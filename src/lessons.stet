// How tutors start a lesson, change who is in it, and end it. Any tutor may do each of these, since
// lessons are shared and people forget to end them. Only the one who started it may discard it.
import calls
import server/backend { Staff, Tx }
import ./access { Found, Tutor }
import ./account
import ./habit { Habit, Move }
import ./retirement { LessonNumber, Mark }
import ./roles { Role }
import ./state { Lesson, State }

export mutation start(
  staff: Staff,
  edit db: State,
  edit tx: Tx,
  learner_ids: List<Text>,
) -> LessonNumber {
  // A check reads all of a learner's lessons, while every other save waits.
  claim before check_can_attend(_, _, id, _, _) { check_can_attend(learner_id: id) never called }

  if learner_ids.is_empty() { fail calls.invalid("Choose at least one learner.") }

  tutor = Tutor.of_staff(staff)
  number = next_number(db, tutor)
  var lesson = Lesson { tutor_id: tx.user_id, started_at: tx.now, learner_ids: [] }
  for id in learner_ids {
    invariant lesson.started_at == tx.now
      and every chosen in lesson.learner_ids { can_attend(db, chosen, number, tx.now) }
    invariant every checked: Text {
      lesson.learner_ids.has(checked) or check_can_attend(learner_id: checked) never called
    }

    if lesson.learner_ids.has(id) { continue }
    check_can_attend(db, tutor, id, number, tx.now)
    lesson.learner_ids.push(id)
  }

  db.lessons_for(tutor).insert(number, lesson)
  number
}

export mutation add_learner(
  staff: Staff,
  edit db: State,
  edit tx: Tx,
  number: LessonNumber,
  learner_id: Text,
) {
  tutor = Tutor.of_staff(staff)
  var lesson = under_way(db, tutor, number, tx.now)
  if lesson.learner_ids.has(learner_id) { return }
  check_can_attend(db, tutor, learner_id, number, tx.now)
  lesson.learner_ids.push(learner_id)
  db.lessons_for(tutor).put(number, lesson)
}

// This is for a learner who didn't come, or was picked by mistake.
export mutation take_out(
  staff: Staff,
  edit db: State,
  edit tx: Tx,
  number: LessonNumber,
  learner_id: Text,
) {
  tutor = Tutor.of_staff(staff)
  var lesson = under_way(db, tutor, number, tx.now)
  was_heard = access.habits_of(db, tutor.user, learner_id).any(found => {
    found.habit.marks.any(mark => mark.lesson == number and not mark.is_undone)
  })

  if was_heard {
    fail calls.invalid(
      "{account.name_of(db, tutor.user, learner_id)} has marks in this lesson, so stays in it."
    )
  }

  lesson.learner_ids.retain(id => id != learner_id)
  db.lessons_for(tutor).put(number, lesson)
}

export mutation end(staff: Staff, edit db: State, number: LessonNumber) {
  tutor = Tutor.of_staff(staff)
  db.lessons_for(tutor).put(number, Lesson { ..find(db, tutor, number), is_ended: true })
}

// This is for a lesson that was started by mistake. A second try changes nothing.
export mutation discard(staff: Staff, edit db: State, edit tx: Tx, number: LessonNumber) {
  // Every change is proved to keep `has_lessons_for_marks` true.
  spec is_valid = staff.role >= Role.tutor.rank()
    and (old db).started_by(number, old tx.user_id)
    and ((old db).is_discarded(number)
      or ((old db).is_under_way(number, old tx.now)
        and has_only_marks_of(old db, number, old tx.user_id)))
  claim if (old db).has_lessons_for_marks() { succeeds == is_valid }
  claim if fails or (old db).is_discarded(number) { identical(db, old db) }

  claim if succeeds {
    db.is_discarded(number) and db.differs_only_in_habits_and(old db, number)
  }

  claim if succeeds and (old db).has_lessons_for_marks() {
    every id: Text {
      if (old db).saved_habit(id) is some(was) {
        db.saved_habit(id) is some(now)
          and now.learner_id == was.learner_id
          and is_undone_as(was.habit, now.habit, number, old tx.user_id, old tx.now)
      } else {
        db.saved_habit(id) is none
      }
    }
  }

  // It can't touch a colleague's mark, or one from another lesson.
  claim every id: Text {
    every i, mark in (old db).saved_marks(id) {
      if mark.lesson != number or mark.tutor_id != old tx.user_id {
        db.saved_marks(id).get(i) == some(mark)
      }
    }
  }

  tutor = Tutor.of_staff(staff)
  lesson = find(db, tutor, number)
  if not access.may_discard(tx.user_id, lesson) {
    starter = account.name_of(db, tutor.user, lesson.tutor_id)
    fail calls.forbidden("Only {starter}, who started this lesson, can discard it.")
  }

  if lesson.is_discarded { return }
  if not db.is_under_way_for(tutor, number, tx.now) {
    fail calls.invalid("This lesson has ended, so it can't be discarded.")
  }

  marked = habits_marked_in(db, tutor, lesson, number)
  check_can_undo(db, tutor, tx.user_id, marked, number)
  undo_marks(edit db, tutor, marked, number, tx.user_id, tx.now)
  db.lessons_for(tutor)
    .put(number, Lesson { ..lesson, learner_ids: [], is_ended: true, is_discarded: true })
}

// The habits that have a mark standing in this lesson.
fn habits_marked_in(db: State, tutor: Tutor, lesson: Lesson, number: Int) -> List<Found> {
  claim succeeds and every found in result {
    identical(db.saved_habit(found.id), some(found))
      and lesson.learner_ids.has(found.learner_id)
      and any mark in found.habit.marks { mark.stands_in(number) }
  }

  claim succeeds and every id: Text {
    if db.saved_habit(id) is some(saved)
        and lesson.learner_ids.has(saved.learner_id)
        and any mark in saved.habit.marks { mark.stands_in(number) } {
      any found in result { found.id == id }
    }
  }

  ids = lesson.learner_ids.flat_map(learner_id => db.habit_ids_seen_by(tutor.user, learner_id))
  prove every id: Text {
    if db.saved_habit(id) is some(saved) and lesson.learner_ids.has(saved.learner_id) {
      ids.has(id)
    }
  }

  ids
    .map(id => access.habit(db, tutor.user, id))
    .filter(found => found.habit.marks.any(mark => mark.stands_in(number)))
}

// Starting a lesson gives a tutor no right to undo a colleague's marks in it.
fn check_can_undo(db: State, tutor: Tutor, user_id: Str, marked: [Found], number: Int) {
  claim succeeds == every found in marked {
    every mark in found.habit.marks {
      if mark.stands_in(number) { mark.tutor_id == user_id }
    }
  }

  for found in marked {
    for mark in found.habit.marks {
      if mark.stands_in(number) and not access.may_undo(user_id, mark) {
        colleague = account.name_of(db, tutor.user, mark.tutor_id)
        fail calls.invalid(
          "{colleague} has marks in this lesson. It can't be discarded until {colleague} undoes them."
        )
      }
    }
  }
}

fn undo_marks(
  edit db: State,
  tutor: Tutor,
  marked: [Found],
  number: Int,
  user_id: Str,
  now: Moment,
) {
  proved require every found in marked {
    identical(db.saved_habit(found.id), some(found))
      and any mark in found.habit.marks { mark.stands_in(number) }
  }

  claim db.differs_only_in_habits(old db, id => any found in marked { found.id == id })
  claim every found in marked {
    db.saved_habit(found.id) is some(saved)
      and saved.learner_id == found.learner_id
      and is_undone_as(found.habit, saved.habit, number, user_id, now)
  }

  for done, Found { id, learner_id, habit: saved } in marked {
    invariant db.differs_only_in_habits(old db, other => any i in 0..done { marked[i].id == other })
    invariant every i in 0..done {
      db.saved_habit(marked[i].id) is some(found)
        and found.learner_id == marked[i].learner_id
        and is_undone_as(marked[i].habit, found.habit, number, user_id, now)
    }

    corrected = with_lesson_undone(saved, number, user_id, now)
    db.habits_for(tutor).put(id, state.wrapped(learner_id, corrected))
  }
}

fn with_lesson_undone(saved: Habit, number: Int, user_id: Str, now: Moment) -> Habit {
  claim if any mark in saved.marks { mark.stands_in(number) } {
    is_undone_as(saved, result, number, user_id, now)
  }

  var corrected = copy saved
  for edit mark in corrected.marks {
    if mark.lesson == number { mark.is_undone = true }
  }

  // This comes last, or a habit could look retired by a Clean that's about to be undone too.
  corrected.leave_aside_if_retired(user_id, now)
  corrected
}

pub fn next_number(db: State, tutor: Tutor) -> LessonNumber {
  claim every id: Text {
    every number: Int {
      if db.attends(id, number) { number < result }
    }
  }

  (db.lessons_for(tutor).all().reversed().limit(1).keys().first() else 0) + 1
}

// This leaves out anyone whose invitation has since been withdrawn.
pub fn learners_in(db: State, tutor: Tutor, lesson: Lesson) -> List<Text> {
  lesson.learner_ids.filter(id => db.learners_for(tutor).has(id))
}

pub fn find(db: State, tutor: Tutor, number: Int) -> Lesson {
  db.lessons_for(tutor).get(number) else fail calls.not_found("There's no such lesson.")
}

pub fn under_way(db: State, tutor: Tutor, number: Int, now: Moment) -> Lesson {
  lesson = find(db, tutor, number)
  if not db.is_under_way_for(tutor, number, now) {
    what_happened = if lesson.is_discarded { "was discarded" } else { "has ended" }
    fail calls.invalid("This lesson {what_happened}. Start a new one to carry on.")
  }

  lesson
}

// The lesson that a learner is in now.
pub fn current_of(db: State, tutor: Tutor, learner_id: Str, now: Moment) -> Lesson? {
  claim (result is none) == every number: Int {
    not (db.attends(learner_id, number) and db.is_under_way(number, now))
  }

  latest = try db.lessons_for(tutor).all_with_key(it => it.learner, learner_id).keys().max()
  if db.is_under_way_for(tutor, latest, now) { db.lessons_for(tutor).get(latest) } else { none }
}

// If two tutors each started a lesson for one conversation, it would count twice. And the
// retirement rule goes by lessons' numbers, so a learner has to attend them in order.
fn check_can_attend(db: State, tutor: Tutor, learner_id: Str, number: Int, now: Moment) {
  claim succeeds == can_attend(db, learner_id, number, now)

  learner =
    db.learners_for(tutor).get(learner_id) else fail calls.not_found("There's no such learner.")
  name = account.name_of(db, tutor.user, learner_id)
  if learner.has_left { fail calls.invalid("{name} has left the school.") }
  if current_of(db, tutor, learner_id, now) is some(current) {
    tutor_name = account.name_of(db, tutor.user, current.tutor_id)
    fail calls.invalid("{name} is in {tutor_name}'s lesson. Join that one, or end it first.")
  }

  attended = db.lessons_for(tutor).all_with_key(it => it.learner, learner_id).keys()
  if attended.any(other => other > number) {
    fail calls.invalid("{name} has had a lesson since this one began. Start a new one.")
  }
}

spec fn can_attend(db: State, learner_id: Text, number: Int, now: Moment) -> Bool {
  db.is_enrolled(learner_id) and every other: Int {
    if db.attends(learner_id, other) { other <= number and not db.is_under_way(other, now) }
  }
}

spec fn has_only_marks_of(db: State, number: Int, tutor_id: Text) -> Bool {
  every id: Text {
    every mark in db.saved_marks(id) {
      mark.lesson != number or mark.is_undone or mark.tutor_id == tutor_id
    }
  }
}

// The lesson's marks are undone. Nothing else changes, unless that retires a habit that's set
// aside.
spec fn is_undone_as(was: Habit, now: Habit, number: Int, tutor_id: Text, at: Moment) -> Bool {
  retires_from_aside = was.is_aside()
    and retirement.meets_the_rule(now.marks)
    and any mark in was.marks { mark.lesson == number and not mark.is_undone }
  moved = was.moves + [Move { kind: :retired_by_undo, tutor_id, at }]
  now.creature == was.creature
    and now.wording == was.wording
    and (if retires_from_aside { now.moves == moved } else { now.moves == was.moves })
    and now.marks.size == was.marks.size
    and every i, mark in was.marks {
      now.marks[i] == (Mark { ..mark, is_undone: mark.is_undone or mark.lesson == number })
    }
}
