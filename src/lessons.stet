// How tutors start a lesson, change who is in it, and end it. Any tutor may do each of these, since
// lessons are shared and people forget to end them.
part discard

import calls
import server/backend { Staff, Tx }
import ../share/refusals
import ./access { Found, Tutor }
import ./account
import ./habit { Habit, Move }
import ./retirement { LessonNumber, Mark }
import ./roles { Role }
import ./state { Lesson, State }

export mutation start(
  staff: Staff,
  edit db: State,
  edit tx: Tx,
  learner_ids: List<Text>,
) -> LessonNumber {
  // A check reads all of a learner's lessons, while every other save waits.
  claim before check_can_attend(_, _, id, _, _) { check_can_attend(learner_id: id) never called }

  if learner_ids.is_empty() { fail calls.invalid("Choose at least one learner.") }

  tutor = Tutor.of_staff(staff)
  number = next_number(db, tutor)
  var lesson = Lesson { tutor_id: tx.user_id, started_at: tx.now, learner_ids: [] }
  for id in learner_ids {
    invariant lesson.started_at == tx.now
      and every chosen in lesson.learner_ids { can_attend(db, chosen, number, tx.now) }
    invariant every checked: Text {
      lesson.learner_ids.has(checked) or check_can_attend(learner_id: checked) never called
    }

    if lesson.learner_ids.has(id) { continue }
    check_can_attend(db, tutor, id, number, tx.now)
    lesson.learner_ids.push(id)
  }

  db.lessons_for(tutor).insert(number, lesson)
  number
}

export mutation add_learner(
  staff: Staff,
  edit db: State,
  edit tx: Tx,
  number: LessonNumber,
  learner_id: Text,
) {
  tutor = Tutor.of_staff(staff)
  var lesson = find_under_way(db, tutor, number, tx.now)
  if lesson.learner_ids.has(learner_id) { return }
  check_can_attend(db, tutor, learner_id, number, tx.now)
  lesson.learner_ids.push(learner_id)
  db.lessons_for(tutor).put(number, lesson)
}

// This is for a learner who didn't come, or was picked by mistake.
export mutation take_out(
  staff: Staff,
  edit db: State,
  edit tx: Tx,
  number: LessonNumber,
  learner_id: Text,
) {
  tutor = Tutor.of_staff(staff)
  var lesson = find_under_way(db, tutor, number, tx.now)
  was_heard =
    access.habits_of(db, tutor.user, learner_id).any(found => found.habit.is_marked_in(number))

  if was_heard {
    fail calls.invalid(
      "{account.name_of(db, tutor.user, learner_id)} has marks in this lesson, so stays in it."
    )
  }

  lesson.learner_ids.retain(id => id != learner_id)
  db.lessons_for(tutor).put(number, lesson)
}

export mutation end(staff: Staff, edit db: State, number: LessonNumber) {
  tutor = Tutor.of_staff(staff)
  db.lessons_for(tutor).put(number, Lesson { ..find(db, tutor, number), is_ended: true })
}

pub fn next_number(db: State, tutor: Tutor) -> LessonNumber {
  claim every id: Text {
    every number: Int {
      if db.attends(id, number) { number < result }
    }
  }

  (db.lessons_for(tutor).all().reversed().limit(1).keys().first() else 0) + 1
}

// This leaves out anyone whose invitation has since been withdrawn.
pub fn learners_in(db: State, tutor: Tutor, lesson: Lesson) -> List<Text> {
  lesson.learner_ids.filter(id => db.learners_for(tutor).has(id))
}

pub fn find(db: State, tutor: Tutor, number: Int) -> Lesson {
  db.lessons_for(tutor).get(number) else fail calls.not_found("There's no such lesson.")
}

pub fn find_under_way(db: State, tutor: Tutor, number: Int, now: Moment) -> Lesson {
  lesson = find(db, tutor, number)
  if not db.is_under_way_for(tutor, number, now) {
    what_happened = if lesson.is_discarded { "was discarded" } else { "has ended" }
    fail calls.invalid("This lesson {what_happened}. Start a new one to carry on.")
  }

  lesson
}

// The lesson that a learner is in now.
pub fn current_of(db: State, tutor: Tutor, learner_id: Str, now: Moment) -> Lesson? {
  claim (result is none) == every number: Int {
    not (db.attends(learner_id, number) and db.is_under_way(number, now))
  }

  latest = try db.lessons_for(tutor).all_with_key(it => it.learner, learner_id).keys().max()
  if db.is_under_way_for(tutor, latest, now) { db.lessons_for(tutor).get(latest) } else { none }
}

// If two tutors each started a lesson for one conversation, it would count twice. And the
// retirement rule goes by lessons' numbers, so a learner has to attend them in order.
fn check_can_attend(db: State, tutor: Tutor, learner_id: Str, number: Int, now: Moment) {
  claim succeeds == can_attend(db, learner_id, number, now)

  learner =
    db.learners_for(tutor).get(learner_id) else fail calls.not_found("There's no such learner.")
  name = account.name_of(db, tutor.user, learner_id)
  if learner.has_left { fail calls.invalid("{name} has left the school.") }
  if current_of(db, tutor, learner_id, now) is some(current) {
    tutor_name = account.name_of(db, tutor.user, current.tutor_id)
    fail calls.invalid("{name} is in {tutor_name}'s lesson. Join that one, or end it first.")
  }

  attended = db.lessons_for(tutor).all_with_key(it => it.learner, learner_id).keys()
  if attended.any(other => other > number) {
    fail calls.invalid("{name} has had a lesson since this one began. Start a new one.")
  }
}

spec fn can_attend(db: State, learner_id: Text, number: Int, now: Moment) -> Bool {
  db.is_enrolled(learner_id) and every other: Int {
    if db.attends(learner_id, other) { other <= number and not db.is_under_way(other, now) }
  }
}
