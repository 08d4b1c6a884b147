// How tutors start a lesson, change who is in it, and end it. Any tutor may do each of these, since
// lessons are shared and people forget to end them.
import calls
import server/backend { Staff, Tx, User }
import ./access
import ./account
import ./retirement { LessonNumber }
import ./state { Lesson, State }

export mutation start(
  _: Staff,
  edit db: State,
  edit tx: Tx,
  learner_ids: List<Text>,
) -> LessonNumber {
  if learner_ids.is_empty() { fail calls.invalid("Choose at least one learner.") }

  number = next_number(db)
  var lesson = Lesson { tutor_id: tx.user_id, started_at: tx.now, learner_ids: [] }
  for id in learner_ids {
    check_can_attend(db, id, number, tx.now)
    if not lesson.learner_ids.has(id) { lesson.learner_ids.push(id) }
  }

  db.lessons.insert(number, lesson)
  number
}

export mutation add_learner(
  _: Staff,
  edit db: State,
  edit tx: Tx,
  number: LessonNumber,
  learner_id: Text,
) {
  var lesson = under_way(db, number, tx.now)
  if lesson.learner_ids.has(learner_id) { return }
  check_can_attend(db, learner_id, number, tx.now)
  lesson.learner_ids.push(learner_id)
  db.lessons.put(number, lesson)
}

// This is for a learner who didn't come, or was picked by mistake.
export mutation take_out(
  staff: Staff,
  edit db: State,
  edit tx: Tx,
  number: LessonNumber,
  learner_id: Text,
) {
  var lesson = under_way(db, number, tx.now)
  was_heard = access.habits_of(db, User.of_staff(staff), learner_id).any(found => {
    found.habit.marks.any(mark => mark.lesson == number and not mark.is_undone)
  })

  if was_heard {
    fail calls.invalid(
      "{account.name_of(db, learner_id)} has marks in this lesson, so stays in it."
    )
  }

  lesson.learner_ids.retain(id => id != learner_id)
  db.lessons.put(number, lesson)
}

export mutation end(_: Staff, edit db: State, number: LessonNumber) {
  db.lessons.put(number, Lesson { ..find(db, number), is_ended: true })
}

pub fn next_number(db: State) -> LessonNumber {
  (db.lessons.all().reversed().limit(1).keys().first() else 0) + 1
}

// This leaves out anyone whose invitation has since been withdrawn.
pub fn learners_in(db: State, lesson: Lesson) -> List<Text> {
  lesson.learner_ids.filter(id => db.learners.has(id))
}

pub fn find(db: State, number: Int) -> Lesson {
  db.lessons.get(number) else fail calls.not_found("There's no such lesson.")
}

pub fn under_way(db: State, number: Int, now: Moment) -> Lesson {
  lesson = find(db, number)
  if not lesson.is_under_way(now) {
    fail calls.invalid("This lesson has ended. Start a new one to carry on.")
  }

  lesson
}

pub fn latest_of(db: State, learner_id: Str) -> (Int, Lesson)? {
  number = try db.lessons.all_with_key(it => it.learner, learner_id).keys().max()
  (number, try db.lessons.get(number))
}

// If two tutors each started a lesson for one conversation, it would count twice. And the
// retirement rule goes by lessons' numbers, so a learner has to attend them in order.
fn check_can_attend(db: State, learner_id: Str, number: Int, now: Moment) {
  learner = db.learners.get(learner_id) else fail calls.not_found("There's no such learner.")
  name = account.name_of(db, learner_id)
  if learner.has_left { fail calls.invalid("{name} has left the school.") }

  (latest_number, latest) = latest_of(db, learner_id) else return
  if latest.is_under_way(now) {
    tutor = account.name_of(db, latest.tutor_id)
    fail calls.invalid("{name} is in {tutor}'s lesson. Join that one, or end it first.")
  }

  if latest_number > number {
    fail calls.invalid("{name} has had a lesson since this one began. Start a new one.")
  }
}
