// What any change may do to the lessons. The retirement rule goes by lessons' numbers, and these
// make that the order in which a learner had them.
part of state

fn keep_past_lessons(before: State, after: State, edit tx: Tx) {
  kept_closed =
    tx.keeps_rule("a lesson is never reopened or removed", reopens_no_lesson(before, after))
  proved require kept_closed
}

fn keep_discarding_rule(before: State, after: State, edit tx: Tx) {
  kept_discards = tx.keeps_rule(
    "only the tutor who started a lesson discards it, while it's under way and for good",
    discards_only_own_lessons(before, after, tx.user_id, tx.now),
  )
  proved require kept_discards
}

fn guard_lesson_order(before: State, after: State, edit tx: Tx) -> Bool {
  holds = adds_learners_in_order(before, after, tx.now)
  tx.guard_rule("a learner is in one lesson at a time, and in order", holds)
  holds
}

// ## The checks behind them

fn reopens_no_lesson(before: State, after: State) -> Bool {
  after.lessons.all_changes(before.lessons, (_, old_row, new_row) => {
    was = old_row else return true
    lesson = new_row else return false
    lesson.started_at == was.started_at and (lesson.is_ended or not was.is_ended)
  })
}

fn discards_only_own_lessons(before: State, after: State, user_id: Str, now: Moment) -> Bool {
  after.lessons.all_changes(before.lessons, (number, old_row, new_row) => {
    lesson = new_row else return true
    was = old_row else return not lesson.is_discarded
    lesson.is_discarded == was.is_discarded
      or (was.tutor_id == user_id and is_under_way_by_lookup(before, number, now))
  })
}

fn adds_learners_in_order(before: State, after: State, now: Moment) -> Bool {
  after.lessons.all_changes(before.lessons, (number, old_row, new_row) => {
    lesson = new_row else return true
    lesson.learner_ids.all(id => {
      (old_row is some(was) and was.learner_ids.has(id)) or fits_in(before, after, id, number, now)
    })
  })
}

// Of this lesson and any other of the learner's, the earlier is over, and not just because they've
// now joined the later.
fn fits_in(before: State, after: State, learner_id: Str, number: Int, now: Moment) -> Bool {
  claim result == every other: Int {
    if after.attends(learner_id, other) and other != number {
      not if other < number {
        after.lesson_has_time_left(other, now) and before.is_under_way(other, now)
      } else {
        after.lesson_has_time_left(number, now)
      }
    }
  }

  has_time_left = after.lessons.get(number) is some(lesson) and lesson.has_time_left(now)
  attended = after.lessons.all_with_key(it => it.learner, learner_id).to_list()
  attended.all(((other_number, other)) => {
    (other_number >= number
        or not (other.has_time_left(now) and is_under_way_by_lookup(before, other_number, now)))
      and (other_number <= number or not has_time_left)
  })
}

fn keeps_learners_with_marks(before: State, after: State) -> Bool {
  after.lessons.all_changes(before.lessons, (number, old_row, _) => {
    was = old_row else return true
    was.learner_ids.all(
      id => attends_by_lookup(after, id, number) or not was_heard(after, id, number)
    )
  })
}

// This reads every mark, so it's only for habits that arrive all at once, as they do at a start.
fn finds_every_marks_lesson(db: State) -> Bool {
  claim if result { db.has_lessons_for_marks() }

  db.habits.all().to_list().all(((_, stored)) => {
    inside(stored).marks
      .all(mark => mark.is_undone or attends_by_lookup(db, stored.owner, mark.lesson))
  })
}

fn was_heard(db: State, learner_id: Str, number: Int) -> Bool {
  claim result == any id: Text {
    db.saved_habit(id) is some(found)
      and found.learner_id == learner_id
      and any mark in found.habit.marks { mark.lesson == number and not mark.is_undone }
  }

  db.habits.all_with_key(it => it.learner, learner_id).to_list().any(((_, stored)) => {
    inside(stored).marks.any(mark => mark.lesson == number and not mark.is_undone)
  })
}

// ## Looking up a lesson
// Code can't call a spec function. So each name that ends in `_by_lookup` is the code for the spec
// function below that has the rest of its name, and is proved to agree with it.

fn attends_by_lookup(db: State, learner_id: Str, number: Int) -> Bool {
  claim result == db.attends(learner_id, number)

  db.lessons.get(number) is some(lesson) and lesson.learner_ids.has(learner_id)
}

fn is_under_way_by_lookup(db: State, number: Int, now: Moment) -> Bool {
  claim result == db.is_under_way(number, now)

  lesson = db.lessons.get(number) else return false
  lesson.has_time_left(now) and lesson.learner_ids.all(id => {
    db.lessons.all_with_key(it => it.learner, id).keys().all(other => other <= number)
  })
}

// A learner still attends a lesson once it's over, so a new mark needs both.
fn attends_while_under_way(db: State, learner_id: Str, number: Int, now: Moment) -> Bool {
  is_under_way_by_lookup(db, number, now) and attends_by_lookup(db, learner_id, number)
}

// ## What the rules keep true

// Whether they're on the lesson's list, even if it's over.
pub spec fn State.attends(self, learner_id: Text, number: Int) -> Bool {
  @lessons.row(number) is some(lesson) and lesson.learner_ids.has(learner_id)
}

// A clock that's set back can give a lesson time again, so it's also over once any of its learners
// is in a later one.
pub spec fn State.is_under_way(self, number: Int, now: Moment) -> Bool {
  @lesson_has_time_left(number, now) and every id: Text {
    every other: Int {
      if @attends(id, number) and @attends(id, other) { other <= number }
    }
  }
}

pub spec fn State.started_by(self, number: Int, tutor_id: Text) -> Bool {
  @lessons.row(number)?.tutor_id == tutor_id
}

pub spec fn State.is_discarded(self, number: Int) -> Bool {
  @lessons.row(number)?.is_discarded == true
}

// Whether this is `before` with nothing changed but habits and this one lesson.
pub spec fn State.differs_only_in_habits_and(self, before: State, number: Int) -> Bool {
  identical(self, State { ..before, habits: @habits, lessons: @lessons })
    and @lessons.differs_only_at(before.lessons, number)
}

spec fn State.lesson_has_time_left(self, number: Int, now: Moment) -> Bool {
  @lessons.row(number) is some(lesson) and lesson.has_time_left(now)
}

pub spec fn State.has_lessons_for_marks(self) -> Bool {
  every id: Text {
    if @saved_habit(id) is some(found) {
      every mark in found.habit.marks { mark.is_undone or @attends(found.learner_id, mark.lesson) }
    }
  }
}

pub proof fn a_new_school_has_lessons_for_marks() { claim State {}.has_lessons_for_marks() }

// A mark that's undone is no part of the retirement rule, and so of no score.
pub proof fn nothing_counts_in_a_discarded_lesson(db: State, number: Int, now: Moment) {
  require db.has_lessons_for_marks() and db.is_discarded(number)
  claim not db.is_under_way(number, now) and every id: Text { not db.attends(id, number) }
  claim every id: Text {
    every mark in db.saved_marks(id) { mark.lesson != number or mark.is_undone }
  }
}
