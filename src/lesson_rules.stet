// What any change may do to the lessons. The retirement rule goes by lessons' numbers, and these
// make that the order in which a learner had them.
part of state

fn reopens_no_lesson(before: State, after: State) -> Bool {
  after.lessons.all_changes(before.lessons, (_, old_row, new_row) => {
    was = old_row else return true
    lesson = new_row else return false
    lesson.started_at == was.started_at and (lesson.is_ended or not was.is_ended)
  })
}

fn adds_learners_in_order(before: State, after: State, now: Moment) -> Bool {
  after.lessons.all_changes(before.lessons, (number, old_row, new_row) => {
    lesson = new_row else return true
    lesson.learner_ids.all(id => {
      (old_row is some(was) and was.learner_ids.has(id)) or fits_in(after, id, number, lesson, now)
    })
  })
}

// Of this lesson and any other of the learner's, the earlier is over.
fn fits_in(db: State, learner_id: Str, number: Int, lesson: Lesson, now: Moment) -> Bool {
  claim result == every other: Int {
    if db.attends(learner_id, other) and other != number {
      not if other < number { db.is_under_way(other, now) } else { lesson.is_under_way(now) }
    }
  }

  attended = db.lessons.all_with_key(it => it.learner, learner_id).to_list()
  attended.all(((other_number, other)) => {
    (other_number >= number or not other.is_under_way(now))
      and (other_number <= number or not lesson.is_under_way(now))
  })
}

fn keeps_learners_with_marks(before: State, after: State) -> Bool {
  after.lessons.all_changes(before.lessons, (number, old_row, _) => {
    was = old_row else return true
    was.learner_ids.all(id => is_on_roll(after, id, number) or not was_heard(after, id, number))
  })
}

// This reads every mark, so it's only for habits that arrive all at once, as they do at a start.
fn finds_every_marks_lesson(db: State) -> Bool {
  claim if result { db.has_lessons_for_marks() }

  db.habits.all().to_list().all(((_, stored)) => {
    inside(stored).marks.all(mark => mark.is_undone or is_on_roll(db, stored.owner, mark.lesson))
  })
}

fn is_on_roll(db: State, learner_id: Str, number: Int) -> Bool {
  claim result == db.attends(learner_id, number)

  db.lessons.get(number) is some(lesson) and lesson.learner_ids.has(learner_id)
}

fn was_heard(db: State, learner_id: Str, number: Int) -> Bool {
  claim result == any id: Text {
    db.saved_habit(id) is some(found)
      and found.learner_id == learner_id
      and any mark in found.habit.marks { mark.lesson == number and not mark.is_undone }
  }

  db.habits.all_with_key(it => it.learner, learner_id).to_list().any(((_, stored)) => {
    inside(stored).marks.any(mark => mark.lesson == number and not mark.is_undone)
  })
}

// ## What those keep true

pub spec fn State.attends(self, learner_id: Text, number: Int) -> Bool {
  @lessons.row(number) is some(lesson) and lesson.learner_ids.has(learner_id)
}

pub spec fn State.is_under_way(self, number: Int, now: Moment) -> Bool {
  @lessons.row(number) is some(lesson) and lesson.is_under_way(now)
}

// Only a learner's latest lesson can be under way.
pub spec fn State.is_in_order(self, now: Moment) -> Bool {
  every id: Text {
    every earlier: Int {
      every later: Int {
        if earlier < later and @attends(id, earlier) and @attends(id, later) {
          not @is_under_way(earlier, now)
        }
      }
    }
  }
}

pub spec fn State.has_lessons_for_marks(self) -> Bool {
  every id: Text {
    if @saved_habit(id) is some(found) {
      every mark in found.habit.marks { mark.is_undone or @attends(found.learner_id, mark.lesson) }
    }
  }
}

pub proof fn a_new_school_is_in_order(now: Moment) {
  claim State {}.is_in_order(now) and State {}.has_lessons_for_marks()
}

// So between changes, only a clock that's set back can put the lessons out of order.
pub proof fn lessons_stay_in_order(db: State, now: Moment, later: Moment) {
  require db.is_in_order(now) and now <= later
  claim db.is_in_order(later)
}
