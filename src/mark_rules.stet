// What any change may do to a habit's marks. Only `State.rules` can call these, since they look
// inside every learner's habits.
import server/private_rows { Private }
import ./habit { Habit }
import ./retirement { Mark }
import ./state { State }

pub fn keeps_history(before: State, after: State) -> Bool {
  after.habits.all_changes(before.habits, (_, old_row, new_row) => keeps_marks(old_row, new_row))
}

pub fn changes_only_own_marks(before: State, after: State, user_id: Str) -> Bool {
  after.habits.all_changes(before.habits, (_, old_row, new_row) => {
    differs_only_in_own(marks_of(old_row), marks_of(new_row), user_id)
  })
}

pub fn adds_marks_in_lessons(before: State, after: State, now: Moment) -> Bool {
  after.habits.all_changes(before.habits, (_, old_row, new_row) => {
    stored = new_row else return true
    new_marks = added(marks_of(old_row), marks_of(new_row))
    new_marks.all(mark => is_attending(after, stored.owner, mark.lesson, now))
  })
}

// Each mark is still in its place, and the same except that it may now be undone. `before` is
// none for a habit that's being added, and `after` for one that's being removed.
fn keeps_marks(before: Private<Habit>?, after: Private<Habit>?) -> Bool {
  (old_marks, new_marks) = (marks_of(before), marks_of(after))
  if after is none { return old_marks.all(mark => mark.is_undone) }
  if before is not none and before?.owner != after?.owner { return false }

  for i, mark in old_marks {
    kept = new_marks.get(i) else return false
    if kept != mark and kept != (Mark { ..mark, is_undone: true }) { return false }
  }

  true
}

fn differs_only_in_own(old_marks: [Mark], new_marks: [Mark], user_id: Str) -> Bool {
  claim result
    == every i, mark in new_marks { old_marks.get(i) == some(mark) or mark.tutor_id == user_id }

  for i, mark in new_marks {
    if old_marks.get(i) != some(mark) and mark.tutor_id != user_id { return false }
  }

  true
}

fn added(old_marks: [Mark], new_marks: [Mark]) -> List<Mark> {
  new_marks[min(old_marks.size, new_marks.size)..]
}

fn is_attending(db: State, learner_id: Str, number: Int, now: Moment) -> Bool {
  db.lessons.get(number) is some(lesson)
    and lesson.is_under_way(now)
    and lesson.learner_ids.has(learner_id)
}

fn marks_of(row: Private<Habit>?) -> List<Mark> {
  stored = row else return []
  (stored.read(private_rows.read_as(stored.owner)) else panic("its owner can read it")).marks
}
