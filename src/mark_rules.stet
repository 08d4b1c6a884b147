// What any change may do to a habit's marks. Only `State.rules` can call these, since they look
// inside every learner's habits. In each, `before` is none for a habit that's being added, and
// `after` is none for one that's being removed.
import server/private_rows { Private }
import ./habit { Habit }
import ./retirement { Mark }
import ./state { State }

// Each mark is still in its place, and the same except that it may now be undone.
pub fn keeps_history(before: Private<Habit>?, after: Private<Habit>?) -> Bool {
  (old_marks, new_marks) = (marks_of(before), marks_of(after))
  if after is none { return old_marks.all(mark => mark.is_undone) }
  if before is not none and before?.owner != after?.owner { return false }

  for i, mark in old_marks {
    kept = new_marks.get(i) else return false
    if kept != mark and kept != (Mark { ..mark, is_undone: true }) { return false }
  }

  true
}

pub fn changes_only_own_marks(
  before: Private<Habit>?,
  after: Private<Habit>?,
  user_id: Str,
) -> Bool {
  old_marks = marks_of(before)
  for i, mark in marks_of(after) {
    if old_marks.get(i) != some(mark) and mark.tutor_id != user_id { return false }
  }

  true
}

pub fn adds_marks_in_lessons(
  before: Private<Habit>?,
  after: Private<Habit>?,
  db: State,
  now: Moment,
) -> Bool {
  stored = after else return true
  old_count = marks_of(before).size
  for i, mark in marks_of(after) {
    if i < old_count { continue }
    lesson = db.lessons.get(mark.lesson) else return false
    if not (lesson.is_under_way(now) and lesson.learner_ids.has(stored.owner)) { return false }
  }

  true
}

fn marks_of(row: Private<Habit>?) -> List<Mark> {
  stored = row else return []
  (stored.read(private_rows.read_as(stored.owner)) else panic("its owner can read it")).marks
}
