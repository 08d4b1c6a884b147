// What any change may do to a habit's marks. Only `State.rules` can call these, since they look
// inside every learner's habits.
part of state

fn keep_past_marks(before: State, after: State, edit tx: Tx) {
  kept_history = tx.keeps_rule("a habit's history is never rewritten", keeps_history(before, after))
  proved require kept_history
}

fn keep_marking_rules(before: State, after: State, edit tx: Tx) {
  kept_own_marks = tx.keeps_rule(
    "a tutor makes and undoes only their own marks",
    changes_only_own_marks(before, after, tx.user_id),
  )
  proved require kept_own_marks
  kept_in_lessons = tx.keeps_rule(
    "a mark is made during the learner's lesson",
    adds_marks_in_lessons(before, after, tx.now),
  )
  proved require kept_in_lessons
  kept_times =
    tx.keeps_rule("a mark has the time of its tap", dates_new_marks(before, after, tx.now))
  proved require kept_times
}

// ## The checks behind them

fn keeps_history(before: State, after: State) -> Bool {
  after.habits.all_changes(before.habits, (_, old_row, new_row) => keeps_marks(old_row, new_row))
}

fn changes_only_own_marks(before: State, after: State, user_id: Str) -> Bool {
  after.habits.all_changes(before.habits, (_, old_row, new_row) => {
    differs_only_in_own(marks_of(old_row), marks_of(new_row), user_id)
  })
}

fn adds_marks_in_lessons(before: State, after: State, now: Moment) -> Bool {
  after.habits.all_changes(before.habits, (_, old_row, new_row) => {
    stored = new_row else return true
    new_marks = added(marks_of(old_row), marks_of(new_row))
    new_marks.all(mark => attends_while_under_way(after, stored.owner, mark.lesson, now))
  })
}

fn dates_new_marks(before: State, after: State, now: Moment) -> Bool {
  after.habits.all_changes(before.habits, (_, old_row, new_row) => {
    added(marks_of(old_row), marks_of(new_row)).all(mark => mark.at == now)
  })
}

// Each mark is still in its place, and the same except that it may now be undone. `before` is
// none for a habit that's being added, and `after` for one that's being removed.
fn keeps_marks(before: Private<Habit>?, after: Private<Habit>?) -> Bool {
  (old_marks, new_marks) = (marks_of(before), marks_of(after))
  if after is none { return old_marks.all(mark => mark.is_undone) }
  if before is some(was) and after is some(now) and was.owner != now.owner { return false }

  differs_only_by_undos(old_marks, new_marks)
}

fn differs_only_by_undos(old_marks: [Mark], new_marks: [Mark]) -> Bool {
  old_marks.size <= new_marks.size and every i, mark in old_marks { is_kept_as(mark, new_marks[i]) }
}

fn is_kept_as(mark: Mark, kept: Mark) -> Bool {
  // A new field won't compile until it's listed here.
  Mark { kind, tutor_id, lesson, at, is_undone } = kept
  kind == mark.kind
    and tutor_id == mark.tutor_id
    and lesson == mark.lesson
    and at == mark.at
    and (is_undone or not mark.is_undone)
}

fn differs_only_in_own(old_marks: [Mark], new_marks: [Mark], user_id: Str) -> Bool {
  claim result
    == every i, mark in new_marks { old_marks.get(i) == some(mark) or mark.tutor_id == user_id }

  for i, mark in new_marks {
    if old_marks.get(i) != some(mark) and mark.tutor_id != user_id { return false }
  }

  true
}

fn added(old_marks: [Mark], new_marks: [Mark]) -> List<Mark> {
  new_marks[min(old_marks.size, new_marks.size)..]
}

fn marks_of(row: Private<Habit>?) -> List<Mark> {
  claim if row is some(stored) {
    identical(result, habit_in(stored).marks)
  } else {
    result.is_empty()
  }

  stored = row else return []
  inside(stored).marks
}
