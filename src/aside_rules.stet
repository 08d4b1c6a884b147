// What any change may do about setting a habit aside. Only `State.rules` and `State.invariants` can
// call these, since they look inside every learner's habits.
part of state

fn keep_aside_rules(before: State, after: State, edit tx: Tx) {
  kept_aside_unmarked = tx.keeps_rule(
    "a habit that's set aside gains no clean mark",
    adds_no_clean_mark_aside(before, after),
  )
  proved require kept_aside_unmarked
  kept_moves = tx.keeps_rule(
    "a habit's history has who set it aside or brought it back, and when",
    records_moves(before, after, tx.user_id, tx.now),
  )
  proved require kept_moves
  kept_marks_in_moves = tx.keeps_rule(
    "setting a habit aside or bringing it back changes no mark",
    moves_without_marking(before, after),
  )
  proved require kept_marks_in_moves
}

// ## The checks behind them

// A start has no earlier rows, so there this tests every habit.
fn retires_none_aside(before: State, after: State) -> Bool {
  after.habits.all_changes(before.habits, (_, old_row, new_row) => {
    is_retired_aside(old_row) or not is_retired_aside(new_row)
  })
}

fn adds_no_clean_mark_aside(before: State, after: State) -> Bool {
  after.habits.all_changes(before.habits, (_, old_row, new_row) => {
    not (is_aside(old_row) or is_aside(new_row))
      or added(marks_of(old_row), marks_of(new_row)).all(mark => mark.kind is :slip)
  })
}

// Earlier moves stay, and a new one is the caller's and has the time of the change.
fn records_moves(before: State, after: State, user_id: Str, now: Moment) -> Bool {
  after.habits.all_changes(before.habits, (_, old_row, new_row) => {
    (old_moves, new_moves) = (moves_of(old_row), moves_of(new_row))
    if new_row is none or new_moves == old_moves { return true }
    move = new_moves.last() else return false
    new_moves == old_moves + [Move { kind: move.kind, tutor_id: user_id, at: now }]
      and is_aside(old_row) == (move.kind is not :set_aside)
  })
}

fn moves_without_marking(before: State, after: State) -> Bool {
  after.habits.all_changes(before.habits, (_, old_row, new_row) => {
    stored = new_row else return true
    if moves_of(new_row) == moves_of(old_row) { return true }
    if moves_of(new_row).last()?.kind == :retired_by_undo { return inside(stored).is_retired() }
    marks_of(new_row) == marks_of(old_row)
  })
}

fn is_aside(row: Private<Habit>?) -> Bool { row is some(stored) and inside(stored).is_aside() }

fn is_retired_aside(row: Private<Habit>?) -> Bool {
  is_aside(row) and retirement.is_retired(marks_of(row))
}

fn moves_of(row: Private<Habit>?) -> List<Move> {
  stored = row else return []
  inside(stored).moves
}
