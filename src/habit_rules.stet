// Which habits a learner may have. Only `State.rules` and `State.invariants` can call these, since
// they look inside every learner's habits.
part of state

fn keep_creatures_and_titles(before: State, after: State, edit tx: Tx) {
  kept_creatures = tx.keeps_rule("a habit keeps its creature", keeps_creatures(before, after))
  proved require kept_creatures
  kept_titles = tx.keeps_rule(
    "a habit keeps its title while any of its marks stands",
    keeps_marked_titles(before, after),
  )
  proved require kept_titles
}

// This isn't an invariant, since older data may have two titles that now count as the same.
fn guard_against_twins(before: State, after: State, edit tx: Tx) -> Bool {
  holds = adds_no_pair(before, after, are_twins)
  tx.guard_rule("a learner never has a habit twice", holds)
  holds
}

fn guard_places(before: State, after: State, edit tx: Tx) -> Bool {
  holds = fills_places_within_limit(before, after)
  tx.guard_rule(
    "a habit that's added at large or brought back leaves its learner with only a few at large",
    holds,
  )
  holds
}

// ## The checks behind them

fn keeps_creatures(before: State, after: State) -> Bool {
  after.habits.all_changes(before.habits, (_, old_row, new_row) => {
    (some(was), some(now)) = (old_row, new_row) else return true
    inside(was).creature == inside(now).creature
  })
}

// Marks are for the mistake that the title names. Under another, that mistake could score again.
fn keeps_marked_titles(before: State, after: State) -> Bool {
  after.habits.all_changes(before.habits, (_, old_row, new_row) => {
    (some(was), some(now)) = (old_row, new_row) else return true
    inside(was).wording.title == inside(now).wording.title
      or inside(was).marks.all(mark => mark.is_undone)
  })
}

// A relapse or an undo can take a learner past the limit, so this only looks at a habit that's new
// or was set aside.
fn fills_places_within_limit(before: State, after: State) -> Bool {
  after.habits.all_changes(before.habits, (_, old_row, new_row) => {
    stored = new_row else return true
    if old_row is some(was) and not inside(was).is_aside() { return true }
    not inside(stored).is_at_large() or places_filled(after, stored.owner) <= max_at_large
  })
}

fn places_filled(db: State, learner_id: Str) -> Int {
  claim result == db.count_at_large(learner_id)

  ids = db.habits.all_with_key(it => it.learner, learner_id).keys()
  proof same_members_sorted(ids, db.saved_habit_ids(learner_id), (a, b) => a < b)
  proof counts_at_large_by_id(db, learner_id)
  ids.count(id => db.habits.get(id) is some(stored) and inside(stored).is_at_large())
}

// A tap leaves a habit's creature and title alone, so it doesn't have to read the other habits.
fn adds_no_pair(before: State, after: State, are_pair: fn(Habit, Habit) -> Bool) -> Bool {
  after.habits.all_changes(before.habits, (id, old_row, new_row) => {
    stored = new_row else return true
    if old_row is some(was) and is_named_alike(was, stored) { return true }
    others = after.habits.all_with_key(it => it.learner, stored.owner).to_list()
    others.all(((other_id, other)) => other_id == id or not are_pair(inside(stored), inside(other)))
  })
}

fn is_named_alike(a: Private<Habit>, b: Private<Habit>) -> Bool {
  a.owner == b.owner
    and inside(a).creature == inside(b).creature
    and inside(a).wording.title == inside(b).wording.title
}

// `habits.check_is_new` doesn't call this, or a mistake here would change the code with the rule.
pub fn are_twins(a: Habit, b: Habit) -> Bool {
  are_one_creature(a, b) or habit.title_key(a.wording.title) == habit.title_key(b.wording.title)
}

fn are_one_creature(a: Habit, b: Habit) -> Bool {
  a.creature == b.creature and a.creature is not :bicho
}
