// What any change may do to people and teams. Each rule compares the State before a change with the
// State after it.
part of state

fn keep_permissions(before: State, after: State, edit tx: Tx) {
  (is_tutor, is_head) = (tx.role >= Role.tutor.rank(), tx.role >= Role.head.rank())
  kept_names = tx.keeps_rule(
    "only the head tutor sets someone else's name",
    is_head or sets_only_own_name(before, after, tx.user_id),
  )
  proved require kept_names
  kept_teams =
    tx.keeps_rule("only the head tutor changes the teams", is_head or has_same_teams(before, after))
  proved require kept_teams
  kept_wall = tx.keeps_rule(
    "only the head tutor changes the wall link",
    is_head or after.wall_code == before.wall_code,
  )
  proved require kept_wall
  kept_habits = tx.keeps_rule(
    "a learner never changes a habit or a lesson",
    is_tutor or has_same_habits_and_lessons(before, after),
  )
  proved require kept_habits
}

const never_mixes: Literal = "the sample school never mixes with a real one"

fn guard_accounts(before: State, after: State, edit tx: Tx) {
  tx.guard_rule("a tutor never becomes a learner", enrolls_no_tutor(before, after, tx))
  tx.guard_rule("a learner never becomes a tutor", promotes_no_learner(after, tx))
  tx.guard_rule(never_mixes, keeps_real_learners_out_of_sample(before, after))
  tx.guard_rule("a sample account never outranks a tutor", keeps_sample_accounts_low(after, tx))
}

fn guard_sample_list(before: State, after: State, edit tx: Tx) {
  tx.guard_rule(never_mixes, after.sample_accounts == before.sample_accounts)
}

// ## The checks behind them

fn sets_only_own_name(before: State, after: State, user_id: Str) -> Bool {
  after.names.all_changes(before.names, (id, _, _) => id == user_id)
}

fn has_same_teams(before: State, after: State) -> Bool {
  after.teams.all_changes(before.teams, (_, _, _) => false)
    and after.learners.all_changes(before.learners, (_, _, _) => false)
}

fn has_same_habits_and_lessons(before: State, after: State) -> Bool {
  after.habits.all_changes(before.habits, (_, _, _) => false)
    and after.lessons.all_changes(before.lessons, (_, _, _) => false)
}

fn promotes_no_learner(after: State, tx: Tx) -> Bool {
  tx.members.new_roles()
    .all(given => given.role == Role.learner.rank() or not after.learners.has(given.id))
}

fn enrolls_no_tutor(before: State, after: State, tx: Tx) -> Bool {
  after.learners.all_changes(before.learners, (id, _, _) => {
    not after.learners.has(id) or (tx.members.get(id)?.role else 0) < Role.tutor.rank()
  })
}

fn keeps_real_learners_out_of_sample(before: State, after: State) -> Bool {
  not after.is_sample()
    or after.learners.all_changes(before.learners, (id, _, _) => after.sample_accounts.has(id))
}

// Their password is shared. All that a tutor can change goes when the sample is cleared, but an
// account that a head tutor invites or disables stays that way.
fn keeps_sample_accounts_low(after: State, tx: Tx) -> Bool {
  tx.members.new_roles()
    .all(given => given.role <= Role.tutor.rank() or not after.sample_accounts.has(given.id))
}

// A reference can be broken by saving the row that has it, or by removing the row that it names.
fn learners_have_teams(before: State, after: State) -> Bool {
  State { teams, learners, .. } = after
  learners.all_new_values(before.learners, learner => learner.team_id, id => teams.has(id))
    and teams.all_changes(before.teams, (id, _, _) => {
      teams.has(id) or learners.count_by(it => it.team, id) == 0
    })
}

fn habits_have_learners(before: State, after: State) -> Bool {
  State { learners, habits, .. } = after
  habits.all_new_values(before.habits, stored => stored.owner, id => learners.has(id))
    and learners.all_changes(before.learners, (id, _, _) => {
      learners.has(id) or habits.count_by(it => it.learner, id) == 0
    })
}
