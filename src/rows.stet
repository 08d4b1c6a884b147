// The only ways to the tables that are about people. A tutor gets each table whole. Anyone else
// gets only what the functions below them give, so a query that forgets a check doesn't compile.
part of state

// ## For tutors

pub fn State.names_for(self, _tutor: Tutor) -> edit store.Table<Text, UserName> { @names }

pub fn State.learners_for(
  self,
  _tutor: Tutor,
) -> edit store.Table<Text, Learner, store.InMemory, LearnerIndexes> {
  @learners
}

pub fn State.habits_for(
  self,
  _tutor: Tutor,
) -> edit store.Table<Text, Private<Habit>, store.InMemory, HabitIndexes> {
  @habits
}

pub fn State.lessons_for(
  self,
  _tutor: Tutor,
) -> edit store.Table<Int, Lesson, store.InMemory, LessonIndexes> {
  @lessons
}

// ## For anyone
// Each gives the same answer for what the user may not see as for what doesn't exist.

// Anyone may know a tutor's name.
pub fn State.name_seen_by(self, user: User, id: Str) -> UserName? {
  claim result
    == if may_know_about(user, id) or @learners.row(id) is none { @names.row(id) } else { none }

  if access.may_see(user, id) or not @learners.has(id) { @names.get(id) } else { none }
}

pub fn State.learner_seen_by(self, user: User, id: Str) -> Learner? {
  claim result == if may_know_about(user, id) { @learners.row(id) } else { none }

  if access.may_see(user, id) { @learners.get(id) } else { none }
}

// This is the only way for an export to look inside a habit, as a claim in main.stet shows.
pub fn State.habit_seen_by(self, user: User, id: Str) -> Found? {
  claim (result is not none) == (@habits.row(id) is some(row) and may_know_about(user, row.owner))
  claim if result is some(found) {
    found.id == id
      and @habits.row(id) is some(row)
      and found.learner_id == row.owner
      and identical(some(found.habit), row.read(private_rows.read_as(row.owner)))
  }

  stored = try @habits.get(id)
  if not access.may_see(user, stored.owner) { return none }
  Found { id, learner_id: stored.owner, habit: try stored.read(private_rows.read_as(stored.owner)) }
}

// The ids of a learner's habits, oldest first.
pub fn State.habit_ids_seen_by(self, user: User, learner_id: Str) -> List<Text> {
  claim may_know_about(user, learner_id) or result.is_empty()

  if not access.may_see(user, learner_id) { return [] }
  @habits.all_with_key(it => it.learner, learner_id).keys()
}

// When each of a team's points was won. Anyone may know that, but not who won it or for what.
pub fn State.points_of_team(self, team_id: Str) -> List<Moment> {
  claim result.size == @count_retired(team_id)

  var won_at = List<Moment>()
  for (_, stored) in @habits.all().to_list() {
    if @learners.get(stored.owner)?.team_id != team_id { continue }
    seen = stored.read(private_rows.read_as(stored.owner)) else panic("its owner can read it")
    if seen.is_retired() { won_at.push(retirement.retired_at(seen.marks)) }
  }

  won_at
}

// The server names its first head tutor before anyone has signed in.
pub fn State.name_first_head(edit self, id: Str) { @names.insert(id, "Head tutor") }

// ## For claims
// Code can't call these.

// This doesn't call `access.may_see`, or a mistake there would change the claims with the code.
pub spec fn may_know_about(user: User, learner_id: Str) -> Bool {
  user.role >= Role.tutor.rank() or user.id == learner_id
}

// What a team's score has to be.
pub spec fn State.count_retired(self, team_id: Str) -> Int {
  @habits.entries().count(((_, stored)) => {
    @learners.row(stored.owner) is some(learner)
      and learner.team_id == team_id
      and stored.read(private_rows.read_as(stored.owner)) is some(habit)
      and retirement.meets_the_rule(habit.marks)
  })
}
