// The only ways to the wall link's code and to the tables that are about people. A tutor gets each
// table whole. Anyone else gets only what the functions below them give, so a query that forgets a
// check doesn't compile.
part of state

// ## For head tutors

pub fn State.wall_code_for(self, _head: Head) -> Text? { @wall_code }

pub fn State.set_wall_code(edit self, _head: Head, take code: Text?) { @wall_code = code }

// ## For tutors

pub fn State.names_for(self, _tutor: Tutor) -> edit store.Table<Text, UserName> { @names }

pub fn State.learners_for(
  self,
  _tutor: Tutor,
) -> edit store.Table<Text, Learner, store.InMemory, LearnerIndexes> {
  @learners
}

pub fn State.habits_for(
  self,
  _tutor: Tutor,
) -> edit store.Table<Text, Private<Habit>, store.InMemory, HabitIndexes> {
  @habits
}

pub fn State.lessons_for(
  self,
  _tutor: Tutor,
) -> edit store.Table<Int, Lesson, store.InMemory, LessonIndexes> {
  @lessons
}

pub fn State.is_under_way_for(self, _tutor: Tutor, number: Int, now: Moment) -> Bool {
  claim result == @is_under_way(number, now)

  is_under_way_by_lookup(self, number, now)
}

// ## For anyone
// Each gives the same answer for what the user may not see as for what doesn't exist.

// Anyone may know a tutor's name.
pub fn State.name_seen_by(self, user: User, id: Str) -> UserName? {
  claim result
    == if may_know_about(user, id) or @learners.row(id) is none { @names.row(id) } else { none }

  if access.may_see(user, id) or not @learners.has(id) { @names.get(id) } else { none }
}

pub fn State.learner_seen_by(self, user: User, id: Str) -> Learner? {
  claim result == if may_know_about(user, id) { @learners.row(id) } else { none }

  if access.may_see(user, id) { @learners.get(id) } else { none }
}

// This is the only way for an export to look inside a habit, as a claim in main.stet shows.
pub fn State.habit_seen_by(self, user: User, id: Str) -> Found? {
  claim (result is not none) == (@habits.row(id) is some(row) and may_know_about(user, row.owner))
  claim result is none or identical(result, @saved_habit(id))

  stored = try @habits.get(id)
  if not access.may_see(user, stored.owner) { return none }
  Found { id, learner_id: stored.owner, habit: inside(stored) }
}

// The ids of a learner's habits, oldest first.
pub fn State.habit_ids_seen_by(self, user: User, learner_id: Str) -> List<Text> {
  claim if may_know_about(user, learner_id) {
    identical(result[..], @saved_habit_ids(learner_id))
  } else {
    result.is_empty()
  }

  if not access.may_see(user, learner_id) { return [] }
  ids = @habits.all_with_key(it => it.learner, learner_id).keys()
  proof same_members_sorted(ids, @saved_habit_ids(learner_id), (a, b) => a < b)
  ids
}

// When each of a team's points was won. Anyone may know that, but not who won it or for what.
pub fn State.points_of_team(self, team_id: Str) -> List<Moment> {
  claim result.size == @count_retired(team_id)

  var won_at = List<Moment>()
  for (_, stored) in @habits.all().to_list() {
    if @learners.get(stored.owner)?.team_id != team_id { continue }
    seen = inside(stored)
    if seen.is_retired() { won_at.push(retirement.retired_at(seen.marks)) }
  }

  won_at
}

// How long this takes doesn't tell how near a guess was.
pub fn State.is_wall_code(self, code: Str) -> Bool {
  claim result == @has_wall_code(code)

  @wall_code is some(saved) and sha256.constant_time_eq(saved, code)
}

// The server names its first head tutor before anyone has signed in.
pub fn State.name_first_head(edit self, id: Str) { @names.insert(id, "Head tutor") }

// ## Wrapping a habit, and looking inside one
// With these claims, a proof needn't look inside Private, which it gives up on in a long mutation.

pub fn wrapped(learner_id: Str, take saved: Habit) -> Private<Habit> {
  claim result.owner == learner_id and identical(habit_in(result), old saved)

  Private(learner_id, saved)
}

fn inside(stored: Private<Habit>) -> read Habit {
  from stored
  claim identical(result, habit_in(stored))

  stored.read(private_rows.read_as(stored.owner)) else panic("its owner can read it")
}

// ## For claims
// Code can't call these.

// This doesn't call `access.may_see`, or a mistake there would change the claims with the code.
pub spec fn may_know_about(user: User, learner_id: Str) -> Bool {
  user.role >= Role.tutor.rank() or user.id == learner_id
}

pub spec fn State.saved_habit(self, id: Text) -> Found? {
  stored = try @habits.row(id)
  Found { id, learner_id: stored.owner, habit: habit_in(stored) }
}

pub spec fn State.saved_habit_ids(self, learner_id: Text) -> [Text] {
  opaque

  claim every id: Text { result.has(id) == (@habits.row(id)?.owner == learner_id) }
  claim result.strictly_sorted((a, b) => a < b)

  @habits.entries().filter(((_, stored)) => stored.owner == learner_id).map(((id, _)) => id)
}

pub spec fn State.saved_marks(self, id: Text) -> [Mark] {
  if @saved_habit(id) is some(found) { found.habit.marks } else { [] }
}

pub spec fn State.saved_moves(self, id: Text) -> [Move] {
  if @saved_habit(id) is some(found) { found.habit.moves } else { [] }
}

pub spec fn State.is_aside(self, id: Text) -> Bool { @saved_moves(id).last()?.kind == :set_aside }

// Whether this is `before` with nothing changed but one habit's marks and moves.
pub spec fn State.differs_only_in_history(self, before: State, id: Text) -> Bool {
  identical(self, State { ..before, habits: @habits })
    and @habits.differs_only_at(before.habits, id)
    and before.saved_habit(id) is some(was)
    and @saved_habit(id) is some(now)
    and now.learner_id == was.learner_id
    and now.habit == (Habit { ..was.habit, marks: now.habit.marks, moves: now.habit.moves })
}

// Whether this is `before` with nothing changed but some of its habits.
pub spec fn State.differs_only_in_habits(
  self,
  before: State,
  may_differ: fn(Text) -> Bool,
) -> Bool {
  identical(self, State { ..before, habits: @habits }) and every id: Text {
    may_differ(id) or identical(@habits.row(id), before.habits.row(id))
  }
}

// Whether everyone in `before` still has their name, and any level and team.
pub spec fn State.keeps_people_of(self, before: State) -> Bool {
  every id: Text {
    if before.names.row(id) is some(name) {
      @names.row(id) == name and @learners.row(id) == before.learners.row(id)
    }
  }
}

pub spec fn State.has_wall_code(self, code: Text) -> Bool { @wall_code == code }

pub spec fn State.is_enrolled(self, id: Text) -> Bool {
  @learners.row(id) is some(learner) and not learner.has_left
}

spec fn habit_in(stored: Private<Habit>) -> Habit {
  opaque

  stored.read(private_rows.read_as(stored.owner)) else never
}

// What a team's score has to be.
pub spec fn State.count_retired(self, team_id: Str) -> Int {
  @habits.entries().count(((_, stored)) => {
    @learners.row(stored.owner) is some(learner)
      and learner.team_id == team_id
      and retirement.meets_the_rule(habit_in(stored).marks)
  })
}

pub spec fn State.count_at_large(self, learner_id: Str) -> Int {
  @habits.entries().count(((_, stored)) => {
    stored.owner == learner_id
      and habit_in(stored).moves.last()?.kind != :set_aside
      and not retirement.meets_the_rule(habit_in(stored).marks)
  })
}

pub spec fn State.is_at_large(self, id: Text) -> Bool {
  not @is_aside(id) and not retirement.meets_the_rule(@saved_marks(id))
}

// Code finds a learner's habits by their ids, but a proof follows a change through the whole table.
pub proof fn counts_at_large_by_id(db: State, learner_id: Text) {
  claim db.count_at_large(learner_id)
    == db.saved_habit_ids(learner_id).count(id => db.is_at_large(id))

  prove db.saved_habit_ids(learner_id)
    == db.habits.entries().filter(((_, stored)) => stored.owner == learner_id).map(((id, _)) => id)
  prove every (id, stored) in db.habits.entries() {
    db.is_at_large(id)
      == (habit_in(stored).moves.last()?.kind != :set_aside
        and not retirement.meets_the_rule(habit_in(stored).marks))
  }

  prove db.count_at_large(learner_id) == db.habits.entries()
    .count(((id, stored)) => stored.owner == learner_id and db.is_at_large(id))
}
