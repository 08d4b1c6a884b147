// What the server saves. Rows are held in memory, and each change is synced to a log on disk before
// the reply is sent.
part aside_rules, habit_rules, lesson_rules, mark_rules, rows, school_rules

import sha256
import server/backend { User }
import server/members
import server/private_rows { Private }
import server/saved_state { Tx }
import server/store
import ../share/goal { max_at_large }
import ../share/level { Level }
import ./access { Found, Head, Tutor }
import ./habit { Habit, Move }
import ./retirement { Mark }
import ./roles { Role }

// A form shows the message that follows each `where`.
pub type UserName = Text
  where not it.is_blank() and it.char_count() <= 100, "Enter a name of up to 100 characters."

pub type TeamName = Text
  where not it.is_blank() and it.char_count() <= 40, "Enter a name of up to 40 characters."

pub type TeamColor = tomato | saffron | olive | sea | plum | rose

// A team has no saved score. That's counted from its learners' habits, so the two can't disagree.
pub data Team { name: TeamName, color: TeamColor }

// Someone who has left is no longer offered for lessons, but their team keeps their points.
pub data Learner { team_id: Text, level: Level, has_left: Bool = false }
pub data LearnerIndexes { team: store.Index<Text> }

pub LearnerIndexes is store.Indexes<Text, Learner> {
  fn add_keys(edit self, _id: Text, learner: Learner) { @team.add(learner.team_id) }
}

// A habit's owner is its learner.
pub data HabitIndexes { learner: store.Index<Text> }

pub HabitIndexes is store.Indexes<Text, Private<Habit>> {
  fn add_keys(edit self, _id: Text, stored: Private<Habit>) { @learner.add(stored.owner) }
}

// `tutor_id` is whoever started it. Other tutors can make marks in it too. One that's discarded is
// also ended and has no learners, which is what frees them.
pub data Lesson {
  tutor_id: Text,
  started_at: Moment,
  learner_ids: List<Text>,
  is_ended: Bool = false,
  is_discarded: Bool = false,
} where not is_discarded or (is_ended and learner_ids.is_empty())

const longest_lesson = 3h

// This is private because it isn't enough for a lesson to be under way (lesson_rules.stet).
fn Lesson.has_time_left(self, now: Moment) -> Bool {
  claim result == (not @is_ended and now < @started_at + 3h)

  not @is_ended and now < @started_at + longest_lesson
}

pub data LessonIndexes { learner: store.Index<Text> }

pub LessonIndexes is store.Indexes<Int, Lesson> {
  fn add_keys(edit self, _number: Int, lesson: Lesson) {
    claim every id: Text {
      @learner.has(id) == ((old @learner).has(id) or lesson.learner_ids.has(id))
    }

    for id in lesson.learner_ids { @learner.add(id) }
  }
}

// Names and learners are kept by account id, and lessons by number. The tables that are about
// people are private, as is the wall link's code, and rows.stet has the only ways to them.
pub type State {
  names: store.Table<Text, UserName> = store.Table(),
  pub teams: store.Table<Text, Team> = store.Table(),
  learners: store.Table<Text, Learner, store.InMemory, LearnerIndexes> = store.Table(),
  habits: store.Table<Text, Private<Habit>, store.InMemory, HabitIndexes> = store.Table(),
  lessons: store.Table<Int, Lesson, store.InMemory, LessonIndexes> = store.Table(),
  pub sample_accounts: List<Text> = [],  // ids, while the sample school is loaded
  wall_code: Text? = none,
}

pub State is store.Tables

pub fn State.is_sample(self) -> Bool { not @sample_accounts.is_empty() }

pub fn State.is_empty(self) -> Bool {
  @teams.size() == 0 and @habits.size() == 0 and not @is_sample()
}

pub const database = saved_state.Database<State>.new()

// Users sign in with an email address that they've shown is theirs. Their session is in a cookie.
pub const store_options: saved_state.Options = saved_state.Options {
  members: members.Options {
    token_transport: :cookie,
    names: :confirmed_emails,
    top_role: Role.head.rank(),  // so that one who leaves can be removed by another
  },
}

pub State is saved_state.Stored {
  keeps_members = true
  keeps_jobs = true
  staff_role = Role.tutor.rank()  // The lowest rank for an export that takes `Staff`.

  // This runs after every change, whichever mutation or job made it. If a rule is broken, nothing
  // is saved. Each `proved require` has `stet prove` show that no mutation can break that rule.
  fn rules(before: State, after: State, edit tx: Tx) {
    // A new table won't compile until it's listed here, as a reminder to give it a rule.
    State {
      names: _,
      teams: _,
      learners: _,
      habits: _,
      lessons: _,
      sample_accounts: _,
      wall_code: _,
    } = after

    (is_tutor, is_head) = (tx.role >= Role.tutor.rank(), tx.role >= Role.head.rank())
    kept_names = tx.keeps_rule(
      "only the head tutor sets someone else's name",
      is_head or sets_only_own_name(before, after, tx.user_id),
    )
    proved require kept_names
    kept_teams = tx.keeps_rule(
      "only the head tutor changes the teams",
      is_head or has_same_teams(before, after),
    )
    proved require kept_teams
    kept_wall = tx.keeps_rule(
      "only the head tutor changes the wall link",
      is_head or after.wall_code == before.wall_code,
    )
    proved require kept_wall
    kept_habits = tx.keeps_rule(
      "a learner never changes a habit or a lesson",
      is_tutor or has_same_habits_and_lessons(before, after),
    )
    proved require kept_habits
    tx.guard_rule("a tutor never becomes a learner", enrolls_no_tutor(before, after, tx))
    tx.guard_rule("a learner never becomes a tutor", promotes_no_learner(after, tx))

    // The sample school arrives with a made-up history, and takes it away again when it goes.
    loads_sample = is_head and before.is_empty() and after.is_sample()
    clears_sample = is_head and before.is_sample() and after.is_empty()
    tx.guard_rule(
      "the sample school never mixes with a real one",
      (loads_sample or clears_sample or after.sample_accounts == before.sample_accounts)
        and keeps_real_learners_out_of_sample(before, after),
    )
    tx.guard_rule("a sample account never outranks a tutor", keeps_sample_accounts_low(after, tx))

    kept_closed = tx.keeps_rule(
      "a lesson is never reopened or removed",
      loads_sample or clears_sample or reopens_no_lesson(before, after),
    )
    proved require kept_closed
    kept_discards = tx.keeps_rule(
      "only the tutor who started a lesson discards it, while it's under way and for good",
      loads_sample or discards_only_own_lessons(before, after, tx.user_id, tx.now),
    )
    proved require kept_discards
    keep_rule(
      edit tx,
      "a learner is in one lesson at a time, and in order",
      adds_learners_in_order(before, after, tx.now),
      only_guard: loads_sample,
    )

    kept_history = tx.keeps_rule(
      "a habit's history is never rewritten",
      clears_sample or keeps_history(before, after),
    )
    proved require kept_history
    kept_own_marks = tx.keeps_rule(
      "a tutor makes and undoes only their own marks",
      loads_sample or changes_only_own_marks(before, after, tx.user_id),
    )
    proved require kept_own_marks
    kept_in_lessons = tx.keeps_rule(
      "a mark is made during the learner's lesson",
      loads_sample or adds_marks_in_lessons(before, after, tx.now),
    )
    proved require kept_in_lessons
    kept_times = tx.keeps_rule(
      "a mark has the time of its tap",
      loads_sample or dates_new_marks(before, after, tx.now),
    )
    proved require kept_times
    kept_creatures = tx.keeps_rule("a habit keeps its creature", keeps_creatures(before, after))
    proved require kept_creatures
    kept_titles = tx.keeps_rule(
      "a habit keeps its title while any of its marks stands",
      keeps_marked_titles(before, after),
    )
    proved require kept_titles
    kept_aside_unmarked = tx.keeps_rule(
      "a habit that's set aside gains no clean mark",
      adds_no_clean_mark_aside(before, after),
    )
    proved require kept_aside_unmarked
    kept_moves = tx.keeps_rule(
      "a habit's history has who set it aside or brought it back, and when",
      records_moves(before, after, tx.user_id, tx.now),
    )
    proved require kept_moves
    kept_marks_in_moves = tx.keeps_rule(
      "setting a habit aside or bringing it back changes no mark",
      moves_without_marking(before, after),
    )
    proved require kept_marks_in_moves

    // This isn't an invariant, since older data may have two titles that now count as the same.
    keep_rule(
      edit tx,
      "a learner never has a habit twice",
      adds_no_pair(before, after, are_twins),
      only_guard: loads_sample,
    )
    keep_rule(
      edit tx,
      "a habit that's added at large or brought back leaves its learner with only a few at large",
      fills_places_within_limit(before, after),
      only_guard: loads_sample,
    )
  }

  // These have every habit score just once, and for a team that exists. A new release also tests
  // them on the data that it finds.
  fn invariants(before: State, after: State, edit checks: saved_state.Checks) {
    kept_teams = checks.keeps_rule("every learner is on a team", learners_have_teams(before, after))
    proved require kept_teams
    kept_aside_unretired =
      checks.keeps_rule("a habit that's set aside isn't retired", retires_none_aside(before, after))
    proved require kept_aside_unretired

    loads_sample = before.is_empty() and after.is_sample()
    keep_invariant(
      edit checks,
      "every habit belongs to a learner",
      habits_have_learners(before, after),
      only_guard: loads_sample,
    )
    keep_invariant(
      edit checks,
      "a learner never has a creature twice",
      adds_no_pair(before, after, are_one_creature),
      only_guard: loads_sample,
    )
    keep_invariant(
      edit checks,
      "a learner stays in a lesson that has their marks",
      keeps_learners_with_marks(before, after),
      only_guard: loads_sample,
    )
    has_every_lesson = before.habits.size() > 0 or finds_every_marks_lesson(after)
    checks.guard_rule("every mark that stands has its lesson", has_every_lesson)

    // `marks.add` and `agenda.within_reach` rest on this. For the sample it rests on that guard.
    proved require if before.has_lessons_for_marks() and checks.have_passed() {
      after.has_lessons_for_marks() or (loads_sample and not has_every_lesson)
    }
  }
}

// These are for a rule that turns on the details of the sample's data, which the prover doesn't
// follow. It's checked as the sample is saved, and proved of every other change.
fn keep_rule(edit tx: Tx, name: Literal, holds: Bool, only_guard: Bool) {
  if only_guard { return tx.guard_rule(name, holds) }
  kept = tx.keeps_rule(name, holds)
  proved require kept
}

fn keep_invariant(edit checks: saved_state.Checks, name: Literal, holds: Bool, only_guard: Bool) {
  if only_guard { return checks.guard_rule(name, holds) }
  kept = checks.keeps_rule(name, holds)
  proved require kept
}
