// What the server saves. Rows are held in memory, and each change is synced to a log on disk before
// the reply is sent.
part aside_rules, habit_rules, lesson_rules, mark_rules, rows, school_rules

import sha256
import server/backend { User }
import server/members
import server/private_rows { Private }
import server/saved_state { Tx }
import server/store
import ../share/goal { max_at_large }
import ../share/level { Level }
import ../share/team_color { TeamColor }
import ./access { Found, Head, Tutor }
import ./habit { Habit, Move }
import ./retirement { Mark }
import ./roles { Role }

// A form shows the message that follows each `where`.
pub type UserName = Text
  where not it.is_blank() and it.char_count() <= 100, "Enter a name of up to 100 characters."

pub type TeamName = Text
  where not it.is_blank() and it.char_count() <= 40, "Enter a name of up to 40 characters."

// A team has no saved score. That's counted from its learners' habits, so the two can't disagree.
pub data Team { name: TeamName, color: TeamColor }

// Someone who has left is no longer offered for lessons, but their team keeps their points.
pub data Learner { team_id: Text, level: Level, has_left: Bool = false }
pub data LearnerIndexes { team: store.Index<Text> }

pub LearnerIndexes is store.Indexes<Text, Learner> {
  fn add_keys(edit self, _id: Text, learner: Learner) { @team.add(learner.team_id) }
}

// A habit's owner is its learner.
pub data HabitIndexes { learner: store.Index<Text> }

pub HabitIndexes is store.Indexes<Text, Private<Habit>> {
  fn add_keys(edit self, _id: Text, stored: Private<Habit>) { @learner.add(stored.owner) }
}

// `tutor_id` is whoever started it. Other tutors can make marks in it too. One that's discarded is
// also ended and has no learners, which is what frees them.
pub data Lesson {
  tutor_id: Text,
  started_at: Moment,
  learner_ids: List<Text>,
  is_ended: Bool = false,
  is_discarded: Bool = false,
} where not is_discarded or (is_ended and learner_ids.is_empty())

const longest_lesson = 3h

// This is private because it isn't enough for a lesson to be under way (lesson_rules.stet).
fn Lesson.has_time_left(self, now: Moment) -> Bool {
  claim result == (not @is_ended and now < @started_at + 3h)

  not @is_ended and now < @started_at + longest_lesson
}

pub data LessonIndexes { learner: store.Index<Text> }

pub LessonIndexes is store.Indexes<Int, Lesson> {
  fn add_keys(edit self, _number: Int, lesson: Lesson) {
    claim every id: Text {
      @learner.has(id) == ((old @learner).has(id) or lesson.learner_ids.has(id))
    }

    for id in lesson.learner_ids { @learner.add(id) }
  }
}

// Names and learners are kept by account id, and lessons by number. The tables that are about
// people are private, as is the wall link's code, and rows.stet has the only ways to them.
pub type State {
  names: store.Table<Text, UserName> = store.Table(),
  pub teams: store.Table<Text, Team> = store.Table(),
  learners: store.Table<Text, Learner, store.InMemory, LearnerIndexes> = store.Table(),
  habits: store.Table<Text, Private<Habit>, store.InMemory, HabitIndexes> = store.Table(),
  lessons: store.Table<Int, Lesson, store.InMemory, LessonIndexes> = store.Table(),
  pub sample_accounts: List<Text> = [],  // ids, while the sample school is loaded
  wall_code: Text? = none,
}

pub State is store.Tables

pub fn State.is_sample(self) -> Bool { not @sample_accounts.is_empty() }

pub fn State.is_empty(self) -> Bool {
  @teams.size() == 0 and @habits.size() == 0 and not @is_sample()
}

pub const database = saved_state.Database<State>.new()

// Users sign in with an email address that they've shown is theirs. Their session is in a cookie.
pub const store_options: saved_state.Options = saved_state.Options {
  members: members.Options {
    token_transport: :cookie,
    names: :confirmed_emails,
    top_role: Role.head.rank(),  // so that one who leaves can be removed by another
  },
}

pub State is saved_state.Stored {
  keeps_members = true
  keeps_jobs = true
  staff_role = Role.tutor.rank()  // The lowest rank for an export that takes `Staff`.

  // This runs after every change, whichever mutation or job made it. If a rule is broken, nothing
  // is saved. Each group is at the top of a file that ends in _rules. A `keep_` group has a
  // `proved require` after each rule, so `stet prove` shows that no mutation can break it. A
  // `guard_` group is only checked as the change is saved, apart from the three at the end.
  fn rules(before: State, after: State, edit tx: Tx) {
    // A new table won't compile until it's listed here, as a reminder to give it a rule.
    State {
      names: _,
      teams: _,
      learners: _,
      habits: _,
      lessons: _,
      sample_accounts: _,
      wall_code: _,
    } = after

    // Every change is held to these.
    keep_permissions(before, after, edit tx)
    keep_creatures_and_titles(before, after, edit tx)
    keep_aside_rules(before, after, edit tx)
    guard_accounts(before, after, edit tx)

    // These are the sample school's only exemptions. It arrives with a made-up history, in place of
    // any lessons that were left over, and takes that history away again when it goes.
    is_head = tx.role >= Role.head.rank()
    loads_sample = is_head and sample_arrives(before, after)
    clears_sample = is_head and sample_goes(before, after)
    if not clears_sample { keep_past_marks(before, after, edit tx) }
    if not (loads_sample or clears_sample) {
      guard_sample_list(before, after, edit tx)
      keep_past_lessons(before, after, edit tx)
    }

    if not loads_sample {
      keep_discarding_rule(before, after, edit tx)
      keep_marking_rules(before, after, edit tx)
    }

    // Every change is held to these too. They're proved of all but loading the sample, since they
    // turn on the details of its data, which the prover doesn't follow.
    is_in_order = guard_lesson_order(before, after, edit tx)
    adds_no_twin = guard_against_twins(before, after, edit tx)
    is_within_limit = guard_places(before, after, edit tx)

    // Keep at least one such line here, or the groups' aren't passed on to each mutation to prove.
    // Only tests skip proofs, to break a rule on purpose.
    if not (loads_sample or tx.skips_proof) {
      proved require is_in_order
      proved require adds_no_twin
      proved require is_within_limit
    }
  }

  // These have every habit score just once, and for a team that exists. A new release also tests
  // them on the data that it finds.
  fn invariants(before: State, after: State, edit checks: saved_state.Checks) {
    kept_teams = checks.keeps_rule("every learner is on a team", learners_have_teams(before, after))
    proved require kept_teams
    kept_aside_unretired =
      checks.keeps_rule("a habit that's set aside isn't retired", retires_none_aside(before, after))
    proved require kept_aside_unretired

    // The rest are checked for the sample too, and it's only let off their proofs. Unlike
    // `loads_sample`, this can't ask for a head tutor: a start has no caller, and goes from an
    // empty State to the saved one, which may be the sample.
    is_new_sample = sample_arrives(before, after)
    keep_invariant(
      edit checks,
      "every habit belongs to a learner",
      habits_have_learners(before, after),
      only_guard: is_new_sample,
    )
    keep_invariant(
      edit checks,
      "a learner never has a creature twice",
      adds_no_pair(before, after, are_one_creature),
      only_guard: is_new_sample,
    )
    keep_invariant(
      edit checks,
      "a learner stays in a lesson that has their marks",
      keeps_learners_with_marks(before, after),
      only_guard: is_new_sample,
    )
    has_every_lesson = before.habits.size() > 0 or finds_every_marks_lesson(after)
    checks.guard_rule("every mark that stands has its lesson", has_every_lesson)

    // `marks.add` and `agenda.within_reach` rest on this. For the sample it rests on that guard.
    proved require if before.has_lessons_for_marks() and checks.have_passed() {
      after.has_lessons_for_marks() or (is_new_sample and not has_every_lesson)
    }
  }
}

fn sample_arrives(before: State, after: State) -> Bool { before.is_empty() and after.is_sample() }

fn sample_goes(before: State, after: State) -> Bool { before.is_sample() and after.is_empty() }

// The invariant is checked either way, and is also proved unless `only_guard` is true.
fn keep_invariant(edit checks: saved_state.Checks, name: Literal, holds: Bool, only_guard: Bool) {
  if only_guard { return checks.guard_rule(name, holds) }
  kept = checks.keeps_rule(name, holds)
  proved require kept
}
