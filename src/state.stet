// What the server saves. Rows are held in memory, and each change is synced to a log on disk before
// the reply is sent.
import server/members
import server/private_rows { Private }
import server/saved_state
import server/store
import ../share/level { Level }
import ./habit { Habit }
import ./mark_rules
import ./roles { Role }

// A form shows the message that follows each `where`.
pub type UserName = Text
  where not it.is_blank() and it.char_count() <= 100, "Enter a name of up to 100 characters."

pub type TeamName = Text
  where not it.is_blank() and it.char_count() <= 40, "Enter a name of up to 40 characters."

pub type TeamColor = tomato | saffron | olive | sea | plum | rose

// A team has no saved score. That's counted from its learners' habits, so the two can't disagree.
pub data Team { name: TeamName, color: TeamColor }

// Someone who has left is no longer offered for lessons, but their team keeps their points.
pub data Learner { team_id: Text, level: Level, has_left: Bool = false }
pub data LearnerIndexes { team: store.Index<Text> }

pub LearnerIndexes is store.Indexes<Text, Learner> {
  fn add_keys(edit self, _id: Text, learner: Learner) { @team.add(learner.team_id) }
}

// A habit's owner is its learner.
pub data HabitIndexes { learner: store.Index<Text> }

pub HabitIndexes is store.Indexes<Text, Private<Habit>> {
  fn add_keys(edit self, _id: Text, stored: Private<Habit>) { @learner.add(stored.owner) }
}

// `tutor_id` is whoever started it. Other tutors can make marks in it too.
pub data Lesson {
  tutor_id: Text,
  started_at: Moment,
  learner_ids: List<Text>,
  is_ended: Bool = false,
}

const longest_lesson = 3h

pub fn Lesson.is_under_way(self, now: Moment) -> Bool {
  not @is_ended and now < @started_at + longest_lesson
}

pub data LessonIndexes { learner: store.Index<Text> }

pub LessonIndexes is store.Indexes<Int, Lesson> {
  fn add_keys(edit self, _number: Int, lesson: Lesson) {
    for id in lesson.learner_ids { @learner.add(id) }
  }
}

pub type State {
  pub names: store.Table<Text, UserName> = store.Table(),  // by account id
  pub teams: store.Table<Text, Team> = store.Table(),
  // by account id
  pub learners: store.Table<Text, Learner, store.InMemory, LearnerIndexes> = store.Table(),
  pub habits: store.Table<Text, Private<Habit>, store.InMemory, HabitIndexes> = store.Table(),
  pub lessons: store.Table<Int, Lesson, store.InMemory, LessonIndexes> = store.Table(),
  pub sample_accounts: List<Text> = [],  // Their ids, while the sample school is loaded.
}

pub State is store.Tables

pub fn State.is_sample(self) -> Bool { not @sample_accounts.is_empty() }

pub fn State.is_empty(self) -> Bool {
  @teams.size() == 0 and @habits.size() == 0 and not @is_sample()
}

pub const database = saved_state.Database<State>.new()

// Users sign in with an email address that they've shown is theirs. Their session is in a cookie.
pub const store_options: saved_state.Options = saved_state.Options {
  members: members.Options {
    token_transport: :cookie,
    names: :confirmed_emails,
    top_role: Role.head.rank(),  // so that one who leaves can be removed by another
  },
}

pub State is saved_state.Stored {
  keeps_members = true
  keeps_jobs = true
  staff_role = Role.tutor.rank()  // The lowest rank for an export that takes `Staff`.

  // This runs after every change, whichever mutation or job made it. If a rule is broken, nothing
  // is saved. Each `proved require` has `stet prove` show that no mutation can break that rule.
  fn rules(before: State, after: State, edit tx: saved_state.Tx) {
    // A new table won't compile until it's listed here.
    State { names, teams, learners, habits, lessons, sample_accounts } = after
    is_head = tx.role >= Role.head.rank()

    // The sample school arrives with a made-up history, and takes it away again when it goes.
    is_loading_sample = is_head and before.is_empty() and after.is_sample()
    is_clearing_sample = is_head and before.is_sample() and not after.is_sample()
    same_sample = sample_accounts == before.sample_accounts
    only_sample_learners = not after.is_sample()
      or learners.all_changes(before.learners, (id, _, _) => sample_accounts.has(id))
    tx.guard_rule(
      "the sample school never mixes with a real one",
      (same_sample or is_loading_sample or is_clearing_sample) and only_sample_learners,
    )

    only_own_name = names.all_changes(before.names, (id, _, _) => id == tx.user_id)
    tx.guard_rule("only the head tutor sets someone else's name", only_own_name or is_head)

    same_teams = teams.all_changes(before.teams, (_, _, _) => false)
      and learners.all_changes(before.learners, (_, _, _) => false)
    kept_teams = tx.keeps_rule("only the head tutor changes the teams", is_head or same_teams)
    proved require kept_teams

    same_habits = habits.all_changes(before.habits, (_, _, _) => false)
      and lessons.all_changes(before.lessons, (_, _, _) => false)
    is_tutor = tx.role >= Role.tutor.rank()
    kept_habits =
      tx.keeps_rule("a learner never changes a habit or a lesson", is_tutor or same_habits)
    proved require kept_habits

    keeps_history =
      habits.all_changes(before.habits, (_, was, now) => mark_rules.keeps_history(was, now))
    kept_history =
      tx.keeps_rule("a habit's history is never rewritten", is_clearing_sample or keeps_history)
    proved require kept_history

    only_own_marks = habits.all_changes(before.habits, (_, was, now) => {
      mark_rules.changes_only_own_marks(was, now, tx.user_id)
    })

    kept_own_marks = tx.keeps_rule(
      "a tutor makes and undoes only their own marks",
      is_loading_sample or only_own_marks,
    )
    proved require kept_own_marks

    marks_in_lessons = habits.all_changes(before.habits, (_, was, now) => {
      mark_rules.adds_marks_in_lessons(was, now, after, tx.now)
    })

    kept_marks_in_lessons = tx.keeps_rule(
      "a mark is made during the learner's lesson",
      is_loading_sample or marks_in_lessons,
    )
    proved require kept_marks_in_lessons

    one_at_a_time = lessons.all_new_values(
      before.lessons,
      lesson => lesson.learner_ids,
      ids => {
        ids.all(id => after.count_lessons_under_way(id, tx.now) <= 1)
      },
    )
    tx.guard_rule("a learner is in one lesson at a time", one_at_a_time)

    learners_stay_learners = tx.members.new_roles().all(given => {
      given.role == Role.learner.rank() or not learners.has(given.id)
    })

    tx.guard_rule("a learner never becomes a tutor", learners_stay_learners)
  }

  // These are true of all the rows, so a new release also tests them on the data that it finds.
  fn invariants(before: State, after: State, edit checks: saved_state.Checks) {
    State { teams, learners, habits, .. } = after

    has_team =
      learners.all_new_values(before.learners, learner => learner.team_id, id => teams.has(id))
    keeps_team = teams.all_changes(before.teams, (id, _, _) => {
      teams.has(id) or learners.count_by(it => it.team, id) == 0
    })

    checks.guard_rule("every learner is on a team", has_team and keeps_team)

    has_learner =
      habits.all_new_values(before.habits, stored => stored.owner, id => learners.has(id))
    keeps_learner = learners.all_changes(before.learners, (id, _, _) => {
      learners.has(id) or habits.count_by(it => it.learner, id) == 0
    })

    checks.guard_rule("every habit belongs to a learner", has_learner and keeps_learner)
  }
}

fn State.count_lessons_under_way(self, learner_id: Str, now: Moment) -> Int {
  @lessons
    .all_with_key(it => it.learner, learner_id)
    .values()
    .count(lesson => lesson.is_under_way(now))
}
