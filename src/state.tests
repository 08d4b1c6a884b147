// These tests break each rule on purpose. The mutations never do, so nothing else would notice if a
// rule were weakened or removed.
import ../share/creatures { Creature }
import ../share/wording { Wording }
import ./habit { MoveKind, titled }
import ./retirement { marks_from }

// Ana is in lesson 2, and has a habit that Marta ("m") and Pablo ("p") marked in lesson 1.
fn small_school() -> State {
  var db = State {}
  db.teams.insert("osos", Team { name: "Osos", color: :olive })
  for id in ["ana", "ben"] {
    db.learners.insert(id, Learner { team_id: "osos", level: :a1 })
  }

  db.lessons.insert(1, Lesson { ..lesson_for("ana"), is_ended: true })
  db.lessons.insert(2, lesson_for("ana"))
  set_marks(edit db, "ana", "m1 p1! (p1)")
  db
}

fn lesson_for(learner_id: Text) -> Lesson {
  Lesson { tutor_id: "m", started_at: Moment.epoch(), learner_ids: [learner_id] }
}

fn rolled_r() -> Habit { Habit { creature: :erre, wording: titled("The rolled r") } }

fn set_habit(edit db: State, learner_id: Str, saved: Habit, habit_id: Str = "erre") {
  db.habits.put(habit_id, Private(learner_id, saved))
}

fn set_marks(edit db: State, learner_id: Str, script: Str, habit_id: Str = "erre") {
  set_habit(edit db, learner_id, Habit { ..rolled_r(), marks: marks_from(script) }, habit_id)
}

// Returns the name of the first rule that the edit breaks, or "" if it breaks none.
fn broken_by(user_id: Str, role: Role, make_edit: fn(edit State)) -> Text {
  broken_from(small_school(), user_id, role, make_edit)
}

fn broken_from(before: State, user_id: Str, role: Role, make_edit: fn(edit State)) -> Text {
  var after = copy before, tx = saved_state.fake_tx(user_id, Moment.epoch(), role.rank())
  make_edit(edit after)
  broken_in(before, after, edit tx)
}

// This is for a change to the accounts, which is made in `tx`.
fn broken_in(before: State, after: State, edit tx: Tx) -> Text {
  saved_state.run_rules(before, after, edit tx)
  if tx.broken_rule is some(error) { "{error.text()}" } else { "" }
}

test "only the head tutor sets someone else's name" {
  expect broken_by("m", :tutor, db => db.names.put("m", "Marta")) == ""
  expect broken_by("h", :head, db => db.names.put("m", "Marta")) == ""
  expect broken_by("p", :tutor, db => db.names.put("m", "Marta")).contains("someone else's name")
}

test "only the head tutor changes the teams" {
  (team, rule) = (Team { name: "Lobos", color: :sea }, "only the head tutor changes the teams")
  expect broken_by("h", :head, db => db.teams.put("lobos", team)) == ""
  expect broken_by("m", :tutor, db => db.teams.put("lobos", team)) == rule
  expect broken_by("m", :tutor, db => db.learners.remove("ben")) == rule
}

test "only the head tutor changes the wall link" {
  expect broken_by("h", :head, db => { db.wall_code = "code" }) == ""
  expect broken_by("m", each(:tutor, :learner), db => { db.wall_code = "code" })
    == "only the head tutor changes the wall link"
}

test "a learner never changes a habit or a lesson" {
  rule = "a learner never changes a habit or a lesson"
  expect broken_by("m", :tutor, db => set_marks(edit db, "ben", "", habit_id: "new")) == ""
  expect broken_by("ben", :learner, db => set_marks(edit db, "ben", "", habit_id: "new")) == rule
  expect broken_by("ana", :learner, db => db.lessons.remove(2)) == rule
}

test "a habit's history is never rewritten" {
  rule = "a habit's history is never rewritten"
  rewritten = each("m1 p1!", "m1 p1 (p1)", "m1 p2! (p1)", "m1 p1! p1")
  expect broken_by("p", :head, db => set_marks(edit db, "ana", rewritten)) == rule
  expect broken_by("p", :head, db => set_marks(edit db, "ben", "m1 p1! (p1)")) == rule
  expect broken_by("p", :head, db => db.habits.remove("erre")) == rule
}

test "a tutor makes and undoes only their own marks" {
  pablos_change = each("m1 (p1!) (p1)", "m1 p1! (p1) p2")
  expect broken_by("p", :tutor, db => set_marks(edit db, "ana", pablos_change)) == ""
  expect broken_by("m", each(:tutor, :head), db => set_marks(edit db, "ana", pablos_change))
    == "a tutor makes and undoes only their own marks"
}

test "a mark is made during the learner's lesson" {
  (learner_id, script) = each(("ana", "m1"), ("ana", "m3"), ("ben", "m2"))
  expect broken_by("m", :tutor, db => set_marks(edit db, learner_id, script, habit_id: "new"))
    == "a mark is made during the learner's lesson"
}

test "a mark isn't made in a lesson that has time left, once one of its learners has moved on" {
  var before = small_school()
  before.lessons.put(2, Lesson { ..lesson_for("ana"), learner_ids: ["ana", "ben"] })
  before.lessons.put(3, Lesson { ..lesson_for(each("ana", "ben")), is_ended: true })
  expect broken_from(before, "m", :tutor, db => set_marks(edit db, "ana", "m1 p1! (p1) m2"))
    == "a mark is made during the learner's lesson"
}

test "a mark has the time of its tap" {
  var marks = marks_from("m1 p1! (p1) m2")
  marks[3].at += each(-1ms, 1ms)
  expect broken_by("m", :tutor, db => set_habit(edit db, "ana", Habit { ..rolled_r(), marks }))
    == "a mark has the time of its tap"
}

test "a mark's tutor and time are never rewritten" {
  var marks = marks_from("m1 p1! (p1)")
  if each(true, false) { marks[0].at += 1ms } else { marks[0].tutor_id = "p" }
  expect broken_by("p", :head, db => set_habit(edit db, "ana", Habit { ..rolled_r(), marks }))
    == "a habit's history is never rewritten"
}

test "a habit keeps its creature" {
  saved = Habit { ..rolled_r(), marks: marks_from("m1 p1! (p1)") }
  reworded = Habit { ..saved, wording: Wording { ..saved.wording, wrong: "Pero" } }
  expect broken_by("m", :tutor, db => set_habit(edit db, "ana", reworded)) == ""
  expect broken_by("h", :head, db => set_habit(edit db, "ana", Habit { ..saved, creature: :bicho }))
    == "a habit keeps its creature"
}

test "a habit keeps its title while any of its marks stands" {
  (script, has_standing) =
    each(("", false), ("(m1) (p1!)", false), ("m1 (p1)", true), ("(m1) p1!", true))
  var before = small_school()
  set_marks(edit before, "ana", script)
  wording = titled(each("Perro", "the rolled r"))
  retitled = Habit { ..rolled_r(), wording, marks: marks_from(script) }
  expect broken_from(before, "h", :head, db => set_habit(edit db, "ana", retitled))
    == if has_standing { "a habit keeps its title while any of its marks stands" } else { "" }
}

test "a learner never has a habit twice" {
  (creature, title, is_twin) = each(
    (Creature.erre, "Perro", true),
    (Creature.bicho, " the ROLLED r", true),
    (Creature.bicho, "Therolled  r", true),
    (Creature.bicho, "Perro", false),
  )
  added = Habit { creature, wording: titled(title) }
  expect broken_by("m", :tutor, db => set_habit(edit db, "ben", added, "new")) == ""
  expect broken_by("m", :tutor, db => set_habit(edit db, "ana", added, "new"))
    == if is_twin { "a learner never has a habit twice" } else { "" }
}

test "a habit isn't reworded into another of its learner's" {
  var before = small_school()
  set_habit(edit before, "ana", Habit { creature: :bicho, wording: titled("Perro") }, "bicho")
  reworded = Habit { ..rolled_r(), creature: :bicho }
  expect broken_from(before, "m", :tutor, db => set_habit(edit db, "ana", reworded, "bicho"))
    == "a learner never has a habit twice"
}

fn add_bichos(edit db: State, learner_id: Str, count: Int) {
  for i in 0..count {
    set_habit(edit db, learner_id, Habit { creature: :bicho, wording: titled("{i}") }, "bicho {i}")
  }
}

test "a new habit leaves its learner with only a few at large" {
  expect broken_by("m", :tutor, db => add_bichos(edit db, "ana", 4)) == ""
  expect broken_by("m", :tutor, db => add_bichos(edit db, "ben", 5)) == ""
  expect broken_by("m", :tutor, db => add_bichos(edit db, "ana", 5)) == over_limit
}

const over_limit =
  "a habit that's added at large or brought back leaves its learner with only a few at large"

// Ana's habit, with these marks and with moves that Marta made.
fn moved(script: Str, kinds: [MoveKind]) -> Habit {
  moves = kinds.map(kind => Move { kind, tutor_id: "m", at: Moment.epoch() })
  Habit { ..rolled_r(), marks: marks_from(script), moves }
}

// The first rule that Marta breaks by changing Ana's habit, while Ana has `others` more at large.
fn broken_by_change(was: Habit, now: Habit, others: Int = 0) -> Text {
  var before = small_school()
  set_habit(edit before, "ana", was)
  add_bichos(edit before, "ana", others)
  broken_from(before, "m", :tutor, db => set_habit(edit db, "ana", now))
}

test "a habit that's brought back leaves its learner with only a few at large" {
  (aside, back) = (moved("", [:set_aside]), moved("", [:set_aside, :brought_back]))
  expect broken_by_change(aside, back, others: 4) == ""
  expect broken_by_change(aside, back, others: 5) == over_limit
  expect broken_by_change(moved("", []), aside, others: 6) == ""
}

test "a habit that's set aside isn't retired" {
  (rule, slipped, undone) =
    ("a habit that's set aside isn't retired", "m1 m2 p3 m4!", "m1 m2 p3 (m4!)")
  expect broken_by_change(moved(undone, []), moved(undone, [:set_aside])) == rule
  aside = moved(slipped, [:set_aside])
  expect broken_by_change(aside, moved(undone, [:set_aside])) == rule
  expect broken_by_change(aside, moved(undone, [:set_aside, :retired_by_undo])) == ""
}

test "a habit that's set aside gains no clean mark" {
  aside = moved("m1", [:set_aside])
  expect broken_by_change(aside, moved("m1 m2!", [:set_aside])) == ""
  expect broken_by_change(aside, moved("m1 m2", [:set_aside]))
    == "a habit that's set aside gains no clean mark"
}

test "a habit's history has who set it aside or brought it back, and when" {
  was = moved("", [:set_aside, :brought_back])
  var now = moved("", [:set_aside, :brought_back, :set_aside])
  expect broken_by_change(was, now) == ""
  match each(0..5) {
    0 => now.moves[2].tutor_id = "p"
    1 => now.moves[2].at += 1ms
    2 => now.moves[2].kind = :brought_back
    3 => now.moves[0].tutor_id = "p"
    else => now.moves.truncate(each(0, 1))
  }

  expect broken_by_change(was, now)
    == "a habit's history has who set it aside or brought it back, and when"
}

test "setting a habit aside or bringing it back changes no mark" {
  (rule, aside) =
    ("setting a habit aside or bringing it back changes no mark", moved("m1", [:set_aside]))
  changed = each("(m1)", "m1 m2!")
  expect broken_by_change(moved("m1", []), moved(changed, [:set_aside])) == rule
  expect broken_by_change(aside, moved(changed, [:set_aside, :brought_back])) == rule
  expect broken_by_change(aside, moved(changed, [:set_aside, :retired_by_undo])) == rule
}

test "a learner is in one lesson at a time" {
  expect broken_by("p", :tutor, db => db.lessons.put(3, lesson_for("ben"))) == ""
  expect broken_by("p", :tutor, db => db.lessons.put(3, lesson_for("ana")))
    == "a learner is in one lesson at a time, and in order"
}

test "a learner doesn't join a lesson that's older than their last" {
  expect broken_by("p", :tutor, db => {
    db.lessons.put(3, lesson_for("ben"))
    db.lessons.put(4, Lesson { ..lesson_for("ben"), is_ended: true })
  }) == "a learner is in one lesson at a time, and in order"
}

test "a lesson is never reopened or removed" {
  (rule, second) = ("a lesson is never reopened or removed", lesson_for("ana"))
  expect broken_by("h", :head, db => db.lessons.put(2, Lesson { ..second, is_ended: true })) == ""
  expect broken_by("h", :head, db => db.lessons.put(1, lesson_for("ana"))) == rule
  expect broken_by("h", :head, db => db.lessons.remove(2)) == rule
  prolonged = Lesson { ..second, started_at: second.started_at + 1ms }
  expect broken_by("h", :head, db => db.lessons.put(2, prolonged)) == rule
}

fn discarded() -> Lesson {
  Lesson { ..lesson_for("ana"), learner_ids: [], is_ended: true, is_discarded: true }
}

test "only the tutor who started a lesson discards it, while it's under way and for good" {
  rule = "only the tutor who started a lesson discards it, while it's under way and for good"
  expect broken_by("m", :tutor, db => db.lessons.put(2, discarded())) == ""
  expect broken_by("p", each(:tutor, :head), db => db.lessons.put(2, discarded())) == rule
  expect broken_by("m", :tutor, db => db.lessons.put(each(1, 3), discarded())) == rule

  var before = small_school()
  before.lessons.put(2, discarded())
  restored = Lesson { ..discarded(), is_discarded: false }
  expect broken_from(before, "m", :tutor, db => db.lessons.put(2, restored)) == rule
}

test "a lesson isn't discarded without its marks being undone" {
  var before = small_school()
  set_marks(edit before, "ana", "m1 m2")
  expect broken_from(before, "m", :tutor, db => db.lessons.put(2, discarded()))
    == "a learner stays in a lesson that has their marks"
}

test "a learner stays in a lesson that has their marks" {
  emptied = Lesson { ..lesson_for("ana"), learner_ids: [], is_ended: true }
  expect broken_by("m", :tutor, db => db.lessons.put(2, emptied)) == ""
  expect broken_by("m", :tutor, db => db.lessons.put(1, emptied))
    == "a learner stays in a lesson that has their marks"
}

test "even in the sample school, every mark that stands has its lesson" {
  (script, rule) = each(("m1 (m3)", ""), ("m1 m3", "every mark that stands has its lesson"))
  expect broken_from(State {}, "h", :head, db => {
    db = small_school()
    db.sample_accounts = ["ana", "ben"]
    set_marks(edit db, "ana", script)
  }) == rule
}

test "every learner is on a team" {
  (stray, rule) = (Learner { team_id: "gone", level: :a1 }, "every learner is on a team")
  expect broken_by("h", :head, db => db.teams.remove("osos")) == rule
  expect broken_by("h", :head, db => db.learners.put("ana", stray)) == rule
}

test "every habit belongs to a learner" {
  rule = "every habit belongs to a learner"
  expect broken_by("m", :tutor, db => set_marks(edit db, "m", "", habit_id: "new")) == rule
  expect broken_by("h", :head, db => db.learners.remove("ana")) == rule
}

test "the sample school never mixes with a real one" {
  expect broken_by("h", :head, db => { db.sample_accounts = ["ana", "ben"] })
    == "the sample school never mixes with a real one"
}

test "a real learner isn't added to the sample school" {
  var before = small_school()
  before.sample_accounts = ["ana", "ben"]
  cy = Learner { team_id: "osos", level: :a1 }
  expect broken_from(before, "h", :head, db => db.learners.put("cy", cy))
    == "the sample school never mixes with a real one"
}

test "a sample account never outranks a tutor" {
  (role, rule) = each((Role.tutor, ""), (Role.head, "a sample account never outranks a tutor"))
  var db = State {}, tx = saved_state.fake_tx("h", Moment.epoch(), Role.head.rank())
  id = members.add_account(edit tx, "cy@example.com", members.no_password(), database).id
  db.sample_accounts = [id]
  members.set_role(edit tx, id, role.rank(), members.allowed_by_app(), database)
  expect broken_in(db, db, edit tx) == rule
}

test "a learner never becomes a tutor" {
  var db = small_school(), tx = saved_state.fake_tx("h", Moment.epoch(), Role.head.rank())
  id = members.add_account(edit tx, "cy@example.com", members.no_password(), database).id
  db.learners.put(id, Learner { team_id: "osos", level: :a1 })
  members.set_role(edit tx, id, Role.tutor.rank(), members.allowed_by_app(), database)
  expect broken_in(db, db, edit tx) == "a learner never becomes a tutor"
}

test "a tutor never becomes a learner" {
  var before = small_school(), tx = saved_state.fake_tx("h", Moment.epoch(), Role.head.rank())
  id = members.add_account(edit tx, "cy@example.com", members.no_password(), database).id
  members.set_role(edit tx, id, Role.tutor.rank(), members.allowed_by_app(), database)
  var after = copy before
  after.learners.put(id, Learner { team_id: "osos", level: :a1 })
  expect broken_in(before, after, edit tx) == "a tutor never becomes a learner"
}
