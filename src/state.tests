// These tests break each rule on purpose. The mutations never do, so nothing else would notice if a
// rule were weakened or removed.

fn is_allowed(user_id: Str, role: Role, make_edit: fn(edit State)) -> Bool {
  var before = State {}
  before.teams.insert("osos", Team { name: "Osos", color: :olive })
  before.learners.insert("ana", Learner { team_id: "osos", level: :a1 })
  before.lessons.insert(1, lesson_for("ana"))
  var after = copy before, tx = saved_state.fake_tx(user_id, Moment.epoch(), role.rank())
  make_edit(edit after)
  saved_state.run_rules(before, after, edit tx)
  tx.broken_rule is none
}

test "only the head tutor sets someone else's name" {
  expect is_allowed("ann", :tutor, db => db.names.put("ann", "Ann"))
  expect not is_allowed("bo", :tutor, db => db.names.put("ann", "Ann"))
  expect is_allowed("bo", :head, db => db.names.put("ann", "Ann"))
}

test "only the head tutor changes the teams" {
  team = Team { name: "Lobos", color: :sea }
  expect is_allowed("bo", :head, db => db.teams.put("lobos", team))
  expect not is_allowed("ann", :tutor, db => db.teams.put("lobos", team))
  expect not is_allowed("ann", :tutor, db => db.learners.remove("ana"))
}

test "every learner is on a team" {
  expect not is_allowed("bo", :head, db => db.teams.remove("osos"))
  expect not is_allowed("bo", :head, db => db.learners.put("ana", Learner {
    team_id: "gone",
    level: :a1,
  }))
}

fn habit_of(learner_id: Str) -> Private<Habit> {
  Private(learner_id, Habit {
    creature: :erre,
    wording: habit.Wording { title: "R", wrong: "", right: "" },
  })
}

test "a learner never changes a habit or a lesson" {
  expect not is_allowed("ana", :learner, db => db.lessons.remove(1))
  expect is_allowed("marta", :tutor, db => db.habits.put("new", habit_of("ana")))
  expect not is_allowed("ana", :learner, db => db.habits.put("new", habit_of("ana")))
}

test "every habit belongs to a learner" {
  expect not is_allowed("marta", :tutor, db => db.habits.put("new", habit_of("marta")))
  expect not is_allowed("bo", :head, db => {
    db.habits.put("new", habit_of("ana"))
    db.learners.remove("ana")
  })
}

fn lesson_for(learner_id: Text) -> Lesson {
  Lesson { tutor_id: "marta", started_at: Moment.epoch(), learner_ids: [learner_id] }
}

test "a learner is in one lesson at a time" {
  expect is_allowed("pablo", :tutor, db => db.lessons.put(2, lesson_for("ben")))
  expect not is_allowed("pablo", :tutor, db => db.lessons.put(2, lesson_for("ana")))
}
