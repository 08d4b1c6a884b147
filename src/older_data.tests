// Data that an earlier release could save, and that today's rules would refuse. This scene's start
// doesn't test `State.invariants` on it, as a real one does.
import calls { Edit }
import test_tabs { css }
import server/private_rows { Private }
import server/rules
import server/saved_state
import server/scenarios
import server/store
import ../share/creatures { Creature }
import ../share/wording { Wording }
import ./account { signed_in }
import ./agenda
import ./board
import ./habit { titled }
import ./habits
import ./learners
import ./lessons
import ./main
import ./marks
import ./people_helpers { new_tutor }
import ./retirement { Mark }
import ./state { Learner, Team }
import ./teams

// A habit from before any could be set aside.
data OlderHabit { creature: Creature, wording: Wording, marks: List<Mark> = [] }

// A lesson from before any could be discarded.
data OlderLesson { tutor_id: Text, started_at: Moment, learner_ids: List<Text>, is_ended: Bool }

// The same store as State, with no rules.
type Unruled {
  names: store.Table<Text, Text> = store.Table(),
  teams: store.Table<Text, Team> = store.Table(),
  learners: store.Table<Text, Learner> = store.Table(),
  habits: store.Table<Text, Private<OlderHabit>> = store.Table(),
  lessons: store.Table<Int, OlderLesson> = store.Table(),
  sample_accounts: List<Text> = [],
}

Unruled is store.Tables

Unruled is saved_state.Stored {
  keeps_members = true
  keeps_jobs = true

  fn rules(_before: Unruled, _after: Unruled, edit _tx: saved_state.Tx) {}
}

const unruled = saved_state.Database<Unruled>.new()

// Plays a scene on a server that starts with Ana, who is on Lobos, and with what `add_rows` adds.
fn play_on(add_rows: concurrent fn(edit Unruled), scene: fn()) {
  scenarios.run(() => {
    save(add_rows) catch e { panic("{e}") }
    main.main()
  }, settings: main.test_settings(), scene)
}

fn save(add_rows: fn(edit Unruled)) {
  with saved_state.Store = unruled.open(state.store_options) {
    unruled.change(rules.no_caller(), (db, _) => {
      db.teams.insert("lobos", Team { name: "Lobos", color: :sea })
      db.names.insert("ana", "Ana")
      db.learners.insert("ana", Learner { team_id: "lobos", level: :a1 })
      add_rows(edit db)
    })
  }
}

fn anas_bicho(title: Str, marks: [Mark] = []) -> Private<OlderHabit> {
  Private("ana", OlderHabit { creature: :bicho, wording: titled(title), marks })
}

fn anas_lesson(tutor_id: Str, is_ended: Bool) -> OlderLesson {
  OlderLesson { tutor_id, started_at: Moment.epoch(), learner_ids: ["ana"], is_ended }
}

// Ana has "Muy or mucho" twice, once with a second space, and two lessons in which nothing was
// marked.
fn a_spaced_pair(edit db: Unruled) {
  db.habits.insert("first", anas_bicho("Muy or mucho"))
  db.habits.insert("second", anas_bicho("Muy  or mucho"))
  db.lessons.insert(1, anas_lesson("gone", is_ended: true))
  db.lessons.insert(2, anas_lesson("gone", is_ended: false))
}

test "two titles that differ by a space can both be marked, reworded and score" with scenarios {
  play_on(a_spaced_pair, () => {
    (marta, pablo) = (new_tutor("Marta").0, new_tutor("Pablo").0)
    for tutor in [marta, marta, pablo] {
      lesson = tutor.send(Server.lessons.start(["ana"]))
      for id in ["first", "second"] { _ = tutor.send(Server.marks.add(id, lesson, :clean)) }
      tutor.send(Server.lessons.end(lesson))
    }

    expect marta.send(Server.board.standings())[0].score == 2
    for card in marta.send(Server.learners.profile("ana")).cards {
      reworded = Wording { ..card.wording, wrong: "Es mucho bueno" }
      expect marta.send(Server.habits.reword(card.id, Edit.of(card.wording, reworded))) == reworded
    }

    _ = marta.send(Server.habits.add("ana", :bicho, titled("Muy or poco")))
    expect marta.send(Server.habits.add("ana", :bicho, titled("Muyor mucho"))) fails e
      and e.message == "Ana already has that habit."
  })
}

test "older data opens with nothing set aside, and its habits can be" with scenarios {
  play_on(a_spaced_pair, () => {
    (marta, reading) = (new_tutor("Marta").0, Server.learners.profile("ana"))
    expect marta.send(reading).cards.map(card => card.is_aside) == [false, false]
    marta.send(Server.habits.set_aside("second"))
    expect marta.send(reading).cards.map(card => card.is_aside) == [false, true]
  })
}

test "older data opens with no lesson discarded, and a new one can be" with scenarios {
  play_on(a_spaced_pair, () => {
    marta = new_tutor("Marta").0
    marta.send(Server.lessons.discard(marta.send(Server.lessons.start(["ana"]))))
    expect marta.send(Server.agenda.recent_lessons()).map(it => (it.number, it.learner_names))
      == [(2, ["Ana"]), (1, ["Ana"])]
  })
}

// Ana has "Muy or mucho" twice, once with a zero-width space, and both are retired. Two teams'
// names differ in that way too.
fn a_hidden_pair(edit db: Unruled) {
  db.teams.insert("lookalike", Team { name: "Lo\u{200b}bos", color: :rose })
  var heard = List<Mark>()
  for i, tutor_id in ["one", "one", "another"] {
    db.lessons.insert(i + 1, anas_lesson(tutor_id, is_ended: true))
    heard.push(Mark { kind: :clean, tutor_id, lesson: i + 1, at: Moment.epoch() })
  }

  db.habits.insert("first", anas_bicho("Muy or mucho", heard))
  db.habits.insert("second", anas_bicho("Muy\u{200b}or mucho", heard))
}

test "two titles that differ by an invisible character keep their points, and work as before"
    with scenarios, test_tabs {
  play_on(a_hidden_pair, () => {
    marta = new_tutor("Marta").0
    expect marta.send(Server.board.standings())[0].score == 2
    for id in ["first", "second"] {
      tab = marta.open_tab("/habits/{id}")
      tab.click("Reword")
      tab.type("What they say", "Es mucho bueno")
      tab.click("Save")
      expect tab.texts(css(".example del")) == ["Es mucho bueno"]
    }

    lesson = marta.send(Server.lessons.start(["ana"]))
    _ = marta.send(Server.marks.add(each("first", "second"), lesson, :slip))
    expect marta.send(Server.board.standings())[0].score == 1
  })
}

test "a team whose name differs from another's by an invisible character can change its color"
    with scenarios {
  play_on(a_hidden_pair, () => {
    was = teams.Details { name: "Lobos", color: :sea }
    recoloring = Server.teams.update("lobos", Edit.of(was, teams.Details { ..was, color: :plum }))
    expect signed_in("head").send(recoloring).color is :plum
  })
}
