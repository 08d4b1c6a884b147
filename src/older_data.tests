// Data that an earlier release could save, and that today's rules would refuse. This scene's start
// doesn't test `State.invariants` on it, as a real one does.
import calls { Edit }
import test_tabs { css }
import server/private_rows { Private }
import server/rules
import server/saved_state
import server/scenarios
import server/store
import ../share/creatures { Creature }
import ./account { signed_in }
import ./agenda
import ./board
import ./habit { Wording }
import ./habits
import ./learners
import ./lessons
import ./main
import ./marks
import ./people_helpers { new_tutor }
import ./retirement { Mark }
import ./state { Learner, Team }
import ./teams

// A habit from before any could be set aside.
data OlderHabit { creature: Creature, wording: Wording, marks: List<Mark> = [] }

// A lesson from before any could be discarded.
data OlderLesson { tutor_id: Text, started_at: Moment, learner_ids: List<Text>, is_ended: Bool }

// The same store as State, with no rules.
type Unruled {
  names: store.Table<Text, Text> = store.Table(),
  teams: store.Table<Text, Team> = store.Table(),
  learners: store.Table<Text, Learner> = store.Table(),
  habits: store.Table<Text, Private<OlderHabit>> = store.Table(),
  lessons: store.Table<Int, OlderLesson> = store.Table(),
  sample_accounts: List<Text> = [],
}

Unruled is store.Tables

Unruled is saved_state.Stored {
  keeps_members = true
  keeps_jobs = true

  fn rules(_before: Unruled, _after: Unruled, edit _tx: saved_state.Tx) {}
}

const unruled = saved_state.Database<Unruled>.new()

fn bicho(title: Str) -> OlderHabit {
  OlderHabit { creature: :bicho, wording: Wording { title, wrong: "", right: "" } }
}

fn save_older_data() {
  with saved_state.Store = unruled.open(state.store_options) {
    unruled.change(rules.no_caller(), (db, _) => {
      db.teams.insert("lobos", Team { name: "Lobos", color: :sea })
      db.names.insert("ana", "Ana")
      db.learners.insert("ana", Learner { team_id: "lobos", level: :a1 })
      db.habits.insert("first", Private("ana", bicho("Muy or mucho")))
      db.habits.insert("second", Private("ana", bicho("Muy  or mucho")))
      for number, is_ended in [true, false] {
        db.lessons.insert(number + 1, OlderLesson {
          tutor_id: "gone",
          started_at: Moment.epoch(),
          learner_ids: ["ana"],
          is_ended,
        })
      }
    })
  }
}

fn main_on_older_data() -> u8 {
  save_older_data() catch e { panic("{e}") }
  main.main()
}

test "two titles that differ by a space can both be marked, reworded and score" with scenarios {
  scenarios.run(main_on_older_data, settings: main.test_settings(), () => {
    (marta, pablo) = (new_tutor("Marta").0, new_tutor("Pablo").0)
    for tutor in [marta, marta, pablo] {
      lesson = tutor.send(Server.lessons.start(["ana"]))
      for id in ["first", "second"] { _ = tutor.send(Server.marks.add(id, lesson, :clean)) }
      tutor.send(Server.lessons.end(lesson))
    }

    expect marta.send(Server.board.standings())[0].score == 2
    for card in marta.send(Server.learners.profile("ana")).cards {
      reworded = Wording { ..card.wording, wrong: "Es mucho bueno" }
      expect marta.send(Server.habits.reword(card.id, Edit.of(card.wording, reworded))) == reworded
    }

    _ = marta.send(Server.habits.add("ana", :bicho, bicho("Muy or poco").wording))
    expect marta.send(Server.habits.add("ana", :bicho, bicho("Muyor mucho").wording)) fails e
      and e.message == "Ana already has that habit."
  })
}

test "older data opens with nothing set aside, and its habits can be" with scenarios {
  scenarios.run(main_on_older_data, settings: main.test_settings(), () => {
    (marta, reading) = (new_tutor("Marta").0, Server.learners.profile("ana"))
    expect marta.send(reading).cards.map(card => card.is_aside) == [false, false]
    marta.send(Server.habits.set_aside("second"))
    expect marta.send(reading).cards.map(card => card.is_aside) == [false, true]
  })
}

test "older data opens with no lesson discarded, and a new one can be" with scenarios {
  scenarios.run(main_on_older_data, settings: main.test_settings(), () => {
    marta = new_tutor("Marta").0
    marta.send(Server.lessons.discard(marta.send(Server.lessons.start(["ana"]))))
    expect marta.send(Server.agenda.recent_lessons()).map(it => (it.number, it.learner_names))
      == [(2, ["Ana"]), (1, ["Ana"])]
  })
}

// Ana has "Muy or mucho" twice, once with a zero-width space, and both are retired. Two teams'
// names differ in that way too.
fn save_a_hidden_pair() {
  with saved_state.Store = unruled.open(state.store_options) {
    unruled.change(rules.no_caller(), (db, _) => {
      db.teams.insert("lookalike", Team { name: "Lo\u{200b}bos", color: :rose })
      db.teams.insert("lobos", Team { name: "Lobos", color: :sea })
      db.names.insert("ana", "Ana")
      db.learners.insert("ana", Learner { team_id: "lobos", level: :a1 })
      var heard = List<Mark>()
      for i, tutor_id in ["one", "one", "another"] {
        at = Moment.epoch()
        db.lessons.insert(i + 1, OlderLesson {
          tutor_id,
          started_at: at,
          learner_ids: ["ana"],
          is_ended: true,
        })

        heard.push(Mark { kind: :clean, tutor_id, lesson: i + 1, at })
      }

      for (id, title) in [("first", "Muy or mucho"), ("second", "Muy\u{200b}or mucho")] {
        db.habits.insert(id, Private("ana", OlderHabit { ..bicho(title), marks: heard }))
      }
    })
  }
}

fn main_on_a_hidden_pair() -> u8 {
  save_a_hidden_pair() catch e { panic("{e}") }
  main.main()
}

test "two titles that differ by an invisible character keep their points, and work as before"
    with scenarios, test_tabs {
  scenarios.run(main_on_a_hidden_pair, settings: main.test_settings(), () => {
    marta = new_tutor("Marta").0
    expect marta.send(Server.board.standings())[0].score == 2
    for id in ["first", "second"] {
      tab = marta.open_tab("/habits/{id}")
      tab.click("Reword")
      tab.type("What they say", "Es mucho bueno")
      tab.click("Save")
      expect tab.texts(css(".example del")) == ["Es mucho bueno"]
    }

    lesson = marta.send(Server.lessons.start(["ana"]))
    _ = marta.send(Server.marks.add(each("first", "second"), lesson, :slip))
    expect marta.send(Server.board.standings())[0].score == 1
  })
}

test "a team whose name differs from another's by an invisible character can change its color"
    with scenarios {
  scenarios.run(main_on_a_hidden_pair, settings: main.test_settings(), () => {
    was = teams.Details { name: "Lobos", color: :sea }
    recoloring = Server.teams.update("lobos", Edit.of(was, teams.Details { ..was, color: :plum }))
    expect signed_in("head").send(recoloring).color is :plum
  })
}
