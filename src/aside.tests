// Setting a habit aside for later, and bringing it back.
import calls { Edit }
import tasks
import test_tabs { css }
import server/scenarios { becomes_true, kill, start }
import ../share/creatures { Creature }
import ../share/wording { Wording, usual_wording }
import ./agenda
import ./habits
import ./history
import ./main { play }
import ./marks
import ./readings { scores_for }
import ./room
import ./school { School, open_school }

with scenarios

const no_place = "Ana has enough creatures at large. Retire one or set one aside first."

// How many of Ana's habits are at large, and how many are set aside.
fn anas_counts(school: School) -> (Int, Int) {
  cards = school.cards(school.ana_id)
  (cards.count(it => not it.is_aside and it.stage is not :retired), cards.count(it => it.is_aside))
}

fn give_ana(school: School, creatures: [Creature]) -> List<Text> {
  creatures.map(creature => school.add_habit(school.ana_id, creature))
}

test "with five at large, a habit is added as set aside, and comes back in another's place" {
  play(() => {
    school = open_school()
    (marta, pablo, ana_id) = (school.marta, school.pablo, school.ana_id)
    erre = give_ana(school, [:erre, :yoyo, :sina, :fuiba, :ojala])[0]
    school.hear(erre, "m!")
    expect school.add_habit(ana_id, :porpara) fails e and e.message == no_place
    porpara = marta.send(Server.habits.add(ana_id, :porpara, usual_wording(:porpara), true))
    expect marta.send(Server.habits.bring_back(porpara)) fails e and e.message == no_place

    pablo.send(Server.habits.set_aside(erre))
    pablo.send(Server.habits.bring_back(porpara))
    expect marta.send(Server.habits.add(ana_id, :erre, usual_wording(:erre), true)) fails e
      and e.message == "Ana already has that habit, set aside for later."
    expect marta.send(Server.habits.remove(erre)) fails e
      and e.message == "A tutor has marked this habit, so it stays."

    kill()
    start([])
    expect anas_counts(school) == (5, 1) and school.card(erre).is_aside
    expect marta.send(Server.history.of_habit(porpara)).moves.map(it => (it.tutor_name, it.kind))
      == [("Pablo", :brought_back), ("Marta", :set_aside)]
  })
}

test "any number can be set aside, and each is reworded and removed like any other habit" {
  play(() => {
    school = open_school()
    (marta, was) = (school.marta, usual_wording(:serestar))
    ids = Creature.all.map(creature => {
      marta.send(Server.habits.add(school.ana_id, creature, usual_wording(creature), true))
    })

    expect marta.send(Server.habits.reword(ids[0], Edit.of(was, usual_wording(:erre)))) fails e
      and e.message == "Ana already has that habit, set aside for later."
    _ = marta.send(Server.habits.reword(ids[0], Edit.of(was, Wording { ..was, title: "To be" })))
    expect anas_counts(school) == (0, 13)
    marta.send(Server.habits.remove(ids[0]))
    expect anas_counts(school) == (0, 12)
  })
}

test "a habit that's set aside takes no Clean, and has its progress when it's brought back" {
  play(() => {
    school = open_school()
    (id, pablo) = (school.add_habit(school.ana_id, :serestar), school.pablo)
    school.hear(id, "m m m")
    expect pablo.send(Server.agenda.within_reach()).map(it => it.stage) == [:needs_second_listener]
    school.marta.send(Server.habits.set_aside(id))
    expect pablo.send(Server.agenda.within_reach()).is_empty()

    lesson = school.start_lesson()
    expect not pablo.send(Server.room.open(lesson)).seats[0].tallies[0].would_retire
    expect pablo.send(Server.marks.add(id, lesson, :clean)) fails e
      and e.message == "This habit is set aside. Bring it back before you mark it clean."
    expect scores_for(school.ana) == ["Lobos 0", "Osos 0"]

    pablo.send(Server.habits.bring_back(id))
    expect school.card(id).clean_lessons == 3
    expect scores_for(school.ana) == ["Lobos 0", "Osos 0"]
    expect pablo.send(Server.marks.add(id, lesson, :clean)).effect is :retired
    expect scores_for(school.ana) == ["Lobos 1", "Osos 0"]
    expect pablo.send(Server.habits.set_aside(id)) fails e
      and e.message == "This habit has retired, so it can't be set aside."
  })
}

test "a habit that's set aside can slip, and stays aside when that's undone" {
  play(() => {
    school = open_school()
    id = school.add_habit(school.ana_id, :erre)
    school.hear(id, "m m")
    school.marta.send(Server.habits.set_aside(id))
    slip = school.pablo.send(Server.marks.add(id, school.start_lesson(), :slip))
    expect school.card(id).is_aside and school.card(id).clean_lessons == 0
    expect school.pablo.send(Server.marks.undo(id, slip.position)) is :noted
    expect school.card(id).is_aside and school.card(id).clean_lessons == 2
  })
}

test "an undo that retires a habit that's set aside scores, and a later slip puts it at large" {
  play(() => {
    school = open_school()
    id = school.add_habit(school.ana_id, :elola)
    school.hear(id, "m m p")
    expect scores_for(school.ana) == ["Lobos 1", "Osos 0"]
    school.hear(id, "m!")
    school.marta.send(Server.habits.set_aside(id))
    expect scores_for(school.ana) == ["Lobos 0", "Osos 0"]

    // Retiring takes no place, and the relapse may go past the limit.
    _ = give_ana(school, [:erre, :yoyo, :sina, :fuiba, :ojala])
    expect school.marta.send(Server.marks.undo(id, 3)) is :retired
    expect scores_for(school.ana) == ["Lobos 1", "Osos 0"] and anas_counts(school) == (5, 0)
    school.hear(id, "p!")
    expect scores_for(school.ana) == ["Lobos 0", "Osos 0"] and anas_counts(school) == (6, 0)
  })
}

test "setting aside what's aside, or bringing back what isn't, changes nothing, even at the limit" {
  play(() => {
    school = open_school()
    [retired, aside] = give_ana(school, [:elola, :porpara]) else never
    school.hear(retired, "m m p")
    school.marta.send(Server.habits.set_aside(aside))
    at_large = give_ana(school, [:erre, :yoyo, :sina, :fuiba, :ojala])[0]
    for (id, request) in [
      (aside, Server.habits.set_aside(aside)),
      (retired, Server.habits.bring_back(retired)),
      (at_large, Server.habits.bring_back(at_large)),
    ] {
      was = school.pablo.send(Server.history.of_habit(id))
      school.pablo.send(request)
      expect school.pablo.send(Server.history.of_habit(id)) == was
    }
  })
}

test "when two tutors try for a learner's last place at once, one gets it" {
  play(() => {
    school = open_school()
    aside = give_ana(school, [:elola, :porpara])
    for id in aside { school.marta.send(Server.habits.set_aside(id)) }
    _ = give_ana(school, [:erre, :yoyo, :sina, :fuiba])
    pablo_adds = each(false, true)
    simulate(only: [], () => {
      replies = tasks.map_index(2, i => {
        if i == 1 and pablo_adds {
          school.pablo.post_call(Server.habits.add(school.ana_id, :ojala, usual_wording(:ojala)))
        } else {
          [school.marta, school.pablo][i].post_call(Server.habits.bring_back(aside[i]))
        }
      })

      expect replies.count(reply => reply.status() == 200) == 1
      expect replies.count(reply => reply.contains(no_place)) == 1
      expect anas_counts(school).0 == 5
    })
  })
}

test "when two tutors set one habit aside at once, both are accepted and it's recorded once" {
  play(() => {
    school = open_school()
    id = school.add_habit(school.ana_id, :erre)
    simulate(only: [], () => {
      _ = tasks.map_index(2, i => [school.marta, school.pablo][i].send(Server.habits.set_aside(id)))
      expect school.ana.send(Server.history.of_habit(id)).moves.map(it => it.kind) == [:set_aside]
    })
  })
}

test "when a Clean that would retire a habit races its setting aside, one of them wins" {
  play(() => {
    school = open_school()
    id = school.add_habit(school.ana_id, :serestar)
    school.hear(id, "m m m")
    lesson = school.start_lesson()
    simulate(only: [], () => {
      statuses = tasks.map_index(2, i => {
        if i == 0 {
          return school.marta.post_call(Server.habits.set_aside(id)).status()
        }

        school.pablo.post_call(Server.marks.add(id, lesson, :clean)).status()
      })

      expect statuses.sorted() == [200, 400]
      expect school.card(id).is_aside == (statuses[0] == 200)
      expect scores_for(school.ana) == ["Lobos {Int(statuses[1] == 200)}", "Osos 0"]
    })
  })
}

test "a learner can't set a habit aside or bring one back, even their own" {
  play(() => {
    school = open_school()
    [at_large, aside] = give_ana(school, [:erre, :porpara]) else never
    school.marta.send(Server.habits.set_aside(aside))
    for learner in [school.ana, school.ben] {
      expect learner.send(Server.habits.set_aside(at_large)) fails e and e.kind is :forbidden
      expect learner.send(Server.habits.bring_back(aside)) fails e and e.kind is :forbidden
    }
  })
}

// ## Through the page

const aside_box = "Set it aside for later"
const only_aside = "Ana has enough creatures at large, so a new one can only be added as set aside."

test "a tutor chooses to add a habit as set aside, and is then shown that it's there"
    with test_tabs {
  play(() => {
    school = open_school()
    tab = school.marta.open_tab("/learners/{school.ana_id}")
    tab.click("Add a habit")
    tab.click("Por or para")
    expect not tab.is_checked(aside_box)
    tab.click(aside_box)
    tab.click("Add")
    expect tab.texts(css("#for-later h3")) == ["Por or para"] and anas_counts(school) == (0, 1)

    tab.click("Add a habit")
    expect tab.texts(css(".choices :disabled")) == ["Por or para Set aside"]
  })
}

test "the form says when set aside is the only choice, even if the fifth comes while it's open"
    with test_tabs {
  play(() => {
    school = open_school()
    _ = give_ana(school, [:erre, :yoyo, :sina, :fuiba])
    tab = school.pablo.open_tab("/learners/{school.ana_id}")
    tab.click("Add a habit")
    tab.click("Por or para")
    expect not tab.is_visible(only_aside) and tab.is_enabled(aside_box)

    _ = give_ana(school, [:ojala])
    expect becomes_true(2s, () => tab.is_visible(only_aside))
    expect tab.is_checked(aside_box) and tab.is_disabled(aside_box)
    tab.click("Add")
    expect tab.texts(css("#for-later h3")) == ["Por or para"] and anas_counts(school) == (5, 1)

    tab.click("Add a habit")
    expect tab.is_visible(only_aside)
  })
}
