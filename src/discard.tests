// Discarding a lesson that was started by mistake.
import calls { Edit }
import tasks
import test_tabs { css, open_tab }
import server/scenarios { becomes_true, kill, start, wait }
import ../share/wording { Wording, usual_wording }
import ./account { signed_in }
import ./agenda
import ./habits
import ./history
import ./lessons
import ./main { play }
import ./marks
import ./people
import ./readings { clean, marks_by_lesson, scores_for, scores_on, slip, undone_clean, undone_slip }
import ./school { School, open_school }
import ./wall { new_wall_code }

with scenarios

const was_discarded = "This lesson was discarded. Start a new one to carry on."

const has_pablos_marks =
  "Pablo has marks in this lesson. It can't be discarded until Pablo undoes them."

// Each lesson's number, and whether it's under way.
fn listed(school: School) -> List<(Int, Bool)> {
  school.pablo.send(Server.agenda.recent_lessons()).map(it => (it.number, it.is_under_way))
}

test "a discarded lesson takes no place in the list, frees its learners, and stays discarded" {
  play(() => {
    school = open_school()
    id = school.add_habit(school.ana_id, :erre)
    for _ in 0..6 { school.marta.send(Server.lessons.end(school.start_lesson())) }
    six = listed(school)
    expect six.map(it => it.0) == [6, 5, 4, 3, 2, 1]
    discarding = Server.lessons.discard(school.start_lesson())
    school.marta.send(discarding)
    expect listed(school) == six

    expect school.pablo.send(Server.lessons.start([school.ana_id, school.ben_id])) == 8
    school.marta.send(discarding)
    school.pablo.send(Server.lessons.end(7))
    kill()
    start([])
    expect listed(school) == [(8, true)] + six
    expect school.marta.send(Server.marks.add(id, 7, :slip)) fails e and e.message == was_discarded
    expect school.marta.send(Server.lessons.add_learner(7, school.ana_id)) fails e
      and e.message == was_discarded

    school.pablo.send(Server.lessons.end(8))
    wait(3h)
    school.marta.send(discarding)
    expect listed(school).map(it => it.0) == [8, 6, 5, 4, 3, 2]
  })
}

test "a discard gives back the point that its slip took, and leaves the habit that it added" {
  play(() => {
    school = open_school()
    (marta, elola) = (school.marta, school.add_habit(school.ana_id, :elola))
    school.hear(elola, "m m p")
    lesson = school.start_lesson()
    _ = marta.send(Server.marks.add(elola, lesson, :slip))
    expect scores_for(school.ana) == ["Lobos 0", "Osos 0"]
    marta.send(Server.habits.set_aside(elola))
    porpara = school.add_habit(school.ben_id, :porpara)

    marta.send(Server.lessons.discard(lesson))
    expect scores_for(school.ana) == ["Lobos 1", "Osos 0"]
    expect marks_by_lesson(marta, elola) == [[undone_slip], [clean], [clean], [clean]]
    expect school.card(elola).stage is :retired and not school.card(elola).is_aside
    expect marta.send(Server.history.of_habit(elola)).moves.map(it => (it.tutor_name, it.kind))
      == [("Marta", :retired_by_undo), ("Marta", :set_aside)]
    expect school.card(porpara).stage is :at_large and not school.card(porpara).is_aside
  })
}

test "a habit stays aside if it would only have retired partway through a discard" {
  play(() => {
    school = open_school()
    (marta, id) = (school.marta, school.add_habit(school.ana_id, :erre))
    school.hear(id, "p p")
    lesson = school.start_lesson()
    expect marta.send(Server.marks.add(id, lesson, :clean)).effect is :retired
    expect marta.send(Server.marks.add(id, lesson, :slip)).effect is :revived
    marta.send(Server.habits.set_aside(id))
    marta.send(Server.lessons.discard(lesson))
    expect scores_for(school.ana) == ["Lobos 0", "Osos 0"]
    expect school.card(id).is_aside and school.card(id).clean_lessons == 2
  })
}

test "a discard undoes every learner's marks, even if they've left, and puts no habit back" {
  play(() => {
    school = open_school()
    (marta, was) = (school.marta, usual_wording(:erre))
    (erre, yoyo) = (school.add_habit(school.ana_id, :erre), school.add_habit(school.ana_id, :yoyo))
    marta.send(Server.habits.set_aside(yoyo))
    (lesson, bens) = (school.start_lesson(), school.add_habit(school.ben_id, :erre))
    marta.send(Server.habits.bring_back(yoyo))
    _ = marta.send(Server.habits.reword(erre, Edit.of(was, Wording { ..was, title: "Perro" })))
    for id in [erre, yoyo, bens] { _ = marta.send(Server.marks.add(id, lesson, :clean)) }
    signed_in("head").send(Server.people.set_disabled(school.ben_id, true))

    marta.send(Server.lessons.discard(lesson))
    for id in [erre, yoyo, bens] { expect marks_by_lesson(marta, id) == [[undone_clean]] }
    expect school.card(erre).wording.title == "Perro" and not school.card(yoyo).is_aside
  })
}

test "a discarded lesson's learner can join an earlier one, and a second discard leaves that alone" {
  play(() => {
    school = open_school()
    (marta, pablo, id) = (school.marta, school.pablo, school.add_habit(school.ana_id, :erre))
    earlier = pablo.send(Server.lessons.start([school.ben_id]))
    later = marta.send(Server.lessons.start([school.ana_id]))
    _ = marta.send(Server.marks.add(id, later, :clean))
    marta.send(Server.lessons.discard(later))

    pablo.send(Server.lessons.add_learner(earlier, school.ana_id))
    _ = pablo.send(Server.marks.add(id, earlier, :clean))
    marta.send(Server.lessons.discard(later))
    expect school.card(id).clean_lessons == 1 and school.card(id).listeners == ["Pablo"]
  })
}

test "only the tutor who started a lesson can discard it, and only while it's under way" {
  play(() => {
    school = open_school()
    (marta, too_late) = (school.marta, "This lesson has ended, so it can't be discarded.")
    ended = marta.send(Server.lessons.start([school.ana_id]))
    for other in [school.pablo, signed_in("head")] {
      expect other.send(Server.lessons.discard(ended)) fails e
        and e.message == "Only Marta, who started this lesson, can discard it."
    }

    expect school.ana.send(Server.lessons.discard(ended)) fails e and e.kind is :forbidden
    marta.send(Server.lessons.end(ended))
    expect marta.send(Server.lessons.discard(ended)) fails e and e.message == too_late
    forgotten = school.start_lesson()
    wait(3h)
    expect marta.send(Server.lessons.discard(forgotten)) fails e and e.message == too_late
    expect marta.send(Server.lessons.discard(3)) fails e and e.message == "There's no such lesson."
    expect listed(school) == [(forgotten, false), (ended, false)]
  })
}

test "a lesson isn't discarded while a colleague's mark stands in it, even by the head tutor" {
  play(() => {
    school = open_school()
    starter = if each(true, false) { school.marta } else { signed_in("head") }
    (anas, bens) = (school.add_habit(school.ana_id, :erre), school.add_habit(school.ben_id, :erre))
    lesson = starter.send(Server.lessons.start([school.ana_id, school.ben_id]))
    _ = starter.send(Server.marks.add(anas, lesson, :clean))
    _ = school.pablo.send(Server.marks.add(bens, lesson, :slip))
    expect starter.send(Server.lessons.discard(lesson)) fails e and e.message == has_pablos_marks
    expect marks_by_lesson(school.marta, anas) == [[clean]]
    expect marks_by_lesson(school.marta, bens) == [[slip]]
    expect listed(school) == [(lesson, true)]

    _ = school.pablo.send(Server.marks.undo(bens, 0))
    starter.send(Server.lessons.discard(lesson))
    expect marks_by_lesson(school.marta, anas) == [[undone_clean]] and listed(school).is_empty()
  })
}

test "a tap that races a discard is refused or undone, unless it's a colleague's and comes first" {
  play(() => {
    school = open_school()
    (id, lesson) = (school.add_habit(school.ana_id, :erre), school.start_lesson())
    is_own = each(true, false)
    tapper = if is_own { school.marta } else { school.pablo }
    simulate(only: [], () => {
      replies = tasks.map_index(2, i => {
        if i == 0 {
          return school.marta.post_call(Server.lessons.discard(lesson))
        }

        tapper.post_call(Server.marks.add(id, lesson, :clean))
      })

      if replies[1].status() != 200 {
        expect replies[1].contains(was_discarded) and replies[0].status() == 200
        expect marks_by_lesson(school.marta, id).is_empty() and listed(school).is_empty()
      } else if is_own {
        expect replies[0].status() == 200
        expect marks_by_lesson(school.marta, id) == [[undone_clean]] and listed(school).is_empty()
      } else {
        expect replies[0].contains(has_pablos_marks)
        expect marks_by_lesson(school.marta, id) == [[clean]] and listed(school) == [(lesson, true)]
      }
    })
  })
}

test "a discard is saved whole or not at all, even if the server crashes or its disk fails" {
  play(() => {
    school = open_school()
    ids = [school.ana_id, school.ben_id].map(id => school.add_habit(id, :erre))
    lesson = school.start_lesson()
    for id in ids { _ = school.marta.send(Server.marks.add(id, lesson, :clean)) }
    reply = simulate(() => school.marta.post_call(Server.lessons.discard(lesson)))
    kill()
    start([])
    is_discarded = listed(school).is_empty()
    expect is_discarded or reply.end is not :status(200)
    for id in ids {
      expect marks_by_lesson(school.marta, id)
        == [[if is_discarded { undone_clean } else { clean }]]
    }
  })
}

// ## Through the page

test "a tutor is told how many marks will be undone, and can back out or confirm" with test_tabs {
  play(() => {
    school = open_school()
    id = school.add_habit(school.ana_id, :serestar)
    school.hear(id, "p p")
    wall = open_tab("/wall#{new_wall_code()}", browser: "wall")
    tab = school.marta.open_tab("/lessons/{school.start_lesson()}")
    for _ in 0..2 { tab.click("Clean: Ser or estar, Ana") }
    tab.click("Discard lesson")
    expect tab.is_visible("2 marks will be undone, for good.")
    tab.click("Cancel")
    expect tab.count(css("dialog")) == 0 and scores_for(school.ana) == ["Lobos 1", "Osos 0"]
    expect becomes_true(1s, () => wall.texts(css(".score strong")) == ["1", "0"])

    for button in ["Discard lesson", "Discard it"] { tab.click(button) }
    expect tab.has_text(css("hgroup"), "This lesson was discarded")
    expect tab.count(css("main button")) == 0
    expect scores_on(tab) == ["Lobos 0", "Osos 0"]
    expect becomes_true(1s, () => wall.texts(css(".score strong")) == ["0", "0"])

    tab.click("Start another")
    expect tab.texts(css("#one-more :is(h3, small)")) == ["Ana: Ser or estar", "Heard by Pablo"]
    expect tab.count(css(".past li")) == 2
    tab.visit("/habits/{id}")
    expect tab.is_visible("2 of 3 clean lessons")
    expect tab.texts(css(".entry")) == [
      "Marta heard it clean (undone)", "Marta heard it clean (undone)",
      "Pablo heard it clean", "Pablo heard it clean",
    ]
  })
}

test "the question counts the marks that stand now, and says if a colleague's is in the way"
    with test_tabs {
  play(() => {
    school = open_school()
    (marta, pablo) = (school.marta, school.pablo)
    (anas, bens) = (school.add_habit(school.ana_id, :erre), school.add_habit(school.ben_id, :erre))
    school.hear(anas, "m m p")
    lesson = school.start_lesson()
    tab = marta.open_tab("/lessons/{lesson}")
    tab.click("Discard lesson")
    expect tab.is_visible("0 marks will be undone, for good.")
    _ = marta.send(Server.marks.add(anas, lesson, :slip))
    expect becomes_true(1s, () => tab.is_visible("1 mark will be undone, for good."))

    _ = pablo.send(Server.marks.add(bens, lesson, :clean))
    expect becomes_true(1s, () => tab.is_visible(has_pablos_marks))
    expect tab.is_disabled("Discard it")
    _ = pablo.send(Server.marks.undo(bens, 0))
    _ = marta.send(Server.marks.add(bens, lesson, :clean))
    expect becomes_true(1s, () => tab.is_visible("2 marks will be undone, for good."))

    pablo.send(Server.lessons.end(lesson))
    tab.click("Discard it")
    expect tab.has_text(css("dialog"), "This lesson has ended, so it can't be discarded.")
  })
}

test "only the tutor who started a lesson is offered its discard, while it's under way"
    with test_tabs {
  play(() => {
    school = open_school()
    lesson = school.start_lesson()
    for other in [school.pablo, signed_in("head")] {
      theirs = other.open_tab("/lessons/{lesson}")
      expect theirs.is_visible("End lesson") and not theirs.is_visible("Discard lesson")
    }

    if each(true, false) { school.marta.send(Server.lessons.end(lesson)) } else { wait(3h) }
    tab = school.marta.open_tab("/lessons/{lesson}")
    expect tab.has_text(css("hgroup"), "This lesson has ended")
    expect not tab.is_visible("Discard lesson")
  })
}

test "a phone whose tap crosses the laptop's discard says that the lesson was discarded"
    with test_tabs {
  play(() => {
    school = open_school()
    (id, address) = (school.add_habit(school.ana_id, :erre), "/lessons/{school.start_lesson()}")
    (laptop, phone) = (school.marta.open_tab(address), signed_in("Marta").open_tab(address))
    laptop.click("Discard lesson")
    is_tap_late = each(true, false)
    if is_tap_late {
      phone.set_network(:late_request(2s), only: "/_calls/marks/add")
    } else {
      laptop.set_network(:late_request(2s), only: "/_calls/lessons/discard")
    }

    laptop.click("Discard it")
    phone.click("Clean: The rolled r, Ana")
    wait(3s)
    for tab in [laptop, phone] {
      expect tab.has_text(css("hgroup"), "This lesson was discarded")
    }

    expect school.card(id).clean_lessons == 0
    expect marks_by_lesson(school.marta, id).size == if is_tap_late { 0 } else { 1 }
  })
}
