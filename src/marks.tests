import server/scenarios { kill, start, wait }
import ../share/creatures { Creature }
import ./account { signed_in }
import ./lessons
import ./main { play }
import ./school { open_school }
import ./habits
import ./history

with scenarios

test "a second listener retires a habit, and a slip brings it back" {
  play(() => {
    school = open_school()
    id = school.add_habit(school.ana_id, :serestar)
    school.hear(id, "m m m")
    expect school.cards(school.ana_id)[0].stage is :needs_second_listener

    lesson = school.start_lesson()
    expect school.marta.send(Server.marks.add(id, lesson, :clean)).effect is :noted
    expect school.pablo.send(Server.marks.add(id, lesson, :clean)).effect is :retired
    expect school.cards(school.ana_id)[0].listeners == ["Marta", "Pablo"]
    slip = school.marta.send(Server.marks.add(id, lesson, :slip))
    expect slip == Receipt { position: 5, effect: :revived }
    expect school.cards(school.ana_id)[0].clean_lessons == 0
    expect school.marta.send(Server.marks.undo(id, 5)) is :retired
    expect school.marta.send(Server.marks.undo(id, 5)) is :noted
  })
}

test "only the tutor who made a mark can undo it, even a week later" {
  play(() => {
    school = open_school()
    id = school.add_habit(school.ana_id, :serestar)
    school.hear(id, "m m p")
    wait(168h)
    undoing = Server.marks.undo(id, 2)
    for other in [school.marta, signed_in("head")] {
      expect other.send(undoing) fails e and e.message == "Only Pablo can undo that mark."
    }

    expect school.ana.send(undoing) fails e and e.kind is :forbidden
    expect school.pablo.send(Server.marks.undo(id, each(-1, 3))) fails e and e.kind is :not_found
    expect school.pablo.send(undoing) is :revived
  })
}

test "an undo of the last tap is refused only while the tutor has a later one in that lesson" {
  play(() => {
    school = open_school()
    (marta, id) = (school.marta, school.add_habit(school.ana_id, :serestar))
    school.hear(id, "m")
    lesson = school.start_lesson()
    for tutor in [marta, marta, marta, school.pablo] {
      _ = tutor.send(Server.marks.add(id, lesson, :clean))
    }

    expect marta.send(Server.marks.undo(id, 2, only_if_latest: true)) fails e and e.kind is :invalid
    _ = marta.send(Server.marks.undo(id, 1))
    for position in [1, 0, 3, 2] {
      _ = marta.send(Server.marks.undo(id, position, only_if_latest: true))
    }

    expect school.card(id).listeners == ["Pablo"]
  })
}

test "a learner can't mark anyone's habit, or run a lesson" {
  play(() => {
    school = open_school()
    (id, lesson) = (school.add_habit(school.ana_id, :serestar), school.start_lesson())
    for learner in [school.ana, school.ben] {
      expect learner.send(Server.marks.add(id, lesson, :clean)) fails e and e.kind is :forbidden
      expect learner.send(Server.lessons.start([school.ben_id])) fails e and e.kind is :forbidden
      expect learner.send(Server.lessons.end(lesson)) fails e and e.kind is :forbidden
    }
  })
}

test "a mark needs a lesson that's under way, with that learner in it" {
  play(() => {
    school = open_school()
    id = school.add_habit(school.ana_id, :serestar)
    lesson = school.marta.send(Server.lessons.start([school.ben_id]))
    tapping = Server.marks.add(id, lesson, :clean)
    expect school.marta.send(tapping) fails e and e.message == "Ana isn't in this lesson."
    school.marta.send(Server.lessons.add_learner(lesson, school.ana_id))
    _ = school.marta.send(tapping)
    expect school.marta.send(Server.lessons.take_out(lesson, school.ana_id)) fails e
      and e.message == "Ana has marks in this lesson, so stays in it."
    wait(3h)
    expect school.marta.send(tapping) fails e and e.message.starts_with("This lesson has ended.")
  })
}

test "a learner who was marked in the wrong lesson can be moved to an earlier one, and marked there" {
  play(() => {
    school = open_school()
    (marta, pablo, ana_id) = (school.marta, school.pablo, school.ana_id)
    id = school.add_habit(ana_id, :serestar)
    school.hear(id, "p p")
    earlier = marta.send(Server.lessons.start([school.ben_id]))
    later = pablo.send(Server.lessons.start([ana_id]))
    mistake = pablo.send(Server.marks.add(id, later, each(:clean, :slip)))
    _ = pablo.send(Server.marks.undo(id, mistake.position))
    pablo.send(Server.lessons.take_out(later, ana_id))
    marta.send(Server.lessons.add_learner(earlier, ana_id))
    expect marta.send(Server.marks.add(id, earlier, :clean)).effect is :retired

    // The history goes by the order of the lessons, as the retirement rule does.
    marta.send(Server.lessons.end(earlier))
    pablo.send(Server.lessons.add_learner(later, ana_id))
    expect pablo.send(Server.marks.add(id, later, :slip)).effect is :revived
    expect pablo.send(Server.history.of_habit(id)).chapters.map(chapter => chapter.effect)
      == [:revived, :retired, :noted, :noted]
  })
}

test "a habit can be removed only once its marks are undone" {
  play(() => {
    school = open_school()
    id = school.add_habit(school.ana_id, :serestar)
    school.hear(id, "p!")
    expect school.marta.send(Server.habits.remove(id)) fails e
      and e.message == "A tutor has marked this habit, so it stays."
    _ = school.pablo.send(Server.marks.undo(id, 0))
    school.marta.send(Server.habits.remove(id))
    expect school.cards(school.ana_id).is_empty()
  })
}

test "retiring a habit makes room for another" {
  play(() => {
    school = open_school()
    ids = Creature.all[..5].map(creature => school.add_habit(school.ana_id, creature))
    school.hear(ids[0], "m m p")
    _ = school.add_habit(school.ana_id, :ojala)
    expect school.add_habit(school.ana_id, :fuiba) fails _
  })
}

test "a tap is saved once, even if the server crashes or its disk fails" {
  play(() => {
    school = open_school()
    (id, lesson) = (school.add_habit(school.ana_id, :serestar), school.start_lesson())
    (same_tap, tapping) =
      (school.marta.with_header("idempotency-key", "tap"), Server.marks.add(id, lesson, :slip))
    _ = simulate(() => same_tap.post_call(tapping))
    expect same_tap.send(tapping).position == 0
    kill()
    start([])
    expect school.pablo.send(tapping).position == 1
  })
}
