import tasks
import server/scenarios { move_clock, wait }
import ./account { signed_in }
import ./agenda
import ./main { play }
import ./marks
import ./people
import ./room
import ./school { open_school }

with scenarios

test "when two tutors start a lesson with one learner at once, the second is told to join" {
  play(() => {
    school = open_school()
    simulate(only: [], () => {
      tutors = [school.marta, school.pablo]
      replies = tasks.map_index(2, i => tutors[i].post_call(Server.lessons.start([school.ana_id])))
      expect replies.count(reply => reply.status() == 200) == 1
      expect replies.count(reply => reply.contains("Join that one, or end it first.")) == 1
    })
  })
}

test "a learner is free again once their lesson is ended, runs out, or goes on without them" {
  play(() => {
    school = open_school()
    starting = Server.lessons.start([school.ana_id, school.ana_id])
    number = school.marta.send(starting)
    wait(179m)
    expect school.pablo.send(starting) fails e and e.message.starts_with("Ana is in Marta's lesson")
    match each(0, 1, 2) {
      0 => school.pablo.send(Server.lessons.end(number))
      1 => wait(1m)
      else => school.marta.send(Server.lessons.take_out(number, school.ana_id))
    }

    expect school.pablo.send(starting) == number + 1
  })
}

test "a latecomer can't join a lesson that has ended, or one older than their last" {
  play(() => {
    school = open_school()
    first = school.marta.send(Server.lessons.start([school.ana_id]))
    school.pablo.send(Server.lessons.end(school.pablo.send(Server.lessons.start([school.ben_id]))))
    adding = Server.lessons.add_learner(first, school.ben_id)
    expect school.marta.send(adding) fails e and e.message.starts_with("Ben has had a lesson since")
    school.marta.send(Server.lessons.end(first))
    expect school.marta.send(adding) fails e and e.message.starts_with("This lesson has ended.")
  })
}

test "if the clock is set back, a lesson that had run out takes no marks out of order" {
  play(() => {
    school = open_school()
    (id, forgotten) = (school.add_habit(school.ana_id, :erre), school.start_lesson())
    wait(3h)
    school.hear(id, "p")
    move_clock(-1h)
    expect school.marta.send(Server.marks.add(id, forgotten, :slip)) fails e
      and e.message.starts_with("This lesson has ended.")
    school.hear(id, "m!")
  })
}

test "if the clock is set back, a lesson stays over once one of its learners has moved on" {
  play(() => {
    school = open_school()
    id = school.add_habit(school.ana_id, :erre)
    school.hear(id, "m")
    forgotten = school.start_lesson()
    wait(3h)
    current = school.pablo.send(Server.lessons.start([school.ana_id]))
    move_clock(-1h)
    expect school.marta.send(Server.marks.add(id, forgotten, :clean)) fails e
      and e.message.starts_with("This lesson has ended.")
    expect school.pablo.send(Server.marks.add(id, current, :clean)).effect is :noted
    expect not school.marta.send(Server.room.open(forgotten)).is_under_way

    school.pablo.send(Server.lessons.end(current))
    expect school.marta.send(Server.agenda.candidates()).all(it => it.busy_with is none)
    expect school.start_lesson() == current + 1
  })
}

test "a lesson that was started by a fast clock stays listed, so that it can be ended" {
  play(() => {
    school = open_school()
    move_clock(24h)
    _ = school.marta.send(Server.lessons.start([school.ana_id]))
    move_clock(-24h)
    for _ in 0..7 {
      school.pablo.send(Server.lessons.end(school.pablo.send(Server.lessons.start([
        school.ben_id,
      ]))))
    }

    wait(3h)
    listed = school.pablo.send(Server.agenda.recent_lessons())
    expect listed.filter(lesson => lesson.is_under_way).map(lesson => lesson.number) == [1]
  })
}

test "a lesson needs learners who are at the school" {
  play(() => {
    school = open_school()
    signed_in("head").send(Server.people.set_disabled(school.ben_id, true))
    (ids, reason) = each<(List<Text>, Str)>(
      ([], "Choose at least one learner."),
      (["nobody"], "There's no such learner."),
      ([school.ana_id, school.ben_id], "Ben has left the school."),
    )
    expect school.marta.send(Server.lessons.start(ids)) fails e and e.message == reason
  })
}
