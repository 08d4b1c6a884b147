import calls { Edit }
import server/access_test { Customer }
import server/request_search
import server/scenarios { anonymous }
import server/two_worlds
import ../share/wording { usual_wording }
import ./account { signed_in }
import ./habit { titled }
import ./habits
import ./learners
import ./lessons
import ./main { play }
import ./marks
import ./people
import ./people_helpers { new_learner, new_tutor, person_at }
import ./school { open_school }
import ./teams { add_team }
import ./wall { new_wall_code }

// This fails if a learner can see or change what's another's, or anyone can use what's above their
// role. It finds each export by itself.
test "each route keeps users apart" with scenarios {
  set_time_limit(5m)
  access_test.run(play_with_wall, set_up_users, [
    :shared("/_calls/reset/*"),
    :shared("/_calls/board/standings"),
    :shared("/_calls/wall/display"),
  ])
}

test "no request breaks a rule or panics" (seed: request_search.Seed) with scenarios {
  set_time_limit(10m)
  request_search.run(play_with_wall, seed, set_up_and_withdraw)
}

// Each of these plays a scene twice, changing only a secret, and fails if any route then sends an
// outsider something different.
test "a learner can't tell that another has a habit, or was in a lesson" with scenarios {
  set_time_limit(5m)
  two_worlds.run(play, worlds => {
    school = open_school()
    own_habit = school.add_habit(school.ben_id, :erre)
    _ = worlds.secretly(owner: school.marta, outsiders: [school.ben, anonymous()], () => {
      school.hear(school.add_habit(school.ana_id, :serestar), "m! m m m")
      school.marta.post_call(Server.habits.add(school.ana_id, :erre, usual_wording(:erre)))
    })

    school.hear(own_habit, "p")
  })
}

test "a learner can't tell that another's habit was set aside or brought back" with scenarios {
  set_time_limit(5m)
  two_worlds.run(play, worlds => {
    school = open_school()
    (erre, yoyo) = (school.add_habit(school.ana_id, :erre), school.add_habit(school.ana_id, :yoyo))
    for id in [yoyo, school.add_habit(school.ben_id, :erre)] {
      school.marta.send(Server.habits.set_aside(id))
    }

    _ = worlds.secretly(owner: school.marta, outsiders: [school.ben, anonymous()], () => {
      school.marta.send(Server.habits.bring_back(yoyo))
      school.marta.post_call(Server.habits.set_aside(erre))
    })
  })
}

test "a learner sees that a team scored, but not for which mistake" with scenarios {
  set_time_limit(5m)
  two_worlds.run(play, worlds => {
    school = open_school()
    (erre, yoyo) = (school.add_habit(school.ana_id, :erre), school.add_habit(school.ana_id, :yoyo))
    for id in [erre, yoyo] { school.hear(id, "m m m") }
    lesson = school.start_lesson()
    _ = worlds.secretly_either(
      owner: school.pablo,
      outsiders: [school.ben, anonymous()],
      () => school.pablo.post_call(Server.marks.add(erre, lesson, :clean)),
      () => school.pablo.post_call(Server.marks.add(yoyo, lesson, :clean)),
    )
  })
}

test "a learner can't tell another's name or level, or whether they're teammates" with scenarios {
  set_time_limit(5m)
  two_worlds.run(play, worlds => {
    (school, head) = (open_school(), signed_in("head"))
    school.hear(school.add_habit(school.ben_id, :erre), "m")
    was = learners.Details { name: "Ana", team_id: school.lobos }
    changed = learners.Details { name: "Anabel", level: :c2, team_id: school.osos }
    _ = worlds.secretly(
      owner: head,
      outsiders: [school.ben, anonymous()],
      () => head.post_call(Server.learners.update(school.ana_id, Edit.of(was, changed))),
    )
  })
}

test "a learner can't tell who else is in their lesson" with scenarios {
  set_time_limit(5m)
  two_worlds.run(play, worlds => {
    school = open_school()
    lesson = school.marta.send(Server.lessons.start([school.ben_id]))
    _ = school.marta.send(Server.marks.add(school.add_habit(school.ben_id, :erre), lesson, :clean))
    _ = worlds.secretly(
      owner: school.marta,
      outsiders: [school.ben, anonymous()],
      () => school.marta.post_call(Server.lessons.add_learner(lesson, school.ana_id)),
    )
  })
}

test "only the head tutor can tell what someone's email address is" with scenarios {
  set_time_limit(5m)
  two_worlds.run(play, worlds => {
    (head, (bo, _)) = (signed_in("head"), new_tutor("bo"))
    _ = worlds.secretly_either(
      owner: head,
      outsiders: [bo, anonymous()],
      () => head.post_call(Server.people.invite_tutor("Ann", "ann@example.com")),
      () => head.post_call(Server.people.invite_tutor("Ann", "amy@example.com")),
    )
  })
}

// A route that's added later is refused too, unless it's listed here.
const not_for_tutors = """
  /_calls/* except /_calls/account/* /_calls/reset/* /_calls/session /_calls/sign_out
  /_calls/agenda/* /_calls/board/* /_calls/habits/* /_calls/history/* /_calls/learners/list
  /_calls/learners/profile /_calls/lessons/* /_calls/marks/* /_calls/room/*
  /_calls/sample/is_loaded /_calls/teams/list /_calls/wall/display /_calls/wall/is_signed_in
  """

fn play_with_wall(scene: fn()) {
  play(() => {
    _ = new_wall_code()
    scene()
  })
}

// This is called for each of two learners, on one server.
fn set_up_users(name: Str) -> Customer {
  (head, team_id) = (signed_in("head"), add_team("Team {name.size}"))
  ((learner, learner_id), (signed_out, other_id)) =
    (new_learner(name, team_id), new_learner("old-{name}", team_id))
  expect signed_out.post("/_calls/sign_out", "").status() == 204
  ((tutor, _), (leaver, leaver_id)) = (new_tutor("tutor-{name}"), new_tutor("left-{name}"))

  // This keeps the address, so that the tests can send it again.
  email: Text = "new-{name}@example.com"
  head.send(Server.people.invite_tutor("new-{name}", email))
  _ = head.send(Server.people.correct_address(person_at(email).id, Edit.of(email, email)))
  _ = head.send(Server.people.send_new_link(person_at(email).id))

  wording = titled("A habit of {name}")
  habit_id = tutor.send(Server.habits.add(learner_id, :bicho, wording))
  lesson = tutor.send(Server.lessons.start([learner_id, other_id]))
  tutor.send(Server.lessons.take_out(lesson, other_id))
  head.send(Server.lessons.discard(head.send(Server.lessons.start([other_id]))))
  _ = head.send(Server.marks.add(habit_id, lesson, :clean))
  tutor.send(Server.habits.set_aside(habit_id))
  tutor.send(Server.habits.bring_back(habit_id))
  Customer {
    people: [learner],
    staff: [copy head, copy tutor],
    staff_only: [
      "/_calls/account/rename", "/_calls/people/*", "/_calls/teams/*", "/_calls/learners/update",
      "/_calls/learners/list", "/_calls/habits/*", "/_calls/lessons/*", "/_calls/marks/*",
      "/_calls/room/*", "/_calls/agenda/*", "/_calls/sample/*", "/_calls/wall/link",
      "/_calls/wall/renew", "/_calls/wall/switch_off",
    ],
    refused: [(signed_out, "/_calls/account/me"), (tutor, not_for_tutors)],
    leavers: [(leaver, head.new_call(Server.people.set_disabled(leaver_id, true)))],
  }
}

// The search only sometimes finds a withdrawal that succeeds, unless it's shown one. This isn't in
// `set_up_users`, since the test of routes can't replay a request that only works once.
fn set_up_and_withdraw(name: Str) -> Customer {
  (customer, head) = (set_up_users(name), signed_in("head"))
  head.send(Server.people.invite_tutor("gone-{name}", "gone-{name}@example.com"))
  head.send(Server.people.withdraw(person_at("gone-{name}@example.com").id))
  customer
}
