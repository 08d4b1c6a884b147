import server/access_test { Customer }
import server/scenarios { anonymous }
import server/two_worlds
import ./account { signed_in }
import ./habit { Wording }
import ./main { play }
import ./people { new_learner, new_tutor }
import ./teams { add_team }
import ./habits
import ./lessons
import ./marks

// This fails if a user can see or change what's another's, or use what's only for staff. It finds
// each export by itself, so keep it when you replace the example. If the app is meant to share
// something, list that here.
test "each route keeps users apart" with scenarios {
  set_time_limit(5m)
  access_test.run(play, set_up_users, [
    :shared("/_calls/reset/*"),
    :shared("/_calls/board/standings"),
  ])
}

// The test above lets a `:shared` route send anything. This one plays a scene twice, changing only
// a secret, and fails if any route then sends an outsider something different. Copy it for each
// thing that your app hides, such as a private title or a bid.
test "only the head tutor can tell what someone's email address is" with scenarios {
  set_time_limit(5m)
  two_worlds.run(play, worlds => {
    (head, (bo, _)) = (signed_in("head"), new_tutor("bo"))
    _ = worlds.secretly_either(
      owner: head,
      outsiders: [bo, anonymous()],
      () => head.post_call(Server.people.invite_tutor("Ann", "ann@example.com")),
      () => head.post_call(Server.people.invite_tutor("Ann", "amy@example.com")),
    )
  })
}

// A route that's added later is refused too, unless it's listed here.
const not_for_tutors = """
  /_calls/* except /_calls/account/* /_calls/reset/* /_calls/session /_calls/sign_out
  /_calls/board/* /_calls/teams/list /_calls/learners/profile /_calls/habits/*
  /_calls/lessons/* /_calls/marks/* /_calls/room/* /_calls/agenda/* /_calls/history/* /_calls/learners/list /_calls/sample/is_loaded
  """

// This is called for each of two learners, on one server.
fn set_up_users(name: Str) -> Customer {
  (head, team_id) = (signed_in("head"), add_team("Team {name.size}"))
  ((learner, learner_id), (signed_out, other_id)) =
    (new_learner(name, team_id), new_learner("old-{name}", team_id))
  expect signed_out.post("/_calls/sign_out", "").status() == 204
  ((tutor, _), (leaver, leaver_id)) = (new_tutor("tutor-{name}"), new_tutor("left-{name}"))
  wording = Wording { title: "A habit of {name}", wrong: "", right: "" }
  habit_id = tutor.send(Server.habits.add(learner_id, :bicho, wording))
  lesson = tutor.send(Server.lessons.start([learner_id, other_id]))
  tutor.send(Server.lessons.take_out(lesson, other_id))
  _ = head.send(Server.marks.add(habit_id, lesson, :clean))
  Customer {
    people: [learner],
    staff: [copy head, copy tutor],
    staff_only: [
      "/_calls/account/rename", "/_calls/people/*", "/_calls/teams/*", "/_calls/learners/update",
      "/_calls/learners/list", "/_calls/habits/*", "/_calls/lessons/*", "/_calls/marks/*",
      "/_calls/room/*", "/_calls/agenda/*", "/_calls/sample/*",
    ],
    refused: [(signed_out, "/_calls/account/me"), (tutor, not_for_tutors)],
    leavers: [(leaver, head.new_call(Server.people.set_disabled(leaver_id, true)))],
  }
}
