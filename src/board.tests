import calls { Edit }
import tasks
import test_tabs { css, open_tab }
import server/scenarios { becomes_true, kill, start, wait }
import ./account { signed_in }
import ./learners
import ./main { play }
import ./marks
import ./people
import ./readings { scores_for }
import ./school { open_school }
import ./teams { add_team }
import ./retirement

with scenarios

test "when two second listeners tap at once, the team gets one point" {
  play(() => {
    (school, head) = (open_school(), signed_in("head"))
    id = school.add_habit(school.ana_id, :serestar)
    school.hear(id, "m m m")
    tapping = Server.marks.add(id, school.start_lesson(), :clean)
    simulate(only: [], () => {
      receipts = tasks.map_index(2, i => [school.pablo, head][i].send(tapping))
      expect receipts.count(receipt => receipt.effect is :retired) == 1
      expect scores_for(school.ben) == ["Lobos 1", "Osos 0"]
    })
  })
}

test "when a clean use and a slip are tapped at once, there's no point" {
  play(() => {
    school = open_school()
    id = school.add_habit(school.ana_id, :serestar)
    school.hear(id, each("m m m", "m m p"))
    lesson = school.start_lesson()
    taps = [(school.pablo, retirement.MarkKind.clean), (school.marta, retirement.MarkKind.slip)]
    simulate(only: [], () => {
      _ = tasks.map_index(2, i => taps[i].0.send(Server.marks.add(id, lesson, taps[i].1)))
      expect scores_for(school.ben) == ["Lobos 0", "Osos 0"]
    })
  })
}

test "points follow a learner to a new team, and outlast their leaving and a restart" {
  play(() => {
    (school, head) = (open_school(), signed_in("head"))
    school.hear(school.add_habit(school.ana_id, :serestar), "m m p")
    was = learners.Details { name: "Ana", team_id: school.lobos }
    moved = learners.Details { ..was, team_id: school.osos }
    _ = head.send(Server.learners.update(school.ana_id, Edit.of(was, moved)))
    head.send(Server.people.set_disabled(school.ana_id, true))
    kill()
    start([])
    expect scores_for(school.ben) == ["Osos 1", "Lobos 0"]
  })
}

// ## Through the page

test "a new school's board says that it has no teams, and a visitor has to sign in" with test_tabs {
  play(() => {
    expect signed_in("head").open_tab("/").is_visible("There are no teams yet.")
    expect open_tab("/", browser: "visitor").is_visible("Sign in")
  })
}

test "the board shows each team's place, score and new points, and moves as tutors tap"
    with test_tabs {
  play(() => {
    school = open_school()
    _ = add_team("Zorros", :rose)
    school.hear(school.add_habit(school.ben_id, :erre), "m m p")
    wait(169h)
    porpara = school.add_habit(school.ben_id, :porpara)
    school.hear(porpara, "p m m")
    school.hear(school.add_habit(school.ana_id, :erre), "m m p")
    school.hear(school.add_habit(school.ana_id, :ojala), "m m m")

    tab = school.ana.open_tab("/")
    expect tab.is_visible("3 mistakes retired across the school")
    expect tab.texts(css(".lane h2")) == ["Osos", "Lobos", "Zorros"]
    expect tab.texts(css(".score strong")) == ["2", "1", "0"]
    expect tab.texts(css(".score small")) == ["+1 this week", "+1 this week"]
    expect tab.count(css(".team-olive .point")) == 2 and tab.count(css(".team-olive .recent")) == 1
    expect tab.texts(css(".lane:has(.badge) h2")) == ["Lobos"]

    school.hear(porpara, "p!")
    expect becomes_true(3s, () => tab.texts(css(".score strong")) == ["1", "1", "0"])
    expect tab.texts(css(".place")) == ["1", "1", "3"]
  })
}
