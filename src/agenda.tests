import test_tabs { css }
import server/scenarios { becomes_true, wait }
import ./account { signed_in }
import ./agenda
import ./lessons
import ./main { play }
import ./people
import ./sample { load_sample }
import ./school { open_school }

with scenarios, test_tabs

test "a tutor sees which habits need them as a second listener, and then just their group's" {
  play(() => {
    school = open_school()
    school.hear(school.add_habit(school.ana_id, :serestar), "m m m")
    school.hear(school.add_habit(school.ana_id, :erre), "p p p")
    school.hear(school.add_habit(school.ana_id, :yoyo), "m m p")
    school.hear(school.add_habit(school.ben_id, :porpara), "m m m")
    school.hear(school.add_habit(school.ben_id, :ojala), "m m m m!")
    school.hear(school.add_habit(school.ben_id, :fuiba), "m p")

    tab = school.pablo.open_tab("/")
    tab.click("Lessons")
    expect tab.texts(css("#second-listener h3")) == ["Ana: Ser or estar", "Ben: Por or para"]
    expect tab.texts(css("#one-more h3")) == ["Ben: Preterite or imperfect"]
    expect tab.texts(css(".prospect small"))
      == ["Heard by Marta", "Heard by Marta", "Heard by Marta and Pablo"]
    expect tab.count(css(".past li")) == 6

    tab.click("Ana")
    expect tab.texts(css(".prospect h3")) == ["Ana: Ser or estar"]
    tab.click("Start with 1 learner")
    expect tab.texts(css(".seat h2")) == ["Ana"]
  })
}

test "a colleague can join a lesson under way, but can't pick its learners" {
  play(() => {
    school = open_school()
    tab = school.pablo.open_tab("/lessons")
    tab.click("Ana")
    _ = school.marta.send(Server.lessons.start([school.ana_id]))
    expect becomes_true(3s, () => tab.is_visible("With Marta now"))
    expect tab.is_disabled("Ana") and tab.is_disabled("Start the lesson")
    wait(1s)
    tab.click("Join Marta's lesson")
    tab.type("Add a latecomer", "be")
    tab.click(css("[role=option]", text: "Ben"))
    expect tab.texts(css(".seat h2")) == ["Ana", "Ben"]
  })
}

test "repeating a group leaves out a learner who has left, and so do the habits to listen for" {
  play(() => {
    school = open_school()
    school.hear(school.add_habit(school.ben_id, :erre), "m m m")
    signed_in("head").send(Server.people.set_disabled(school.ben_id, true))
    tab = school.pablo.open_tab("/lessons")
    expect tab.is_visible("Nothing is waiting for your ear.")
    tab.click(css(".past li:first-child button"))
    expect tab.is_checked("Ana") and tab.is_visible("Start with 1 learner")
  })
}

test "a lesson stays listed while it's under way, however many end after it" {
  play(() => {
    school = open_school()
    _ = school.marta.send(Server.lessons.start([school.ana_id]))
    for _ in 0..7 {
      school.pablo.send(Server.lessons.end(school.pablo.send(Server.lessons.start([
        school.ben_id,
      ]))))
    }

    listed = school.pablo.send(Server.agenda.recent_lessons())
    expect listed.map(lesson => lesson.number) == [8, 7, 6, 5, 4, 3, 1]
  })
}

test "a learner can't open the tutors' screens" {
  play(() => {
    school = open_school()
    lesson = school.start_lesson()
    expect school.ana.open_tab(each("/lessons", "/lessons/{lesson}"))
      .is_visible("This page is only for tutors.")
  })
}

test "learners are offered by level, and then by name" {
  play(() => {
    tab = load_sample().open_tab("/lessons")
    expect tab.texts(css(".candidate strong"))[..5]
      == ["Amy Clarke", "Kenji Sato", "Fatima Noor", "Lars Berg", "Priya Shah"]
    expect tab.texts(css(".candidate small"))[2] == "A2 · Las Tortugas"
  })
}

test "a lesson whose learners were all taken out says so, and has no group to repeat" {
  play(() => {
    school = open_school()
    number = school.marta.send(Server.lessons.start([school.ana_id]))
    school.marta.send(Server.lessons.take_out(number, school.ana_id))
    tab = school.marta.open_tab("/lessons")
    expect tab.texts(css(".under-way p")) == ["No learners"]
    school.marta.send(Server.lessons.end(number))
    tab.reload()
    expect tab.texts(css(".past a")) == ["No learners"] and not tab.is_visible("Same group")
  })
}
