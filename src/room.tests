import test_tabs { BrowserTab, css }
import server/scenarios { becomes_true, wait }
import ./lessons
import ./main { play }
import ./school { open_school }

with scenarios, test_tabs

const clean = "Clean: Ser or estar, Ana"
const slip = "Slip: Ser or estar, Ana"

fn scores(tab: BrowserTab) -> List<Text> { tab.texts(css(".scores .team-chip")) }

test "a lesson shows each tutor what their tap would do, and only their own Undo" {
  play(() => {
    school = open_school()
    school.hear(school.add_habit(school.ana_id, :serestar), "m m m")
    school.hear(school.add_habit(school.ben_id, :erre), "p p")
    address = "/lessons/{school.start_lesson()}"
    (marta, pablo) = (school.marta.open_tab(address), school.pablo.open_tab(address))
    expect marta.texts(css(".outlook small"))
      == ["Waiting for another tutor", "One clean use retires it"]
    expect pablo.texts(css(".outlook small")) == ["Needs you as a second listener", ""]
    expect pablo.count(css("[aria-label=Ana] .earned")) == 4
      and pablo.count(css("[aria-label=Ben] .earned")) == 3

    pablo.click(clean)
    expect pablo.is_visible("Ana's Serestar has retired. That's a point for the team!")
    expect becomes_true(3s, () => scores(marta) == ["Lobos 1", "Osos 0"])
    expect marta.texts(css(".clean .count")) == ["1"]
      and marta.count(css("svg.serestar.retired")) == 1
    expect marta.count(css(".undo button")) == 0

    pablo.click("Undo clean: Ser or estar, Ana")
    expect scores(pablo) == ["Lobos 0", "Osos 0"] and pablo.count(css(".count")) == 0
  })
}

test "a slip wakes a retired creature, and undoing it gives the point back" {
  play(() => {
    school = open_school()
    school.hear(school.add_habit(school.ana_id, :serestar), "m m p")
    tab = school.marta.open_tab("/lessons/{school.start_lesson()}")
    expect not tab.is_visible(clean)
    tab.click(slip)
    expect tab.is_visible("It's back") and scores(tab) == ["Lobos 0", "Osos 0"]
    tab.click("Undo slip: Ser or estar, Ana")
    expect not tab.is_visible("It's back") and scores(tab) == ["Lobos 1", "Osos 0"]
  })
}

test "a tap counts once, whatever the network does" {
  play(() => {
    school = open_school()
    _ = school.add_habit(school.ana_id, :serestar)
    tab = school.marta.open_tab("/lessons/{school.start_lesson()}")
    tab.set_network(each(:lost_request(1), :lost_reply(1), :repeat(5s)), only: "/_calls/marks/add")
    tab.click(slip)
    wait(45s)
    expect tab.texts(css(".slip .count")) == ["1"]
    expect tab.is_visible("Slipped, so the count restarts")
  })
}

test "a tap that arrives after another tutor has ended the lesson is refused, and says why" {
  play(() => {
    school = open_school()
    _ = school.add_habit(school.ana_id, :serestar)
    lesson = school.start_lesson()
    tab = school.marta.open_tab("/lessons/{lesson}")
    tab.set_network(:late_request(2s), only: "/_calls/marks/add")
    tab.click(clean)
    school.pablo.send(Server.lessons.end(lesson))
    expect becomes_true(5s, () => tab.has_text(css("body"), "Start a new one to carry on."))
    expect school.cards(school.ana_id)[0].clean_lessons == 0
  })
}

test "a lesson that has ended lists what was heard, and a mark can still be undone" {
  play(() => {
    school = open_school()
    _ = (school.add_habit(school.ana_id, :serestar), school.add_habit(school.ana_id, :erre))
    tab = school.marta.open_tab("/lessons/{school.start_lesson()}")
    tab.click("Take Ben out of this lesson")
    for button in [clean, slip, clean] { tab.click(button) }
    expect not tab.is_visible("Take Ana out of this lesson")
    tab.click("End lesson")
    tab.click("End it")
    expect tab.texts(css(".seat h2, .seat h3")) == ["Ana", "Ser or estar"]
    expect tab.texts(css(".count")) == ["2", "1"] and tab.is_disabled(clean)
    tab.click("Undo clean: Ser or estar, Ana")
    expect tab.texts(css(".count")) == ["1", "1"]
  })
}

test "Undo takes back the tutor's latest tap first" {
  play(() => {
    school = open_school()
    _ = school.add_habit(school.ana_id, :serestar)
    tab = school.marta.open_tab("/lessons/{school.start_lesson()}")
    for button in [clean, slip, "Undo slip: Ser or estar, Ana"] { tab.click(button) }
    expect tab.is_visible("Clean so far today") and tab.is_visible("Undo clean: Ser or estar, Ana")
  })
}
