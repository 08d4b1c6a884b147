import test_tabs { BrowserTab, css, open_tab }
import server/scenarios { becomes_true, wait }
import ./habits
import ./lessons
import ./main { play }
import ./readings { scores_on }
import ./sample { sample_lesson }
import ./school { open_school }
import ./wall { new_wall_code }

with scenarios, test_tabs

const clean = "Clean: Ser or estar, Ana"
const slip = "Slip: Ser or estar, Ana"

fn folds(tab: BrowserTab) -> List<Text> { tab.texts(css("summary")) }

fn progress(tab: BrowserTab) -> Text? { tab.attribute(css(".pip-groups"), "aria-label") }

test "a lesson shows each tutor what their tap would do, and only their own Undo" {
  play(() => {
    school = open_school()
    school.hear(school.add_habit(school.ana_id, :serestar), "m m m")
    school.hear(school.add_habit(school.ben_id, :erre), "p p")
    address = "/lessons/{school.start_lesson()}"
    (marta, pablo) = (school.marta.open_tab(address), school.pablo.open_tab(address))
    expect marta.texts(css(".outlook small"))
      == ["Waiting for another tutor", "One clean use retires it"]
    expect pablo.texts(css(".outlook small")) == ["Needs you as a second listener", ""]
    expect pablo.count(css("[aria-label=Ana] .earned")) == 4
      and pablo.count(css("[aria-label=Ben] .earned")) == 3

    pablo.click(clean)
    expect pablo.is_visible("Ana's Serestar has retired. That's a point for the team!")
    expect becomes_true(3s, () => scores_on(marta) == ["Lobos 1", "Osos 0"])
    expect marta.texts(css(".clean .count")) == ["1"]
      and marta.count(css("svg.serestar.retired")) == 1
    expect marta.count(css(".undo button")) == 0

    pablo.click("Undo clean: Ser or estar, Ana")
    expect scores_on(pablo) == ["Lobos 0", "Osos 0"] and pablo.count(css(".count")) == 0
  })
}

test "a slip wakes a retired creature, and undoing it gives the point back" {
  play(() => {
    school = open_school()
    school.hear(school.add_habit(school.ana_id, :serestar), "m m p")
    tab = school.marta.open_tab("/lessons/{school.start_lesson()}")
    expect not tab.is_visible(slip)
    tab.click("1 retired")
    expect not tab.is_visible(clean)
    tab.click(slip)
    expect tab.is_visible("It's back") and scores_on(tab) == ["Lobos 0", "Osos 0"]
    expect folds(tab) == ["0 retired, 1 came back"]
    tab.click("Undo slip: Ser or estar, Ana")
    expect not tab.is_visible("It's back") and scores_on(tab) == ["Lobos 1", "Osos 0"]
  })
}

test "a tap counts once, whatever the network does" {
  play(() => {
    school = open_school()
    _ = school.add_habit(school.ana_id, :serestar)
    tab = school.marta.open_tab("/lessons/{school.start_lesson()}")
    tab.set_network(each(:lost_request(1), :lost_reply(1), :repeat(5s)), only: "/_calls/marks/add")
    tab.click(slip)
    wait(45s)
    expect tab.texts(css(".slip .count")) == ["1"]
    expect tab.is_visible("Slipped, so the count restarts")
  })
}

test "a tap that arrives after another tutor has ended the lesson is refused, and says why" {
  play(() => {
    school = open_school()
    _ = school.add_habit(school.ana_id, :serestar)
    lesson = school.start_lesson()
    tab = school.marta.open_tab("/lessons/{lesson}")
    tab.set_network(:late_request(2s), only: "/_calls/marks/add")
    tab.click(clean)
    school.pablo.send(Server.lessons.end(lesson))
    expect becomes_true(5s, () => tab.has_text(css("body"), "Start a new one to carry on."))
    expect school.cards(school.ana_id)[0].clean_lessons == 0
  })
}

test "a lesson that has ended lists what was heard, and a mark can still be undone" {
  play(() => {
    school = open_school()
    _ = (school.add_habit(school.ana_id, :serestar), school.add_habit(school.ana_id, :erre))
    tab = school.marta.open_tab("/lessons/{school.start_lesson()}")
    tab.click("Take Ben out of this lesson")
    for button in [clean, slip, clean] { tab.click(button) }
    expect not tab.is_visible("Take Ana out of this lesson")
    tab.click("End lesson")
    tab.click("End it")
    expect tab.texts(css(".seat h2, .seat h3")) == ["Ana", "Ser or estar"]
    expect tab.texts(css(".count")) == ["2", "1"] and tab.is_disabled(clean)
    for target in ["Undo clean: Ser or estar, Ana", "Undo it"] { tab.click(target) }
    expect tab.texts(css(".count")) == ["1", "1"]
  })
}

test "Undo takes back the tutor's latest tap first" {
  play(() => {
    school = open_school()
    _ = school.add_habit(school.ana_id, :serestar)
    tab = school.marta.open_tab("/lessons/{school.start_lesson()}")
    for button in [clean, slip, "Undo slip: Ser or estar, Ana"] { tab.click(button) }
    expect tab.is_visible("Clean so far today") and tab.is_visible("Undo clean: Ser or estar, Ana")
  })
}

test "a habit is added and set aside in a lesson, which both tutors and only its learner see" {
  play(() => {
    school = open_school()
    address = "/lessons/{school.start_lesson()}"
    (marta, pablo) = (school.marta.open_tab(address), school.pablo.open_tab(address))
    outsiders = [
      school.ben.open_tab("/learners/{school.ben_id}"),
      open_tab("/wall#{new_wall_code()}", browser: "wall"),
    ]

    marta.click("Add a habit for Ana")
    marta.click("Something else")
    marta.type("The mistake", "Muy or mucho")
    marta.click("Add")
    expect marta.address() == address and marta.count(css("dialog")) == 0
    expect becomes_true(1s, () => pablo.is_visible("Clean: Muy or mucho, Ana"))
    pablo.click("Clean: Muy or mucho, Ana")
    expect progress(pablo) == "1 of 3 clean lessons. Heard by Pablo."

    marta.click("Set aside: Muy or mucho, Ana")
    expect becomes_true(1s, () => folds(pablo) == ["1 set aside"])
    expect pablo.count(css(".tap.clean")) == 0 and not pablo.is_visible("Slip: Muy or mucho, Ana")
    wait(1s)
    marta.click("End lesson")
    marta.click("End it")
    expect marta.texts(css(".seat :is(h3, .badge, .clean .count)"))
      == ["Muy or mucho", "Set aside", "1"]
    expect folds(marta).is_empty() and not marta.is_visible("Add a habit for Ana")

    own = school.ana.open_tab("/learners/{school.ana_id}")
    own.click(css("#for-later a", text: "Muy or mucho"))
    expect own.texts(css(".entry")) == ["Marta set it aside", "Pablo heard it clean"]
    for tab in outsiders {
      for secret in ["Muy or mucho", school.cards(school.ana_id)[0].id, school.ana_id] {
        expect not tab.received_text().contains(secret)
      }
    }
  })
}

test "a Clean from a screen that hasn't caught up is refused, and counts once the habit is back" {
  play(() => {
    school = open_school()
    id = school.add_habit(school.ana_id, :serestar)
    school.hear(id, "m m m")
    tab = school.pablo.open_tab("/lessons/{school.start_lesson()}")
    tab.set_network(:late_request(2s), only: "/_calls/marks/add")
    tab.click(clean)
    school.marta.send(Server.habits.set_aside(id))
    expect becomes_true(5s, () => tab.has_text(css("body"), "This habit is set aside."))
    expect scores_on(tab) == ["Lobos 0", "Osos 0"]

    tab.set_network(:ok)
    tab.click("1 set aside")
    tab.click("Bring back: Ser or estar, Ana")
    expect progress(tab) == "3 of 3 clean lessons. Heard by Marta." and folds(tab).is_empty()
    tab.click(clean)
    expect scores_on(tab) == ["Lobos 1", "Osos 0"]
    expect not tab.is_visible("Set aside: Ser or estar, Ana")
  })
}

test "a habit that's set aside takes a Slip and an Undo from behind its line" {
  play(() => {
    school = open_school()
    id = school.add_habit(school.ana_id, :serestar)
    school.hear(id, "m m")
    school.marta.send(Server.habits.set_aside(id))
    tab = school.pablo.open_tab("/lessons/{school.start_lesson()}")
    expect not tab.is_visible(slip)
    tab.click("1 set aside")
    expect not tab.is_visible(clean)
    tab.click(slip)
    expect progress(tab) == "0 of 3 clean lessons. No listeners yet."
    tab.click("Undo slip: Ser or estar, Ana")
    expect progress(tab) == "2 of 3 clean lessons. Heard by Marta."
      and folds(tab) == ["1 set aside"]
  })
}

test "a habit that comes back can be set aside in that lesson, and undoing the slip retires it" {
  play(() => {
    school = open_school()
    school.hear(school.add_habit(school.ana_id, :serestar), "m m p")
    tab = school.marta.open_tab("/lessons/{school.start_lesson()}")
    for target in ["1 retired", slip, "Set aside: Ser or estar, Ana"] { tab.click(target) }
    expect folds(tab) == ["1 set aside"] and scores_on(tab) == ["Lobos 0", "Osos 0"]
    for target in ["1 set aside", "Undo slip: Ser or estar, Ana"] { tab.click(target) }
    expect folds(tab) == ["1 retired"] and scores_on(tab) == ["Lobos 1", "Osos 0"]
  })
}

// ## On a phone

fn on_a_phone(names: [Str]) -> BrowserTab {
  tab = sample_lesson(names)
  tab.resize(390, 800)
  tab
}

// Whether their heading and each of their Clean buttons is between the names and the bottom bar.
fn shows_habits_of(tab: BrowserTab, name: Str) -> Bool {
  (roll, bottom_bar) = (tab.bounding_box(css(".roll")), tab.bounding_box(css("nav")))
  boxes = tab.bounding_boxes(css("[aria-label='{name}'] :is(h2, .tap.clean)"))
  boxes.size > 1
    and boxes.all(box => box.y >= roll.y + roll.height and box.y + box.height <= bottom_bar.y)
}

test "on a phone, each learner's habits are one tap away, and retired ones are behind a line" {
  set_time_limit(2m)
  play(() => {
    tab = on_a_phone(["Amy", "Kenji", "Fatima", "Lars"])
    expect not shows_habits_of(tab, "Lars Berg")
    for name in ["Lars Berg", "Amy Clarke"] {
      button = tab.bounding_box("Go to {name}")
      expect button.y >= 0.0 and button.y + button.height < 400.0
      tab.click("Go to {name}")
      expect shows_habits_of(tab, name)
    }

    expect not tab.overflows_horizontally(css("html"))
    expect not tab.is_visible("Slip: Gender agreement, Amy Clarke")
    tab.click(css("[aria-label='Amy Clarke'] summary", text: "3 retired"))
    places = tab.bounding_boxes(css("[aria-label='Amy Clarke'] .tap")).map(box => box.y)
    tab.click("Slip: Gender agreement, Amy Clarke")
    expect scores_on(tab).has("Los Linces 5")
    expect tab.bounding_boxes(css("[aria-label='Amy Clarke'] .tap")).map(box => box.y) == places
  })
}

test "a class whose names take three rows on a phone doesn't hide a learner behind them" {
  set_time_limit(2m)
  play(() => {
    tab = on_a_phone([""])
    for name in ["Mei Lin", "Tom Okafor", "Chloé Martin"] {
      tab.click("Go to {name}")
      expect shows_habits_of(tab, name)
    }
  })
}

test "on a phone, Discard lesson is beside End lesson, with no scrolling" {
  set_time_limit(2m)
  play(() => {
    tab = on_a_phone(["Amy"])
    (discard, end) = (tab.bounding_box("Discard lesson"), tab.bounding_box("End lesson"))
    expect discard.y == end.y and discard.y < 400.0 and discard.x + discard.width < end.x
    expect not tab.overflows_horizontally(css("html"))
  })
}

test "on a narrow phone, a hint has a line to itself, clear of the buttons and their counts" {
  set_time_limit(2m)
  play(() => {
    tab = on_a_phone(["Amy"])
    tab.resize(360, 800)
    tab.click("Clean: Gustar backwards, Amy Clarke")
    expect tab.texts(css(".outlook small"))
      == ["Needs you as a second listener", "Clean so far today"]
    others = tab.bounding_boxes(css(".tally :is(.pip-groups, button, .count)"))
    for hint in tab.bounding_boxes(css(".outlook small")) {
      expect hint.width > 200.0 and not others.any(box => box.overlaps(hint))
    }
  })
}

test "on a narrow phone, Set aside and Bring back stay inside their learner's card" {
  set_time_limit(2m)
  play(() => {
    tab = on_a_phone(["Amy"])
    tab.resize(360, 800)
    for target in ["Set aside: Gustar backwards, Amy Clarke", "1 set aside"] { tab.click(target) }
    (card, buttons) = (tab.bounding_box(css(".seat")), tab.bounding_boxes(css(".move button")))
    expect buttons.size == 2 and buttons.all(box => box.x + box.width < card.x + card.width)
  })
}
