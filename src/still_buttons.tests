// No tap or undo moves a lesson's Clean and Slip buttons. These run in Chromium, which has layout.
import calls { Edit }
import test_tabs { BrowserTab, css, open_blank_tab }
import server/scenarios { TestClient, becomes_true, wait }
import ./habits
import ./learners
import ./lessons
import ./main { play }
import ./marks
import ./people
import ./retirement { MarkKind }
import ./sample { load_sample, sample_lesson, sample_person }
import ./teams { Team }

with scenarios, test_tabs

// The middle of each Clean and Slip button, which stays put even while one is pressed.
fn places(tab: BrowserTab) -> List<(F64, F64)> {
  tab.bounding_boxes(css(".tap")).map(box => (box.x + box.width / 2.0, box.y + box.height / 2.0))
}

// How many pixels the button that has moved furthest is from where it was.
fn furthest_move(tab: BrowserTab, before: [(F64, F64)]) -> F64 {
  after = places(tab)
  expect after.size == before.size
  var furthest = 0.0
  for i, (x, y) in after {
    furthest = max(furthest, max((x - before[i].0).abs(), (y - before[i].1).abs()))
  }

  furthest
}

fn presses_on(habit: Str) -> List<Text> {
  ["Clean", "Slip", "Undo slip", "Undo clean"].map(button => "{button}: {habit}")
}

test "on a phone, no tap for any of the sample's learners moves a button, on either tutor's screen" {
  set_time_limit(10m)
  play(() => {
    tab = sample_lesson([""])
    tab.resize(each(360, 390), 800)
    for learner in sample_person("pablo").send(Server.learners.list()) {
      wait(6s)  // The last learner's toasts can cover the names.
      tab.click("Go to {learner.name}")
      for card in learner.cards.filter(card => card.stage is not :retired) {
        for button in presses_on("{card.wording.title}, {learner.name}") {
          tab.hover(button)  // This scrolls to it.
          before = places(tab)
          tab.click(button)
          wait(600ms)
          expect furthest_move(tab, before) <= 1.0
        }
      }
    }

    expect tab.count(css(".count")) == 0
    wait(6s)
    tab.click("Go to Amy Clarke")
    (marta, before) = (sample_person("marta").open_tab(tab.address()), places(tab))
    for i, button in presses_on("Ser or estar, Amy Clarke") {
      marta.click(button)
      wait(600ms)
      expect becomes_true(3s, () => tab.count(css(".count")) == [1, 2, 1, 0][i])
      expect furthest_move(tab, before) <= 1.0
    }
  })
}

type Names = short | uneven | long

// These have up to 40 characters, and differ in length from one to the next.
fn Names.pick(self, number: Int) -> Text {
  length = match self {
    :short => 1 + number * 3 % 13
    :uneven => 1 + number * 11 % 37
    :long => 37 - number
  }

  "{"Wilhelmina de los Santos y Maldonados"[..length]} {number}"
}

fn rename_the_sample(head: TestClient, names: Names) {
  for i, Team { id, details } in head.send(Server.teams.list()) {
    renamed = teams.Details { ..details, name: names.pick(i) }
    _ = head.send(Server.teams.update(id, Edit.of(details, renamed)))
  }

  for i, person in head.send(Server.people.list()) {
    details = person.learner else continue
    renamed = learners.Details { ..details, name: names.pick(i) }
    _ = head.send(Server.learners.update(person.id, Edit.of(details, renamed)))
  }
}

// Pablo's screen, with every fold open.
fn unfolded(lesson: Int, learner_ids: [Text], is_touch_screen: Bool) -> BrowserTab {
  tab = open_blank_tab()
  if is_touch_screen { tab.add_touch_screen() }
  tab.visit("/lessons/{lesson}")
  tab.type("Email", "pablo@sample.example")
  tab.type("Password", "a-password")
  tab.click("Sign in")
  for id in learner_ids {
    for i in 1..=tab.count(css("#seat-{id} details")) {
      tab.click(css("#seat-{id} details:nth-of-type({i}) summary"))
    }
  }

  // Anywhere but at the top, resizing the window would scroll it.
  tab.scroll_by(css(".roll"), 0.0, -100_000.0)
  expect becomes_true(2s, () => tab.bounding_box(css("h1")).y > 0.0)
  tab
}

// Each round marks every habit that it can, or undoes those marks. Between them they change each
// hint, heading and fold, take a score to two digits and change the teams' order.
test "no mark or undo moves a button, whatever the screen, the names or the tutor" (
  is_touch_screen: Bool,
  names: Names,
  is_colleague: Bool,
) {
  set_time_limit(10m)
  play(() => {
    rename_the_sample(load_sample(), names)
    tutor = sample_person(if is_colleague { "marta" } else { "pablo" })
    everyone = tutor.send(Server.learners.list())
    (ids, cards) = (everyone.map(it => it.id), everyone.flat_map(it => it.cards))
    aside = cards.first_where(card => card.stage is :at_large) else panic("the sample has some")
    tutor.send(Server.habits.set_aside(aside.id))
    lesson = tutor.send(Server.lessons.start(ids))
    tab = unfolded(lesson, ids, is_touch_screen)
    widths = List.filled_by(31, i => 360 + i * i)  // Most are a phone's, and the last is 1260.
    at_first = widths.map(width => {
      tab.resize(width, 800)
      places(tab)
    })

    var standing = List<List<(Text, Int)>>()
    for kind in [some(MarkKind.clean), some(MarkKind.slip), none, none] {
      if kind is some(tapped) {
        marked = cards.filter(card => tapped is :slip or card.id != aside.id)
        standing.push(marked.map(card => {
          (card.id, tutor.send(Server.marks.add(card.id, lesson, tapped)).position)
        }))
      } else {
        for (id, position) in standing.pop() else never {
          _ = tutor.send(Server.marks.undo(id, position))
        }
      }

      wait(3s)
      expect (tab.count(css(".slip .count")) == cards.size) == (kind is some(:slip))
      for i, width in widths {
        tab.resize(width, 800)
        expect furthest_move(tab, at_first[i]) <= 1.0
      }
    }
  })
}
