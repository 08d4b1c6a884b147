// No tap or undo moves a lesson's Clean and Slip buttons. These run in Chromium, which has layout.
import test_tabs { BrowserTab, css }
import server/scenarios { becomes_true, wait }
import ./learners
import ./lessons
import ./main { play }
import ./sample { load_sample, sample_person }

with scenarios, test_tabs

// The middle of each Clean and Slip button, which stays put even while one is pressed.
fn places(tab: BrowserTab) -> List<(F64, F64)> {
  tab.bounding_boxes(css(".tap")).map(box => (box.x + box.width / 2.0, box.y + box.height / 2.0))
}

// How many pixels the button that has moved furthest is from where it was.
fn furthest_move(tab: BrowserTab, before: [(F64, F64)]) -> F64 {
  after = places(tab)
  expect after.size == before.size
  var furthest = 0.0
  for i, (x, y) in after {
    furthest = max(furthest, max((x - before[i].0).abs(), (y - before[i].1).abs()))
  }

  furthest
}

fn presses_on(habit: Str) -> List<Text> {
  ["Clean", "Slip", "Undo slip", "Undo clean"].map(button => "{button}: {habit}")
}

test "on a phone, no tap for any of the sample's learners moves a button, on either tutor's screen" {
  set_time_limit(10m)
  play(() => {
    (_, pablo) = (load_sample(), sample_person("pablo"))
    everyone = pablo.send(Server.learners.list())
    address = "/lessons/{pablo.send(Server.lessons.start(everyone.map(it => it.id)))}"
    tab = pablo.open_tab(address)
    tab.resize(each(360, 390), 800)
    for learner in everyone {
      tab.click("Go to {learner.name}")
      for card in learner.cards.filter(card => card.stage is not :retired) {
        for button in presses_on("{card.wording.title}, {learner.name}") {
          tab.hover(button)  // This scrolls to it.
          before = places(tab)
          tab.click(button)
          wait(600ms)
          expect furthest_move(tab, before) <= 1.0
        }
      }
    }

    expect tab.count(css(".count")) == 0
    tab.click("Go to Amy Clarke")
    (marta, before) = (sample_person("marta").open_tab(address), places(tab))
    for i, button in presses_on("Ser or estar, Amy Clarke") {
      marta.click(button)
      wait(600ms)
      expect becomes_true(3s, () => tab.count(css(".count")) == [1, 2, 1, 0][i])
      expect furthest_move(tab, before) <= 1.0
    }
  })
}
