// Which mark a lesson's Undo takes back.
import test_server { every_time }
import test_tabs { BrowserTab, css }
import server/scenarios { becomes_true, wait }
import ./history
import ./learners
import ./lessons
import ./main { play }
import ./sample { load_sample, sample_person }

with scenarios, test_tabs

// Pablo's screen, in a lesson with one of the sample's learners.
fn lesson_with(name: Str) -> BrowserTab {
  (_, pablo) = (load_sample(), sample_person("pablo"))
  ids = pablo.send(Server.learners.list()).filter(it => it.name == name).map(it => it.id)
  pablo.open_tab("/lessons/{pablo.send(Server.lessons.start(ids))}")
}

fn shows_score(tab: BrowserTab, score: Str) -> Bool {
  tab.texts(css(".scores .team-chip")).has(score)
}

// The marks in a sample habit's latest lesson, as its history has them.
fn latest_marks(name: Str, title: Str) -> List<Text> {
  pablo = sample_person("pablo")
  card = pablo.send(Server.learners.list())
      .flat_map(it => it.cards)
      .first_where(it => it.learner_name == name and it.wording.title == title)
    else panic("the sample has that habit")
  pablo.send(Server.history.of_habit(card.id)).chapters[0].entries
    .map(entry => "{entry.kind.name}{if entry.is_undone { " undone" } else { "" }}")
}

// ## On a slow connection

const amys_ser = "Ser or estar, Amy Clarke"

test "Undo is grayed out until the screen shows the latest tap, and then takes that one back" {
  play(() => {
    tab = lesson_with("Amy Clarke")
    tab.click("Clean: {amys_ser}")
    expect shows_score(tab, "Los Linces 7")
    tab.set_network(each(:late_request(1s), :late_reply(1s), :lost_reply(1)))
    tab.click("Slip: {amys_ser}")
    expect tab.is_disabled("Undo clean: {amys_ser}")
    wait(800ms)
    expect tab.is_disabled("Undo clean: {amys_ser}")
    tab.click(css(".undo:has(button)"))

    expect becomes_true(5s, () => tab.is_visible("Undo slip: {amys_ser}"))
    wait(1m)
    expect shows_score(tab, "Los Linces 6")
    tab.click("Undo slip: {amys_ser}")
    expect tab.count(css("dialog")) == 0 and shows_score(tab, "Los Linces 7")
    expect latest_marks("Amy Clarke", "Ser or estar") == ["clean", "slip undone"]
  })
}

test "a screen that never learned whether a tap was saved can't undo the mark before it" {
  play(() => {
    tab = lesson_with("Amy Clarke")
    tab.click("Clean: {amys_ser}")

    // The tap and the screen's queries have an "o" in them, and the page's ping doesn't. So the
    // page stops waiting, as it wouldn't in an outage, but can't catch up.
    tab.set_network(:lost_reply(every_time), only: "o")
    tab.click("Slip: {amys_ser}")
    expect becomes_true(1m, () => tab.has_text(css("body"), "may or may not have been saved"))
    tab.click("Undo clean: {amys_ser}")
    tab.set_network(:ok)
    wait(1m)
    expect latest_marks("Amy Clarke", "Ser or estar") == ["clean", "slip"]
  })
}
