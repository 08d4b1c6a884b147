// Which mark each Undo takes back.
import test_server { NetworkMode, every_time }
import test_tabs { BrowserTab, css }
import server/scenarios { becomes_true, wait }
import ../share/creatures { Creature }
import ./learners
import ./lessons
import ./main { play }
import ./marks
import ./readings { Heard, clean, marks_by_lesson, scores_on, slip, undone_clean, undone_slip }
import ./retirement { MarkKind }
import ./sample { sample_lesson, sample_person }
import ./school { open_school }

with scenarios, test_tabs

// The marks in the latest lesson of a sample habit, which is named as its buttons name it.
fn latest_marks(habit: Str) -> List<Heard> {
  pablo = sample_person("pablo")
  card = pablo.send(Server.learners.list())
      .flat_map(it => it.cards)
      .first_where(it => habit == "{it.wording.title}, {it.learner_name}")
    else panic("the sample has that habit")
  marks_by_lesson(pablo, card.id)[0]
}

// ## On a slow connection

const amys_gustar = "Gustar backwards, Amy Clarke"
const amys_ser = "Ser or estar, Amy Clarke"

test "Undo is grayed out until the screen shows the latest tap, and then takes that one back" {
  play(() => {
    tab = sample_lesson(["Amy Clarke"])
    tab.click("Clean: {amys_ser}")
    expect scores_on(tab).has("Los Linces 7")
    fault: NetworkMode = each(:late_request(1s), :late_reply(1s), :lost_reply(1))
    tab.set_network(fault)
    tab.click("Slip: {amys_ser}")
    if fault is :lost_reply(_) { tab.set_network(:late_reply(1s)) }
    expect tab.is_disabled("Undo clean: {amys_ser}")
    wait(800ms)
    expect tab.is_disabled("Undo clean: {amys_ser}")
    tab.click(css(".undo:has(button)"))

    expect becomes_true(5s, () => tab.is_visible("Undo slip: {amys_ser}"))
    wait(1m)
    expect scores_on(tab).has("Los Linces 6")
    tab.click("Undo slip: {amys_ser}")
    expect tab.count(css("dialog")) == 0 and scores_on(tab).has("Los Linces 7")
    expect latest_marks(amys_ser) == [clean, undone_slip]
  })
}

test "a screen that never learned whether a tap was saved can't undo the mark before it" {
  play(() => {
    tab = sample_lesson(["Amy Clarke"])
    tab.click("Clean: {amys_ser}")

    // The tap and the screen's queries have an "o" in them, and the page's ping doesn't. So the
    // page stops waiting, as it wouldn't in an outage, but can't catch up.
    tab.set_network(:lost_reply(every_time), only: "o")
    tab.click("Slip: {amys_ser}")
    expect becomes_true(1m, () => tab.has_text(css("body"), "may or may not have been saved"))
    tab.click("Undo clean: {amys_ser}")
    tab.set_network(:ok)
    expect becomes_true(1m, () => tab.has_text(css("body"), "so nothing was undone."))
    expect latest_marks(amys_ser) == [clean, slip]
    expect tab.is_enabled("Undo slip: {amys_ser}")
  })
}

test "Clean, Slip and another habit's Undo still work while a tap is on its way" {
  play(() => {
    tab = sample_lesson(["Amy Clarke"])
    tab.click("Clean: {amys_ser}")
    tab.set_network(each(:late_request(1s), :late_reply(1s)))
    tab.click("Clean: {amys_gustar}")
    tab.click("Slip: {amys_gustar}")
    tab.click("Undo clean: {amys_ser}")
    wait(5s)
    expect latest_marks(amys_gustar) == [clean, slip]
    expect latest_marks(amys_ser) == [undone_clean]
    expect scores_on(tab).has("Los Linces 6")
  })
}

test "Undo works again once the screen says that a tap has failed" {
  play(() => {
    tab = sample_lesson(["Amy Clarke"])
    tab.click("Clean: {amys_ser}")
    tab.set_network(each(:offline, :lost_request(every_time)))
    tab.click("Slip: {amys_ser}")
    expect becomes_true(1m, () => tab.is_enabled("Undo clean: {amys_ser}"))
    expect tab.count(css("[role=alert]")) == 1
    tab.set_network(:ok)
    tab.click("Undo clean: {amys_ser}")
    wait(1m)
    expect latest_marks(amys_ser) == [undone_clean]
  })
}

type Row = Int where 0 <= it <= 1
type Fault = late_request | late_reply | lost_request | lost_reply | nothing
type Tenths = Int where 0 <= it <= 25

// A tap, what happens to the next request, and the Undo that may be pressed a little later.
data Turn { tapped: Row, kind: MarkKind, fault: Fault, pause: Tenths, undone: Row? }
type Turns = List<Turn> where 10 <= it.size <= 20

table Fault.mode(self) -> NetworkMode {
  :late_request => :late_request(1500ms)
  :late_reply   => :late_reply(1500ms)
  :lost_request => :lost_request(2)
  :lost_reply   => :lost_reply(2)
  :nothing      => :ok
}

test "Undo takes back a habit's latest tap on any connection, and is gray only while one is sent" (
  turns: Turns,
) {
  set_time_limit(2m)
  play(() => {
    (school, creatures) = (open_school(), [Creature.serestar, Creature.erre])
    ids = creatures.map(creature => school.add_habit(school.ana_id, creature))
    labels = creatures.map(creature => Text("[aria-label$='{creature.mistake}, Ana']"))
    tab = school.marta.open_tab("/lessons/{school.start_lesson()}")

    // Each habit's taps as the tutor remembers them, and whether they've been undone.
    var made = List.filled(2, List<Heard>())
    for Turn { tapped, kind, fault, pause, undone } in turns {
      // The page drops a press on a button that's busy, or was pressed half a second ago.
      wait(600ms)

      // Losses that were renewed for one tap would add up to an outage, which fails it for good.
      if tab.count(css("[aria-busy=true]")) == 0 { tab.set_network(fault.mode(), optional: true) }
      tap = css(".tap.{kind.name}{labels[tapped]}:not([aria-busy=true])")
      if tab.count(tap) == 1 {
        tab.click(tap)
        made[tapped].push(Heard { kind })
      }

      wait(100ms * pause)
      row = undone else continue
      undo = css(".undo {labels[row]}:not([aria-busy=true])")
      if tab.count(undo) == 0 { continue }
      if tab.is_disabled(undo) {
        expect tab.count(css(".tap{labels[row]}[aria-busy=true]")) > 0
      } else {
        tab.click(undo)
        latest =
          made[row].find_last_where(it => not it.is_undone) else panic("there's a tap to undo")
        made[row][latest].is_undone = true
      }
    }

    wait(1m)
    expect ids.map(id => marks_by_lesson(school.marta, id).flatten()) == made
  })
}

// ## Once the lesson is over

const larss_gustar = "Gustar backwards, Lars Berg"
const larss_ser = "Ser or estar, Lars Berg"

// It's ended by its tutor, or else runs out.
fn finish(tab: BrowserTab, is_ended: Bool) {
  if is_ended {
    for target in ["End lesson", "End it"] { tab.click(target) }
  } else {
    tab.hide()
    wait(3h)
    tab.show()
  }

  expect becomes_true(5s, () => tab.is_visible("Start another"))
  wait(1s)
}

test "once a lesson is over, Undo asks about one mark, and a second press only asks again" {
  play(() => {
    tab = sample_lesson(["Lars Berg"])
    for target in ["Slip: {larss_gustar}", "Clean: {larss_ser}"] { tab.click(target) }
    finish(tab, each(true, false))
    first_undo = css(".tally:first-of-type .undo button")
    for answer in ["Cancel", "Undo it"] {
      tab.click(first_undo)
      expect latest_marks(larss_gustar) == [slip]
      expect tab.texts(css("dialog h2")) == ["Undo your slip on “Gustar backwards” for Lars Berg?"]
      tab.click(answer)
      wait(700ms)
    }

    tab.click(first_undo)
    expect tab.texts(css("dialog h2")) == ["Undo your clean mark on “Ser or estar” for Lars Berg?"]
    expect latest_marks(larss_gustar) == [undone_slip]
    expect latest_marks(larss_ser) == [clean]
    expect scores_on(tab).has("Los Flamencos 6")
    tab.click("Undo it")
    expect scores_on(tab).has("Los Flamencos 5")
  })
}

type Taps = List<(Row, MarkKind)> where 3 <= it.size <= 6

// The Undo in some place on the screen is pressed. Before the tutor answers, they may undo that
// mark on another screen, which puts a different one under the question.
data Question { place: Row, is_undone_elsewhere: Bool, is_confirmed: Bool }
type Questions = List<Question> where 3 <= it.size <= 6

test "after a lesson, a mark is undone only by confirming a question that names it" (
  taps: Taps,
  is_ended: Bool,
  questions: Questions,
) {
  set_time_limit(2m)
  play(() => {
    (school, creatures) = (open_school(), [Creature.serestar, Creature.erre])
    ids = [
      school.add_habit(school.ana_id, creatures[0]),
      school.add_habit(school.ben_id, creatures[1]),
    ]
    lesson = school.start_lesson()
    var made = List.filled(2, List<Heard>())
    for (row, kind) in taps {
      _ = school.marta.send(Server.marks.add(ids[row], lesson, kind))
      made[row].push(Heard { kind })
    }

    tab = school.marta.open_tab("/lessons/{lesson}")
    finish(tab, is_ended)
    for Question { place, is_undone_elsewhere, is_confirmed } in questions {
      shown = [0, 1].filter(row => made[row].any(it => not it.is_undone))
      row = shown.get(place) else continue
      (name, position) =
        (["Ana", "Ben"][row], made[row].find_last_where(it => not it.is_undone) else never)
      tab.click(css("[aria-label={name}] .undo button"))
      expect ids.map(id => marks_by_lesson(school.marta, id).flatten()) == made
      for word in [made[row][position].kind.name, creatures[row].mistake, name] {
        expect tab.has_text(css("dialog"), word)
      }

      if is_undone_elsewhere { _ = school.marta.send(Server.marks.undo(ids[row], position)) }
      wait(3s)
      made[row][position].is_undone = is_confirmed or is_undone_elsewhere
      if is_undone_elsewhere and made[row].all(it => it.is_undone) {
        expect tab.count(css("dialog")) == 0  // The question goes with its row.
      } else {
        tab.click(if is_confirmed { "Undo it" } else { "Cancel" })
      }

      wait(1s)
      expect ids.map(id => marks_by_lesson(school.marta, id).flatten()) == made
    }
  })
}

// ## Outside the lesson's screen

test "a history's Undo takes back the mark beside it, even if the tutor has tapped since" {
  play(() => {
    school = open_school()
    (id, lesson) = (school.add_habit(school.ana_id, :serestar), school.start_lesson())
    for kind in [MarkKind.slip, :clean] {
      _ = school.marta.send(Server.marks.add(id, lesson, kind))
    }

    tab = school.marta.open_tab("/habits/{id}")
    tab.click(css(".entry:first-of-type button"))
    expect tab.texts(css("dialog h2")) == ["Undo this mark?"]
    expect marks_by_lesson(school.marta, id) == [[slip, clean]]
    tab.click("Undo it")
    expect tab.texts(css(".entry > span"))
      == ["Marta heard a slip (undone)", "Marta heard it clean"]
    expect tab.is_visible("1 of 3 clean lessons")
  })
}

test "undoing a mark from an earlier lesson takes its habit out of an open lesson's fold" {
  play(() => {
    school = open_school()
    id = school.add_habit(school.ana_id, :serestar)
    school.hear(id, "m m p")
    tab = school.marta.open_tab(
      "/lessons/{school.marta.send(Server.lessons.start([school.ana_id]))}"
    )
    expect tab.texts(css("summary")) == ["1 retired"] and tab.count(css(".tap.clean")) == 0

    _ = school.pablo.send(Server.marks.undo(id, 2))
    expect becomes_true(3s, () => tab.is_visible("Clean: Ser or estar, Ana"))
    expect tab.count(css("summary")) == 0 and scores_on(tab) == ["Lobos 0", "Osos 0"]
    expect tab.attribute(css(".pip-groups"), "aria-label")
      == "2 of 3 clean lessons. Heard by Marta."
  })
}
