import test_tabs { css }
import server/scenarios { becomes_true }
import ./board
import ./habit { titled }
import ./habits
import ./main { play }
import ./sample { load_sample, sample_person }
import ./school { School, open_school }

with scenarios, test_tabs

fn school_with_habits() -> School {
  school = open_school()
  school.hear(school.add_habit(school.ana_id, :serestar), "m m p")
  school.hear(school.add_habit(school.ana_id, :yoyo), "m m p")
  school.hear(school.add_habit(school.ana_id, :erre), "m m m")
  school.hear(school.add_habit(school.ben_id, :serestar), "m m p p!")
  school.hear(school.add_habit(school.ben_id, :erre), "p!")
  school
}

test "a tutor sees what each learner still has to retire, and can search for a mistake" {
  play(() => {
    tab = school_with_habits().pablo.open_tab("/")
    tab.click("Learners")
    expect tab.texts(css(".stats dd")) == ["3", "1", "1", "2", "0"]
    expect tab.texts(css("tbody td")) == [
      "Ana",
      "A1",
      "Lobos",
      "The rolled r",
      "",
      "2",
      "Ben",
      "A1",
      "Osos",
      "Ser or estar The rolled r",
      "",
      "0",
    ]
    expect tab.texts(css(".chip.nearly, .chip.back")) == ["The rolled r", "Ser or estar"]

    tab.type(css("input[type=search]"), "estar")
    expect tab.texts(css("tbody td:first-child")) == ["Ben"]
  })
}

test "a tutor sees who still makes each mistake, with the most common first" {
  play(() => {
    tab = school_with_habits().pablo.open_tab("/learners")
    tab.click("By mistake")
    expect tab.texts(css(".mistake h2")) == ["The rolled r", "Ser or estar", "Yo in every sentence"]
    expect tab.texts(css(".mistake p"))
      == ["2 to go, 0 retired", "1 to go, 1 retired", "0 to go, 1 retired"]
    expect tab.texts(css(".mistake .chip")) == ["Ana", "Ben", "Ben"]
  })
}

test "every Bicho is on one tile, whose links give its title too" {
  play(() => {
    school = open_school()
    for (learner_id, title) in [
      (school.ana_id, "Muy or mucho"),
      (school.ana_id, "Bien or bueno"),
      (school.ben_id, "Muy or mucho"),
    ] {
      _ = school.marta.send(Server.habits.add(learner_id, :bicho, titled(title)))
    }

    tab = school.pablo.open_tab("/learners")
    tab.click("By mistake")
    expect tab.texts(css(".mistake :is(h2, p)")) == ["Something else", "3 to go, 0 retired"]
    expect tab.texts(css(".mistake a"))
      == ["Ana: Muy or mucho", "Ana: Bien or bueno", "Ben: Muy or mucho"]
  })
}

test "habits that are set aside have their own count, and are shown apart in both views" {
  play(() => {
    (tab, pablo) = (load_sample().open_tab("/learners"), sample_person("pablo"))
    expect tab.texts(css(".stats dd")) == ["21", "5", "2", "25", "0"]
    for card in pablo.send(Server.learners.list())[0].cards {
      if card.wording.title is "Ser or estar" | "Gustar backwards" {
        pablo.send(Server.habits.set_aside(card.id))
      }

      expect pablo.send(Server.board.standings()).map(it => it.score) == [8, 6, 6, 5]
    }

    expect becomes_true(2s, () => tab.texts(css(".stats dd")) == ["19", "4", "1", "25", "2"])
    expect tab.texts(css("tbody tr:first-child td"))
      == ["Amy Clarke", "A1", "Los Linces", "", "Ser or estar Gustar backwards", "3"]
    expect tab.count(css(".chip.nearly")) == 4 and tab.count(css(".chip.back")) == 1
    tab.type(css("input[type=search]"), "gustar")
    expect tab.texts(css("tbody td:first-child")) == ["Amy Clarke", "Lars Berg"]

    tab.click("By mistake")
    expect tab.texts(css(".mistake:has(.for-later)")) == [
      "Ser or estar 4 to go, 1 retired Daniel Weiss Fatima Noor Lars Berg Tom Okafor 1 set aside Amy Clarke",
      "Gustar backwards 1 to go, 1 retired Lars Berg 1 set aside Amy Clarke",
    ]
  })
}

test "a mistake's creature isn't drawn asleep while someone has it set aside" {
  play(() => {
    school = open_school()
    school.marta.send(Server.habits.set_aside(school.add_habit(school.ana_id, :erre)))
    tab = school.pablo.open_tab("/learners?by=mistake")
    expect tab.texts(css(".mistake")) == ["The rolled r 0 to go, 0 retired 1 set aside Ana"]
    expect tab.count(css("svg.erre.at_large")) == 1
  })
}

test "a learner can't open the list of learners" {
  play(() => {
    expect open_school().ana.open_tab("/learners").is_visible("This page is only for tutors.")
  })
}
