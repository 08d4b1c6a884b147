import test_tabs { css }
import server/scenarios
import ./main { play }
import ./school { School, open_school }

with scenarios, test_tabs

fn school_with_habits() -> School {
  school = open_school()
  school.hear(school.add_habit(school.ana_id, :serestar), "m m p")
  school.hear(school.add_habit(school.ana_id, :yoyo), "m m p")
  school.hear(school.add_habit(school.ana_id, :erre), "m m m")
  school.hear(school.add_habit(school.ben_id, :serestar), "m m p p!")
  school.hear(school.add_habit(school.ben_id, :erre), "p!")
  school
}

test "a tutor sees what each learner still has to retire, and can search for a mistake" {
  play(() => {
    tab = school_with_habits().pablo.open_tab("/")
    tab.click("Learners")
    expect tab.texts(css(".stats dd")) == ["3", "1", "1", "2"]
    expect tab.texts(css("tbody td")) == [
      "Ana",
      "A1",
      "Lobos",
      "The rolled r",
      "2",
      "Ben",
      "A1",
      "Osos",
      "Ser or estar The rolled r",
      "0",
    ]
    expect tab.texts(css(".chip.nearly, .chip.back")) == ["The rolled r", "Ser or estar"]

    tab.type(css("input[type=search]"), "estar")
    expect tab.texts(css("tbody td:first-child")) == ["Ben"]
  })
}

test "a tutor sees who still makes each mistake, with the most common first" {
  play(() => {
    tab = school_with_habits().pablo.open_tab("/learners")
    tab.click("By mistake")
    expect tab.texts(css(".mistake h2")) == ["The rolled r", "Ser or estar", "Yo in every sentence"]
    expect tab.texts(css(".mistake p"))
      == ["2 to go, 0 retired", "1 to go, 1 retired", "0 to go, 1 retired"]
    expect tab.texts(css(".mistake .chip")) == ["Ana", "Ben", "Ben"]
  })
}

test "a learner can't open the list of learners" {
  play(() => {
    expect open_school().ana.open_tab("/learners").is_visible("This page is only for tutors.")
  })
}
