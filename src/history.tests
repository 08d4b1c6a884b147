import test_tabs { css }
import server/scenarios { wait }
import ./habits
import ./main { play }
import ./school { open_school }

with scenarios, test_tabs

test "a learner reads how a creature retired and came back, and can't undo anything" {
  play(() => {
    school = open_school()
    id = school.add_habit(school.ana_id, :serestar)
    for lesson in ["m!", "m", "m", "p", "p!", "m!", "m"] {
      school.hear(id, lesson)
      wait(24h)
    }

    tab = school.ana.open_tab("/learners/{school.ana_id}")
    expect tab.texts(css("#at-large .badge")) == ["Came back"]
    tab.click("Ser or estar")
    expect tab.texts(css(".chapters h3")) == [
      "Mar 7, 2027",
      "Mar 6, 2027",
      "Mar 5, 2027 Came back",
      "Mar 4, 2027 Retired",
      "Mar 3, 2027",
      "Mar 2, 2027",
      "Mar 1, 2027",
    ]
    expect tab.texts(css(".entry"))[..3]
      == ["Marta heard it clean", "Marta heard a slip", "Pablo heard a slip"]
    expect tab.count(css(".chapters .slipped")) == 3 and tab.count(css(".chapters .clean")) == 4
    expect tab.texts(css(".progress small")) == ["1 of 3 clean lessons", "Heard by Marta"]
    expect tab.is_visible(
      "It retires after 2 more clean lessons, once another tutor has heard it too."
    )
    expect tab.count(css("main button")) == 0

    expect school.ben.open_tab("/habits/{id}")
      .is_visible("There's no such habit. It may have been removed.")
  })
}

test "a tutor undoes their own slip from an earlier lesson, and it stays in the history" {
  play(() => {
    school = open_school()
    id = school.add_habit(school.ana_id, :serestar)
    school.hear(id, "m m m p m!")
    expect school.pablo.open_tab("/habits/{id}").count(css(".entry button")) == 1

    tab = school.marta.open_tab("/habits/{id}")
    expect tab.count(css(".entry button")) == 4 and not tab.is_visible("Remove habit")
    tab.click(css(".slipped button"))
    tab.click("Undo it")
    expect tab.texts(css(".entry"))[0] == "Marta heard a slip (undone)"
    expect tab.texts(css(".badge")) == ["Retired", "Retired"]

    tab.click("Ana")
    expect tab.has_text(css("hgroup:has(h1)"), "1 point for Lobos")
    expect tab.texts(css("#retired h3")) == ["Ser or estar"]
      and tab.count(css("#at-large .tile")) == 0
  })
}

test "a rewording doesn't overwrite a colleague's, and an unmarked habit can be removed" {
  play(() => {
    school = open_school()
    address = "/habits/{school.add_habit(school.ana_id, :serestar)}"
    (marta, pablo) = (school.marta.open_tab(address), school.pablo.open_tab(address))
    for (tab, title) in [(marta, "Estar for moods"), (pablo, "Estar for places")] {
      tab.click("Reword")
      tab.type("The mistake", title)
    }

    marta.click("Save")
    wait(1s)
    pablo.click("Save")
    expect pablo.has_text(css("dialog"), "This changed to “Estar for moods” while you were editing")
    expect school.cards(school.ana_id)[0].wording.title == "Estar for moods"

    marta.click("Remove habit")
    marta.click("Remove")
    expect marta.address() == "/learners/{school.ana_id}" and marta.count(css(".tile")) == 0
  })
}

test "the form says that a marked habit's title stays, even if the mark comes while it's open" {
  play(() => {
    school = open_school()
    id = school.add_habit(school.ana_id, :serestar)
    tab = school.marta.open_tab("/habits/{id}")
    tab.click("Reword")
    tab.type("The mistake", "Other")
    tab.type("What they say", "Soy triste")
    expect not tab.has_text(css("dialog"), "its title stays")

    school.hear(id, "p")
    wait(1s)
    expect tab.has_text(css("dialog"), "A tutor has marked this habit, so its title stays.")
    expect tab.value("The mistake") == "Ser or estar"
    expect tab.attribute("The mistake", "readonly") is not none
    tab.click("Save")
    expect tab.texts(css("h1")) == ["Ser or estar"]
    expect school.cards(school.ana_id)[0].wording.wrong == "Soy triste"
  })
}

test "a habit says what it still needs" {
  play(() => {
    school = open_school()
    id = school.add_habit(school.ana_id, :serestar)
    (script, advice) = each(
      ("m!", "It retires after 3 more clean lessons, heard by two tutors."),
      ("m p", "It retires after 1 more clean lesson."),
      ("m m m m", "It retires as soon as another tutor hears it clean."),
      ("m m p", "It's worth a point for as long as it doesn't slip."),
    )
    school.hear(id, script)
    expect school.ana.open_tab("/habits/{id}").texts(css(".next")) == [advice]
  })
}

test "a tutor sets a habit aside and brings it back, and its learner reads who did and when" {
  play(() => {
    school = open_school()
    id = school.add_habit(school.ana_id, :serestar)
    for (tutor, button) in [(school.marta, "Set aside"), (school.pablo, "Bring back")] {
      page = tutor.open_tab("/habits/{id}")
      page.click("{button}: Ser or estar, Ana")
      page.close()
      wait(24h)
    }

    school.hear(id, "m m m")
    wait(24h)
    school.pablo.send(Server.habits.set_aside(id))

    tab = school.ana.open_tab("/learners/{school.ana_id}")
    expect tab.texts(css("#for-later :is(h2, h3)")) == ["For later", "Ser or estar"]
    expect tab.count(css(".tile")) == 1 and tab.count(css(".badge")) == 0
    tab.click("Ser or estar")
    expect tab.texts(css(".chapters li")) == [
      "Mar 4, 2027 Pablo set it aside",
      "Mar 3, 2027 Marta heard it clean",
      "Mar 3, 2027 Marta heard it clean",
      "Mar 3, 2027 Marta heard it clean",
      "Mar 2, 2027 Pablo brought it back",
      "Mar 1, 2027 Marta set it aside",
    ]
    expect tab.texts(css(".badge, .next"))
      == ["Set aside", "It's set aside for later, and waits for a tutor to bring it back."]
    expect tab.count(css("main button")) == 0
  })
}

test "an undo takes a habit from For later to Retired, and the next slip puts it at large" {
  play(() => {
    school = open_school()
    id = school.add_habit(school.ana_id, :elola)
    school.hear(id, "m m p m!")
    (tab, own) =
      (school.marta.open_tab("/habits/{id}"), school.ana.open_tab("/learners/{school.ana_id}"))
    tab.click("Set aside: Gender agreement, Ana")
    tab.click(css(".slipped button"))
    tab.click("Undo it")
    expect tab.texts(css(".move .entry"))
      == ["Marta undid a slip, which retired it", "Marta set it aside"]
    expect tab.texts(css("article button")) == ["Reword"]
    wait(1s)
    expect own.texts(css("#retired h3")) == ["Gender agreement"] and not own.is_visible("For later")

    school.hear(id, "p!")
    wait(1s)
    expect own.texts(css("#at-large h3")) == ["Gender agreement"] and own.count(css(".tile")) == 1
  })
}
