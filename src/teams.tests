import test_tabs { css }
import server/scenarios
import ./account { signed_in }
import ./main { play }
import ./people_helpers { new_learner, new_tutor }

with scenarios

pub fn add_team(name: Str, color: TeamColor = :sea) -> Text {
  signed_in("head").send(Server.teams.add(Details { name, color }))
}

test "the head tutor adds, edits and removes a team" with test_tabs {
  play(() => {
    tab = signed_in("head").open_tab("/school")
    tab.click("Add a team")
    tab.type("Team name", "Lobos")
    tab.click("plum")
    tab.click("Save")
    expect tab.texts(css("li.team-plum strong")) == ["Lobos"]

    tab.click("Edit Lobos")
    tab.type("Team name", "Linces")
    tab.click("Save")
    expect tab.texts(css("li.team-plum strong")) == ["Linces"]

    tab.click("Remove Linces")
    tab.click("Remove")
    expect tab.is_visible("Add a few teams first, and then invite learners to them.")
  })
}

test "two teams can't have the same name, however it's typed" with test_tabs {
  play(() => {
    _ = add_team("Águilas")
    tab = signed_in("head").open_tab("/school")
    tab.click("Add a team")
    tab.type("Team name", each(" áGUILAS ", "Águi\u{ad}las"))
    tab.click("Save")
    expect tab.is_visible("Another team has that name.")
  })
}

test "a space inside a team's name makes it another name" {
  play(() => {
    _ = add_team("Los Lobos")
    expect add_team("los lobos") fails e and e.message == "Another team has that name."
    _ = add_team("LosLobos")
    expect signed_in("head").send(Server.teams.list()).map(team => team.details.name)
      == ["Los Lobos", "LosLobos"]
  })
}

test "neither a tutor nor a learner can change the teams" {
  play(() => {
    team = Team { id: add_team("Lobos"), details: Details { name: "Lobos", color: :sea } }
    (person, _) = if each(true, false) { new_tutor("marta") } else { new_learner("ana", team.id) }
    renaming = Edit.of(team.details, Details { name: "Mine" })
    expect person.send(Server.teams.add(Details { name: "Mine" })) fails e and e.kind is :forbidden
    expect person.send(Server.teams.update(team.id, renaming)) fails e and e.kind is :forbidden
    expect person.send(Server.teams.remove(Seen.of(team))) fails e and e.kind is :forbidden
  })
}
