// Correcting the address of someone who hasn't accepted their invitation.
import tasks
import test_tabs { css }
import server/scenarios { anonymous, checkpoint, wait }
import ./account { mailed_code, signed_in }
import ./board
import ./history
import ./learners
import ./lessons
import ./main { play }
import ./marks
import ./people { Person }
import ./people_helpers { accept, correction, invite_at, new_learner, person_at, sets_password }
import ./reset
import ./school { open_school }
import ./teams { add_team }

test "a learner whose address is corrected keeps their point, and only the new link works"
    with scenarios {
  play(() => {
    (school, head) = (open_school(), signed_in("head"))
    (cy_id, first_code) = invite_at("yc", "Cy", team_id: school.lobos)
    habit_id = school.add_habit(cy_id, :erre)
    for tutor in [school.marta, school.marta, school.pablo] {
      lesson = tutor.send(Server.lessons.start([cy_id]))
      _ = tutor.send(Server.marks.add(habit_id, lesson, :clean))
      tutor.send(Server.lessons.end(lesson))
    }

    (was, standings) = (person_at("yc@example.com"), head.send(Server.board.standings()))
    expect standings[0].name == "Lobos" and standings[0].score == 1
    since = checkpoint()
    _ = head.send(correction(cy_id, "yc@example.com", "cy@example.com"))
    if each(false, true) {
      _ = mailed_code("cy", since)
      resent = checkpoint()
      expect head.send(Server.people.send_new_link(cy_id)) == "cy@example.com"
      _ = mailed_code("cy", resent)
    }

    expect not sets_password(first_code)
    expect head.send(Server.board.standings()) == standings
    expect head.send(Server.people.list()).filter(person => person.name == "Cy")
      == [Person { ..was, email: "cy@example.com" }]

    (cy, id) = accept("cy", since)
    story = cy.send(Server.history.of_habit(habit_id))
    expect id == cy_id and story.card.stage is :retired and story.chapters.size == 3
    expect since.outgoing_calls("MAIL yc@example.com").is_empty()

    (_, other_id) = new_learner("yc", school.osos)
    expect other_id != cy_id and school.cards(other_id).is_empty()
    expect head.send(Server.board.standings()) == standings
  })
}

test "a tutor or head tutor keeps their role when an expired invitation's address is corrected"
    with scenarios {
  play(() => {
    head = signed_in("head")
    head.send(Server.people.invite_tutor("cy", "yc@example.com"))
    head.send(Server.people.set_head(person_at("yc@example.com").id, each(false, true)))
    wait(169h)
    (was, since) = (person_at("yc@example.com"), checkpoint())
    expect head.send(correction(was.id, was.email, "cy")) fails e and e.kind is :invalid
    expect person_at("yc@example.com") == was
    _ = head.send(correction(was.id, was.email, "cy@example.com"))
    expect person_at("cy@example.com") == Person { ..was, email: "cy@example.com" }
    expect accept("cy", since).0.send(Server.account.me()).role == was.role
  })
}

test "a corrected address is held for its invitee, who can be sent a link again" with scenarios {
  play(() => {
    (head, team_id) = (signed_in("head"), add_team("Lobos"))
    (id, _) = invite_at("yc", "Cy", team_id: team_id)
    _ = head.send(correction(id, "yc@example.com", "cy@example.com"))
    expect head.send(Server.people.invite_tutor("Di", "cy@example.com")) fails e
      and e.kind is :invalid
    wait(11m)
    (since, details) = (checkpoint(), learners.Details { name: "Cy", level: :b2, team_id })
    if each(true, false) {
      head.send(Server.people.invite_learner(details, "cy@example.com"))
    } else {
      anonymous().send(Server.reset.send_link("cy@example.com"))
    }

    expect accept("cy", since).1 == id
  })
}

test "a correction that's refused changes nothing, and the link still works" with scenarios {
  play(() => {
    (school, head) = (open_school(), signed_in("head"))
    head.send(Server.people.invite_tutor("Di", "di@example.com"))
    (id, code) = invite_at("yc", "Cy", team_id: school.lobos)
    (everyone, since) = (head.send(Server.people.list()), checkpoint())
    for email in ["ana@example.com", "ANA@example.com", "di@example.com", "cy", ""] {
      expect head.send(correction(id, "yc@example.com", email)) fails e and e.kind is :invalid
    }

    for person in [school.marta, school.ana] {
      expect person.send(correction(id, "yc@example.com", "cy@example.com")) fails e
        and e.kind is :forbidden
    }

    wait(1m)
    expect head.send(Server.people.list()) == everyone and since.outgoing_calls("MAIL").is_empty()
    expect sets_password(code)
  })
}

test "an account that's accepted or disabled keeps its address" with scenarios {
  play(() => {
    (school, head) = (open_school(), signed_in("head"))
    head.send(Server.people.set_disabled(invite_at("yc", "Cy", team_id: school.lobos).0, true))
    everyone = head.send(Server.people.list())
    for person in everyone {
      expect head.send(correction(person.id, person.email, "new@example.com")) fails e
        and e.message.contains(if person.is_disabled { "is disabled" } else { "have accepted" })
    }

    expect head.send(Server.people.list()) == everyone
  })
}

test "when an invitation is accepted and corrected at once, just one of those happens"
    with scenarios {
  play(() => {
    (head, (id, code)) = (signed_in("head"), invite_at("yc", "Cy", team_id: add_team("Lobos")))
    simulate(only: [], () => {
      worked = tasks.map_index(2, i => {
        if i == 0 { return sets_password(code) }
        head.post_call(correction(id, "yc@example.com", "cy@example.com")).status() == 200
      })

      expect worked[0] != worked[1]
      expect person_at(if worked[0] { "yc@example.com" } else { "cy@example.com" }).is_invited
        == worked[1]
    })
  })
}

test "the head tutor corrects an address from its menu, but not once it has been accepted"
    with scenarios, test_tabs {
  play(() => {
    _ = invite_at("yc", "Cy", team_id: add_team("Lobos"))
    (office, since) = (signed_in("head").open_tab("/school"), checkpoint())
    office.click("Change Cy")
    office.click("Correct address")
    expect office.value("Email") == "yc@example.com"
    office.type("Email", "head@example.com")
    office.click("Save and send link")
    expect office.has_text(css("dialog"), "already has an account")
    office.type("Email", "cy@example.com")
    office.click("Save and send link")
    expect office.is_visible("A new link is on its way to cy@example.com.")
    row: List<Text> = ["Cy", "cy@example.com", "Learner, B2", "Lobos"]
    expect office.texts(css("tbody tr:first-child td"))[..5] == row + ["Invited"]

    office.click("Change Cy")
    office.click("Correct address")
    office.type("Email", "other@example.com")
    _ = accept("cy", since)
    wait(5s)
    office.click("Save and send link")
    expect office.has_text(css("dialog"), "They have accepted their invitation")
    office.click("Cancel")
    expect office.texts(css("tbody tr:first-child td"))[..5] == row + ["Active"]
    office.click("Change Cy")
    expect office.is_visible("Disable") and not office.is_visible("Correct address")
  })
}
