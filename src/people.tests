// What the head tutor does to people's roles, teams and accounts.
import calls { Edit, Seen }
import tasks
import test_tabs { css }
import server/scenarios { checkpoint }
import ./account { signed_in }
import ./main { play }
import ./marks
import ./people
import ./people_helpers { accept, new_learner, new_tutor, person_at }
import ./readings { scores_for }
import ./school { open_school }
import ./teams { add_team }

test "the head tutor invites a tutor, promotes them, demotes them and disables them"
    with scenarios, test_tabs {
  play(() => {
    (office, since) = (signed_in("head").open_tab("/school"), checkpoint())
    office.click("Invite a tutor")
    office.type("Name", "ann")
    office.type("Email", "ann@example.com")
    office.click("Send invitation")
    (ann, _) = accept("ann", since)

    office.click("Change ann")
    office.click("Make head tutor")
    expect ann.send(Server.people.list()).size == 2
    office.click("Change ann")
    office.click("Make tutor")
    expect ann.send(Server.people.list()) fails e and e.kind is :forbidden
    office.click("Change ann")
    office.click("Disable")
    expect ann.send(Server.people.list()) fails e and e.kind is :signed_out
  })
}

test "the head tutor invites a learner, moves them, and withdraws the invitation"
    with scenarios, test_tabs {
  play(() => {
    _ = (add_team("Lobos"), add_team("Osos"))
    office = signed_in("head").open_tab("/school")
    office.click("Invite a learner")
    office.type("Name", "ana")
    office.type("Email", "ana@example.com")
    office.type("Level", "B1")
    office.type("Team", "Osos")
    office.click("Send invitation")
    expect office.texts(css("tbody tr:first-child td"))[..5]
      == ["ana", "ana@example.com", "Learner, B1", "Osos", "Invited"]

    office.click("Change ana")
    office.click("Edit name, level or team")
    office.type("Team", "Lobos")
    office.click("Save")
    expect office.texts(css("tbody tr:first-child td"))[3] == "Lobos"

    office.click("Change ana")
    office.click("Withdraw invitation")
    expect office.count(css("tbody tr")) == 1
  })
}

test "a learner can't be made a tutor, by a role or by a second invitation" with scenarios {
  play(() => {
    (head, team_id) = (signed_in("head"), add_team("Lobos"))
    details = learners.Details { name: "ana", team_id }
    head.send(Server.people.invite_learner(details, "ana@example.com"))
    ana_id = head.send(Server.people.list())[1].id
    expect head.send(Server.people.set_head(ana_id, each(true, false))) fails e
      and e.message == "A learner can't be made a tutor."
    expect head.send(Server.people.invite_tutor("ana", "ANA@example.com")) fails e
      and e.message.contains("in another role")
  })
}

test "a team with learners can't be removed, and a removed team gets no learners" with scenarios {
  play(() => {
    (head, lobos, osos) = (signed_in("head"), add_team("Lobos"), add_team("Osos"))
    (_, ana_id) = new_learner("ana", lobos)
    all_teams = head.send(Server.teams.list())
    expect head.send(Server.teams.remove(Seen.of(all_teams[0]))) fails e
      and e.message.starts_with("Move this team's")
    head.send(Server.teams.remove(Seen.of(all_teams[1])))

    was = learners.Details { name: "ana", team_id: lobos }
    moving = Server.learners.update(ana_id, Edit.of(was, learners.Details { ..was, team_id: osos }))
    expect head.send(moving) fails e and e.message == "That team has been removed."
  })
}

test "a tutor can't invite anyone, give a role or disable anyone" with scenarios {
  play(() => {
    ((ann, ann_id), (_, bo_id)) = (new_tutor("ann"), new_learner("bo", add_team("Lobos")))
    refused = each(
      Server.people.invite_tutor("cy", "cy@example.com"),
      Server.people.set_head(ann_id, true),
      Server.people.set_disabled(bo_id, true),
    )
    expect ann.send(refused) fails e and e.message == "Only the head tutor can do that."
  })
}

test "a head tutor can disable another, even the first, but not themselves" with scenarios {
  play(() => {
    ((ann, ann_id), first) = (new_tutor("ann"), signed_in("head"))
    first.send(Server.people.set_head(ann_id, true))
    ann.send(Server.people.set_disabled(first.send(Server.account.me()).id, true))
    expect first.send(Server.people.list()) fails e and e.kind is :signed_out
    expect ann.send(Server.people.set_disabled(ann_id, true)) fails e and e.kind is :forbidden
  })
}

test "when two head tutors demote or disable each other at once, one is left" with scenarios {
  play(() => {
    ((ann, ann_id), first) = (new_tutor("ann"), signed_in("head"))
    first.send(Server.people.set_head(ann_id, true))
    (heads, targets) = ([first, ann], [ann_id, first.send(Server.account.me()).id])
    disables = each([true, true], [true, false], [false, false])
    simulate(only: [], () => {
      _ = tasks.map_index(2, i => {
        heads[i].post_call(
          if disables[i] {
            Server.people.set_disabled(targets[i], true)
          } else {
            Server.people.set_head(targets[i], false)
          }
        )
      })

      expect heads.count(head => head.post_call(Server.people.list()).status() == 200) == 1
    })
  })
}

test "a learner who is moved while disabled stays away, and has their point when they're enabled"
    with scenarios, test_tabs {
  play(() => {
    (school, head) = (open_school(), signed_in("head"))
    school.hear(school.add_habit(school.ana_id, :serestar), "m m p")
    head.send(Server.people.set_disabled(school.ana_id, true))
    was = learners.Details { name: "Ana", team_id: school.lobos }
    moved = learners.Details { ..was, team_id: school.osos }
    _ = head.send(Server.learners.update(school.ana_id, Edit.of(was, moved)))
    expect scores_for(head) == ["Osos 1", "Lobos 0"]
    expect head.open_tab("/lessons").texts(css(".candidate strong")) == ["Ben"]
    expect head.open_tab("/learners").texts(css("tbody td:first-child")) == ["Ben"]

    head.send(Server.people.set_disabled(school.ana_id, false))
    expect head.open_tab("/lessons").texts(css(".candidate strong")) == ["Ana", "Ben"]
    expect head.open_tab("/learners").texts(css("tbody td:first-child")) == ["Ana", "Ben"]
    own = signed_in("Ana").open_tab("/learners/{school.ana_id}")
    expect own.texts(css("#retired h3")) == ["Ser or estar"]
    expect scores_for(head) == ["Osos 1", "Lobos 0"]
  })
}

test "a disabled tutor's mark still counts, and nobody else can undo it" with scenarios, test_tabs {
  play(() => {
    (school, head) = (open_school(), signed_in("head"))
    id = school.add_habit(school.ana_id, :serestar)
    school.hear(id, "m m p")
    head.send(Server.people.set_disabled(person_at("pablo@example.com").id, true))
    for other in [school.marta, head] {
      expect other.send(Server.marks.undo(id, 2)) fails e
        and e.message == "Only Pablo can undo that mark."
    }

    expect scores_for(head) == ["Lobos 1", "Osos 0"]
    expect school.marta.open_tab("/habits/{id}").is_visible("Heard by Marta and Pablo")
  })
}
