import calls { Edit, ExportCall, Seen }
import tasks
import test_tabs { BrowserTab, css, open_tab }
import server/scenarios { Checkpoint, TestClient, anonymous, checkpoint, wait }
import ../share/level { Level }
import ./account { mailed_code, signed_in }
import ./board
import ./history
import ./lessons
import ./main { play }
import ./marks
import ./people
import ./reset
import ./school { open_school }
import ./teams { add_team }

// Each of these returns someone who has accepted an invitation, and their account's id.
pub fn new_tutor(name: Str) -> (TestClient, Text) {
  since = checkpoint()
  signed_in("head").send(Server.people.invite_tutor(name, "{name.lower_ascii()}@example.com"))
  accept(name, since)
}

pub fn new_learner(name: Str, team_id: Str) -> (TestClient, Text) {
  (since, details) = (checkpoint(), learners.Details { name, team_id })
  signed_in("head").send(Server.people.invite_learner(details, "{name.lower_ascii()}@example.com"))
  accept(name, since)
}

fn accept(name: Str, since: Checkpoint) -> (TestClient, Text) {
  anonymous().send(Server.reset.set_password(mailed_code(name, since), "a-password"))
  person = signed_in(name)
  id = person.send(Server.account.me()).id
  (person, id)
}

test "the head tutor invites a tutor, promotes them, demotes them and disables them"
    with scenarios, test_tabs {
  play(() => {
    (office, since) = (signed_in("head").open_tab("/school"), checkpoint())
    office.click("Invite a tutor")
    office.type("Name", "ann")
    office.type("Email", "ann@example.com")
    office.click("Send invitation")
    (ann, _) = accept("ann", since)

    office.click("Change ann")
    office.click("Make head tutor")
    expect ann.send(Server.people.list()).size == 2
    office.click("Change ann")
    office.click("Make tutor")
    expect ann.send(Server.people.list()) fails e and e.kind is :forbidden
    office.click("Change ann")
    office.click("Disable")
    expect ann.send(Server.people.list()) fails e and e.kind is :signed_out
  })
}

test "the head tutor invites a learner, moves them, and withdraws the invitation"
    with scenarios, test_tabs {
  play(() => {
    _ = (add_team("Lobos"), add_team("Osos"))
    office = signed_in("head").open_tab("/school")
    office.click("Invite a learner")
    office.type("Name", "ana")
    office.type("Email", "ana@example.com")
    office.type("Level", "B1")
    office.type("Team", "Osos")
    office.click("Send invitation")
    expect office.texts(css("tbody tr:first-child td"))[..5]
      == ["ana", "ana@example.com", "Learner, B1", "Osos", "Invited"]

    office.click("Change ana")
    office.click("Edit name, level or team")
    office.type("Team", "Lobos")
    office.click("Save")
    expect office.texts(css("tbody tr:first-child td"))[3] == "Lobos"

    office.click("Change ana")
    office.click("Withdraw invitation")
    expect office.count(css("tbody tr")) == 1
  })
}

test "a learner can't be made a tutor, by a role or by a second invitation" with scenarios {
  play(() => {
    (head, team_id) = (signed_in("head"), add_team("Lobos"))
    details = learners.Details { name: "ana", team_id }
    head.send(Server.people.invite_learner(details, "ana@example.com"))
    ana_id = head.send(Server.people.list())[1].id
    expect head.send(Server.people.set_head(ana_id, each(true, false))) fails e
      and e.message == "A learner can't be made a tutor."
    expect head.send(Server.people.invite_tutor("ana", "ANA@example.com")) fails e
      and e.message.contains("in another role")
  })
}

test "a team with learners can't be removed, and a removed team gets no learners" with scenarios {
  play(() => {
    (head, lobos, osos) = (signed_in("head"), add_team("Lobos"), add_team("Osos"))
    (_, ana_id) = new_learner("ana", lobos)
    all_teams = head.send(Server.teams.list())
    expect head.send(Server.teams.remove(Seen.of(all_teams[0]))) fails e
      and e.message.starts_with("Move this team's")
    head.send(Server.teams.remove(Seen.of(all_teams[1])))

    was = learners.Details { name: "ana", team_id: lobos }
    moving = Server.learners.update(ana_id, Edit.of(was, learners.Details { ..was, team_id: osos }))
    expect head.send(moving) fails e and e.message == "That team has been removed."
  })
}

test "a tutor can't invite anyone, give a role or disable anyone" with scenarios {
  play(() => {
    ((ann, ann_id), (_, bo_id)) = (new_tutor("ann"), new_learner("bo", add_team("Lobos")))
    refused = each(
      Server.people.invite_tutor("cy", "cy@example.com"),
      Server.people.set_head(ann_id, true),
      Server.people.set_disabled(bo_id, true),
    )
    expect ann.send(refused) fails e and e.message == "Only the head tutor can do that."
  })
}

test "a head tutor can disable another, even the first, but not themselves" with scenarios {
  play(() => {
    ((ann, ann_id), first) = (new_tutor("ann"), signed_in("head"))
    first.send(Server.people.set_head(ann_id, true))
    ann.send(Server.people.set_disabled(first.send(Server.account.me()).id, true))
    expect first.send(Server.people.list()) fails e and e.kind is :signed_out
    expect ann.send(Server.people.set_disabled(ann_id, true)) fails e and e.kind is :forbidden
  })
}

test "when two head tutors demote or disable each other at once, one is left" with scenarios {
  play(() => {
    ((ann, ann_id), first) = (new_tutor("ann"), signed_in("head"))
    first.send(Server.people.set_head(ann_id, true))
    (heads, targets) = ([first, ann], [ann_id, first.send(Server.account.me()).id])
    disables = each([true, true], [true, false], [false, false])
    simulate(only: [], () => {
      _ = tasks.map_index(2, i => {
        heads[i].post_call(
          if disables[i] {
            Server.people.set_disabled(targets[i], true)
          } else {
            Server.people.set_head(targets[i], false)
          }
        )
      })

      expect heads.count(head => head.post_call(Server.people.list()).status() == 200) == 1
    })
  })
}

pub fn person_at(email: Str) -> Person {
  signed_in("head").send(Server.people.list()).first_where(person => person.email == email)
    else panic("they were invited")
}

test "a second learner who is invited at one address doesn't get the first one's habits"
    with scenarios {
  play(() => {
    (school, head) = (open_school(), signed_in("head"))
    cy = learners.Details { name: "Cy", level: :b2, team_id: school.lobos }
    head.send(Server.people.invite_learner(cy, "family@example.com"))
    _ = school.add_habit(person_at("family@example.com").id, :erre)
    di = learners.Details { name: "Di", team_id: school.osos }
    expect head.send(Server.people.invite_learner(di, "family@example.com")) fails e
      and e.message.starts_with("That address has already been invited, for Cy.")
    expect person_at("family@example.com").learner == cy
  })
}

test "a head tutor who is sent a new invitation is still a head tutor" with scenarios {
  play(() => {
    (head, inviting) = (signed_in("head"), Server.people.invite_tutor("ann", "ann@example.com"))
    head.send(inviting)
    head.send(Server.people.set_head(person_at("ann@example.com").id, true))
    head.send(inviting)
    expect person_at("ann@example.com").role is :head
  })
}

test "someone whose invitation has expired is sent a new link from their menu"
    with scenarios, test_tabs {
  play(() => {
    details = learners.Details { name: "cy", level: :b2, team_id: add_team("Lobos") }
    signed_in("head").send(
      each(
        Server.people.invite_learner(details, "cy@example.com"),
        Server.people.invite_tutor("cy", "cy@example.com"),
      )
    )
    wait(169h)
    (office, since) = (signed_in("head").open_tab("/school"), checkpoint())
    office.click("Change cy")
    office.click("Send a new link")
    expect office.is_visible("A new link is on its way to cy@example.com.")
    expect accept("cy", since).1 == person_at("cy@example.com").id
  })
}

type Address = home | work
type Name = cy | di
type Step = invite_tutor(Name) | invite_learner(Name, is_advanced: Bool, in_osos: Bool) | promote
type Steps = List<(Address, Step)> where 2 <= it.size <= 8

test "an invitation adds someone or sends them a new link, and never changes anyone" (steps: Steps)
    with scenarios {
  play(() => {
    (head, team_ids) = (signed_in("head"), [add_team("Lobos"), add_team("Osos")])
    for (address, step) in steps {
      (email, before) = ("{address.name}@example.com", head.send(Server.people.list()))
      holder = before.first_where(person => person.email == email)
      (name, learner, inviting) = match step {
        :invite_tutor(who) => {
          details: learners.Details? = none
          (who.name, details, Server.people.invite_tutor(who.name, email))
        }
        :invite_learner(who, is_advanced, in_osos) => {
          level = if is_advanced { Level.c1 } else { Level.a1 }
          details = learners.Details { name: who.name, level, team_id: team_ids[Int(in_osos)] }
          (who.name, some(details), Server.people.invite_learner(details, email))
        }
        :promote => {
          if holder is some(tutor) and tutor.learner is none {
            head.send(Server.people.set_head(tutor.id, true))
          }

          continue
        }
      }

      (since, status) = (checkpoint(), head.post_call(inviting).status())
      after = head.send(Server.people.list())
      expect after[..before.size] == before and after.size == before.size + Int(holder is none)
      if holder is some(person) and (person.name != name or person.learner != learner) {
        expect status == 400
      } else {
        expect status is 200..=299 and not mailed_code(address.name, since).is_empty()
        expect person_at(email).name == name and person_at(email).learner == learner
      }
    }
  })
}

// ## Correcting an address

fn correction(id: Str, was: Str, now: Str) -> ExportCall<Text> {
  Server.people.correct_address(id, Edit.of(Text(was), Text(now)))
}

// Invites Cy at a mistyped address, and returns their id and the code that was mailed there.
fn mistype_cy(team_id: Str) -> (Text, Text) {
  (since, details) = (checkpoint(), learners.Details { name: "Cy", level: :b2, team_id })
  signed_in("head").send(Server.people.invite_learner(details, "yc@example.com"))
  (person_at("yc@example.com").id, mailed_code("yc", since))
}

fn sets_password(code: Str) -> Bool {
  anonymous().post_call(Server.reset.set_password(code, "a-password")).status() == 200
}

test "a learner whose address is corrected keeps their point, and only the new link works"
    with scenarios {
  play(() => {
    (school, head) = (open_school(), signed_in("head"))
    (cy_id, first_code) = mistype_cy(school.lobos)
    habit_id = school.add_habit(cy_id, :erre)
    for tutor in [school.marta, school.marta, school.pablo] {
      lesson = tutor.send(Server.lessons.start([cy_id]))
      _ = tutor.send(Server.marks.add(habit_id, lesson, :clean))
      tutor.send(Server.lessons.end(lesson))
    }

    (was, standings) = (person_at("yc@example.com"), head.send(Server.board.standings()))
    expect standings[0].name == "Lobos" and standings[0].score == 1
    since = checkpoint()
    _ = head.send(correction(cy_id, "yc@example.com", "cy@example.com"))
    if each(false, true) {
      _ = mailed_code("cy", since)
      resent = checkpoint()
      expect head.send(Server.people.send_new_link(cy_id)) == "cy@example.com"
      _ = mailed_code("cy", resent)
    }

    expect not sets_password(first_code)
    expect head.send(Server.board.standings()) == standings
    expect head.send(Server.people.list()).filter(person => person.name == "Cy")
      == [Person { ..was, email: "cy@example.com" }]

    (cy, id) = accept("cy", since)
    story = cy.send(Server.history.of_habit(habit_id))
    expect id == cy_id and story.card.stage is :retired and story.chapters.size == 3
    expect since.outgoing_calls("MAIL yc@example.com").is_empty()

    (_, other_id) = new_learner("yc", school.osos)
    expect other_id != cy_id and school.cards(other_id).is_empty()
    expect head.send(Server.board.standings()) == standings
  })
}

test "a tutor or head tutor keeps their role when an expired invitation's address is corrected"
    with scenarios {
  play(() => {
    head = signed_in("head")
    head.send(Server.people.invite_tutor("cy", "yc@example.com"))
    head.send(Server.people.set_head(person_at("yc@example.com").id, each(false, true)))
    wait(169h)
    (was, since) = (person_at("yc@example.com"), checkpoint())
    expect head.send(correction(was.id, was.email, "cy")) fails e and e.kind is :invalid
    expect person_at("yc@example.com") == was
    _ = head.send(correction(was.id, was.email, "cy@example.com"))
    expect person_at("cy@example.com") == Person { ..was, email: "cy@example.com" }
    expect accept("cy", since).0.send(Server.account.me()).role == was.role
  })
}

test "a corrected address is held for its invitee, who can be sent a link again" with scenarios {
  play(() => {
    (head, team_id) = (signed_in("head"), add_team("Lobos"))
    (id, _) = mistype_cy(team_id)
    _ = head.send(correction(id, "yc@example.com", "cy@example.com"))
    expect head.send(Server.people.invite_tutor("Di", "cy@example.com")) fails e
      and e.kind is :invalid
    wait(11m)
    (since, details) = (checkpoint(), learners.Details { name: "Cy", level: :b2, team_id })
    if each(true, false) {
      head.send(Server.people.invite_learner(details, "cy@example.com"))
    } else {
      anonymous().send(Server.reset.send_link("cy@example.com"))
    }

    expect accept("cy", since).1 == id
  })
}

test "a correction that's refused changes nothing, and the link still works" with scenarios {
  play(() => {
    (school, head) = (open_school(), signed_in("head"))
    head.send(Server.people.invite_tutor("Di", "di@example.com"))
    (id, code) = mistype_cy(school.lobos)
    (everyone, since) = (head.send(Server.people.list()), checkpoint())
    for email in ["ana@example.com", "ANA@example.com", "di@example.com", "cy", ""] {
      expect head.send(correction(id, "yc@example.com", email)) fails e and e.kind is :invalid
    }

    for person in [school.marta, school.ana] {
      expect person.send(correction(id, "yc@example.com", "cy@example.com")) fails e
        and e.kind is :forbidden
    }

    wait(1m)
    expect head.send(Server.people.list()) == everyone and since.outgoing_calls("MAIL").is_empty()
    expect sets_password(code)
  })
}

test "an account that's accepted or disabled keeps its address" with scenarios {
  play(() => {
    (school, head) = (open_school(), signed_in("head"))
    head.send(Server.people.set_disabled(mistype_cy(school.lobos).0, true))
    everyone = head.send(Server.people.list())
    for person in everyone {
      expect head.send(correction(person.id, person.email, "new@example.com")) fails e
        and e.message.contains(if person.is_disabled { "is disabled" } else { "have accepted" })
    }

    expect head.send(Server.people.list()) == everyone
  })
}

test "when an invitation is accepted and corrected at once, just one of those happens"
    with scenarios {
  play(() => {
    (head, (id, code)) = (signed_in("head"), mistype_cy(add_team("Lobos")))
    simulate(only: [], () => {
      worked = tasks.map_index(2, i => {
        if i == 0 { return sets_password(code) }
        head.post_call(correction(id, "yc@example.com", "cy@example.com")).status() == 200
      })

      expect worked[0] != worked[1]
      expect person_at(if worked[0] { "yc@example.com" } else { "cy@example.com" }).is_invited
        == worked[1]
    })
  })
}

test "the head tutor corrects an address from its menu, but not once it has been accepted"
    with scenarios, test_tabs {
  play(() => {
    _ = mistype_cy(add_team("Lobos"))
    (office, since) = (signed_in("head").open_tab("/school"), checkpoint())
    office.click("Change Cy")
    office.click("Correct address")
    expect office.value("Email") == "yc@example.com"
    office.type("Email", "head@example.com")
    office.click("Save and send link")
    expect office.has_text(css("dialog"), "already has an account")
    office.type("Email", "cy@example.com")
    office.click("Save and send link")
    expect office.is_visible("A new link is on its way to cy@example.com.")
    row: List<Text> = ["Cy", "cy@example.com", "Learner, B2", "Lobos"]
    expect office.texts(css("tbody tr:first-child td"))[..5] == row + ["Invited"]

    office.click("Change Cy")
    office.click("Correct address")
    office.type("Email", "other@example.com")
    _ = accept("cy", since)
    wait(5s)
    office.click("Save and send link")
    expect office.has_text(css("dialog"), "They have accepted their invitation")
    office.click("Cancel")
    expect office.texts(css("tbody tr:first-child td"))[..5] == row + ["Active"]
    office.click("Change Cy")
    expect office.is_visible("Disable") and not office.is_visible("Correct address")
  })
}

// ## Sending a new link

// The head tutor's screen, with this person's menu open.
fn menu_of(name: Str) -> BrowserTab {
  office = signed_in("head").open_tab("/school")
  office.click("Change {name}")
  office
}

// Invites the tutor Eva at a mistyped address, and returns her id and the code that was mailed.
fn mistype_eva() -> (Text, Text) {
  since = checkpoint()
  signed_in("head").send(Server.people.invite_tutor("Eva", "eav@example.com"))
  (person_at("eav@example.com").id, mailed_code("eav", since))
}

test "a new link from a screen that hasn't caught up goes to the corrected address"
    with scenarios, test_tabs {
  play(() => {
    (head, (id, _)) = (signed_in("head"), mistype_eva())
    (office, since) = (menu_of("Eva"), checkpoint())
    _ = head.send(correction(id, "eav@example.com", "eva@example.com"))
    corrections_code = mailed_code("eva", since)
    expect office.is_visible("eav@example.com")
    pressed = checkpoint()
    office.click("Send a new link")
    expect head.send(Server.people.list()).count(person => person.name == "Eva") == 1
    expect office.is_visible("A new link is on its way to eva@example.com.")
    expect not sets_password(corrections_code) and accept("eva", pressed).1 == id
    expect since.outgoing_calls("MAIL eav@example.com").is_empty()
    expect new_tutor("eav").1 != id
  })
}

test "a new link is refused, saying why, for someone who has been withdrawn, disabled or accepted"
    with scenarios, test_tabs {
  play(() => {
    (head, (id, code)) = (signed_in("head"), mistype_eva())
    (office, reason) = (menu_of("Eva"), each("withdrawn", "disabled", "accepted"))
    match reason {
      "withdrawn" => head.send(Server.people.withdraw(id))
      "disabled" => head.send(Server.people.set_disabled(id, true))
      else => expect sets_password(code)
    }

    (everyone, since) = (head.send(Server.people.list()), checkpoint())
    office.click("Send a new link")
    wait(1m)
    expect head.send(Server.people.list()) == everyone and since.outgoing_calls("MAIL").is_empty()
    expect office.has_text(css("[role=alert]"), reason)
  })
}

test "a new link is refused for someone withdrawn, even once their address is another's"
    with scenarios, test_tabs {
  play(() => {
    (head, (id, _)) = (signed_in("head"), mistype_eva())
    office = menu_of("Eva")
    head.send(Server.people.withdraw(id))
    (_, others_code) = mistype_eva()
    (everyone, since) = (head.send(Server.people.list()), checkpoint())
    office.click("Send a new link")
    wait(1m)
    expect office.has_text(css("[role=alert]"), "That invitation has been withdrawn.")
    expect head.send(Server.people.list()) == everyone and since.outgoing_calls("MAIL").is_empty()
    expect sets_password(others_code)
  })
}

test "only a head tutor can send a new link" with scenarios {
  play(() => {
    (school, (id, code)) = (open_school(), mistype_eva())
    (sending, since) = (Server.people.send_new_link(id), checkpoint())
    for person in [school.marta, school.ana] {
      expect person.send(sending) fails e and e.kind is :forbidden
    }

    expect anonymous().send(sending) fails e and e.kind is :signed_out
    wait(1m)
    expect since.outgoing_calls("MAIL").is_empty() and sets_password(code)
  })
}

type Meanwhile = correct(Address) | withdraw | disable | enable | accept | promote | reuse_address
type Meanwhiles = List<Meanwhile> where 1 <= it.size <= 4

test "whatever happens before it arrives, a new link changes nobody, and goes only to its invitee" (
  is_learner: Bool,
  changes: Meanwhiles,
) with scenarios, test_tabs {
  set_time_limit(2m)
  play(() => {
    (head, start) = (signed_in("head"), checkpoint())
    (id, _) = if is_learner { mistype_cy(add_team("Lobos")) } else { mistype_eva() }
    shown = head.send(Server.people.list())[1]
    office = menu_of(shown.name)
    office.set_network(:late_request(8s))
    office.click("Send a new link")

    // Some of these are refused, as when she has already been withdrawn.
    for change in changes {
      email = head.send(Server.people.list()).first_where(it => it.id == id)?.email else shown.email
      match change {
        :correct(address) => _ = head.post_call(correction(id, email, "{address.name}@example.com"))
        :withdraw => _ = head.post_call(Server.people.withdraw(id))
        :disable => _ = head.post_call(Server.people.set_disabled(id, true))
        :enable => _ = head.post_call(Server.people.set_disabled(id, false))
        :accept => _ = sets_password(mailed_code(email.cut('@').0, start))
        :promote => _ = head.post_call(Server.people.set_head(id, true))
        :reuse_address => _ = head.post_call(Server.people.invite_tutor(shown.name, shown.email))
      }

      wait(1s)
    }

    (everyone, since) = (head.send(Server.people.list()), checkpoint())
    wait(8s - 1s * changes.size + 2s)
    expect head.send(Server.people.list()) == everyone
    if everyone.first_where(it => it.id == id and it.is_invited and not it.is_disabled)
        is some(it) {
      expect office.is_visible("A new link is on its way to {it.email}.")
      expect accept(it.email.cut('@').0, since).1 == id and since.outgoing_calls("MAIL").size == 1
    } else {
      expect office.count(css("[role=alert]")) == 1 and since.outgoing_calls("MAIL").is_empty()
    }
  })
}
