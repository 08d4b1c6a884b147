// Inviting an address again, and withdrawing an invitation.
import test_tabs { css }
import server/scenarios { checkpoint, wait }
import ../share/level { Level }
import ./account { mailed_code, signed_in }
import ./learners
import ./lessons
import ./main { play }
import ./people
import ./people_helpers { invite_at, new_tutor, person_at }
import ./school { open_school }
import ./teams { add_team }

test "a second learner who is invited at one address doesn't get the first one's habits"
    with scenarios {
  play(() => {
    (school, head) = (open_school(), signed_in("head"))
    cy = learners.Details { name: "Cy", level: :b2, team_id: school.lobos }
    head.send(Server.people.invite_learner(cy, "family@example.com"))
    _ = school.add_habit(person_at("family@example.com").id, :erre)
    di = learners.Details { name: "Di", team_id: school.osos }
    expect head.send(Server.people.invite_learner(di, "family@example.com")) fails e
      and e.message.starts_with("That address has already been invited, for Cy.")
    expect person_at("family@example.com").learner == cy
  })
}

test "a head tutor who is sent a new invitation is still a head tutor" with scenarios {
  play(() => {
    (head, inviting) = (signed_in("head"), Server.people.invite_tutor("ann", "ann@example.com"))
    head.send(inviting)
    head.send(Server.people.set_head(person_at("ann@example.com").id, true))
    head.send(inviting)
    expect person_at("ann@example.com").role is :head
  })
}

type Address = home | work
type Name = cy | di
type Step = invite_tutor(Name) | invite_learner(Name, is_advanced: Bool, in_osos: Bool) | promote
type Steps = List<(Address, Step)> where 2 <= it.size <= 8

test "an invitation adds someone or sends them a new link, and never changes anyone" (steps: Steps)
    with scenarios {
  play(() => {
    (head, team_ids) = (signed_in("head"), [add_team("Lobos"), add_team("Osos")])
    for (address, step) in steps {
      (email, before) = ("{address.name}@example.com", head.send(Server.people.list()))
      holder = before.first_where(person => person.email == email)
      (name, learner, inviting) = match step {
        :invite_tutor(who) => {
          details: learners.Details? = none
          (who.name, details, Server.people.invite_tutor(who.name, email))
        }
        :invite_learner(who, is_advanced, in_osos) => {
          level = if is_advanced { Level.c1 } else { Level.a1 }
          details = learners.Details { name: who.name, level, team_id: team_ids[Int(in_osos)] }
          (who.name, some(details), Server.people.invite_learner(details, email))
        }
        :promote => {
          if holder is some(tutor) and tutor.learner is none {
            head.send(Server.people.set_head(tutor.id, true))
          }

          continue
        }
      }

      (since, status) = (checkpoint(), head.post_call(inviting).status())
      after = head.send(Server.people.list())
      expect after[..before.size] == before and after.size == before.size + Int(holder is none)
      if holder is some(person) and (person.name != name or person.learner != learner) {
        expect status == 400
      } else {
        expect status is 200..=299 and not mailed_code(address.name, since).is_empty()
        expect person_at(email).name == name and person_at(email).learner == learner
      }
    }
  })
}

test "a learner whose invitation is withdrawn leaves their lesson, which can still be discarded"
    with scenarios, test_tabs {
  play(() => {
    school = open_school()
    (cy_id, _) = invite_at("cy", "Cy", team_id: school.lobos)
    lesson = school.marta.send(Server.lessons.start([school.ana_id, cy_id]))
    signed_in("head").send(Server.people.withdraw(cy_id))
    expect school.marta.open_tab("/lessons").texts(css(".under-way p")) == ["Ana"]
    tab = school.marta.open_tab("/lessons/{lesson}")
    expect tab.texts(css(".seat h2")) == ["Ana"]
    for button in ["Discard lesson", "Discard it"] { tab.click(button) }
    expect tab.has_text(css("hgroup"), "This lesson was discarded")
  })
}

test "an invitation that has been accepted can't be withdrawn or sent again" with scenarios {
  play(() => {
    (head, (_, marta_id)) = (signed_in("head"), new_tutor("Marta"))
    (everyone, since) = (head.send(Server.people.list()), checkpoint())
    (request, refusal) = each(
      (Server.people.withdraw(marta_id), "That account may be in use, so it can't be withdrawn."),
      (
        Server.people.invite_tutor("Marta", "marta@example.com"),
        "That name or email address already has an account.",
      ),
    )
    expect head.send(request) fails e and e.message == refusal
    wait(1m)
    expect head.send(Server.people.list()) == everyone and since.outgoing_calls("MAIL").is_empty()
  })
}
