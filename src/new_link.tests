// "Send a new link", in an invitee's menu.
import test_tabs { BrowserTab, css }
import server/scenarios { anonymous, checkpoint, wait }
import ./account { mailed_code, signed_in }
import ./learners
import ./main { play }
import ./people
import ./people_helpers { accept, correction, invite_at, new_tutor, person_at, sets_password }
import ./school { open_school }
import ./teams { add_team }

// The head tutor's screen, with this person's menu open.
fn menu_of(name: Str) -> BrowserTab {
  office = signed_in("head").open_tab("/school")
  office.click("Change {name}")
  office
}

test "someone whose invitation has expired is sent a new link from their menu"
    with scenarios, test_tabs {
  play(() => {
    details = learners.Details { name: "cy", level: :b2, team_id: add_team("Lobos") }
    signed_in("head").send(
      each(
        Server.people.invite_learner(details, "cy@example.com"),
        Server.people.invite_tutor("cy", "cy@example.com"),
      )
    )
    wait(169h)
    (office, since) = (signed_in("head").open_tab("/school"), checkpoint())
    office.click("Change cy")
    office.click("Send a new link")
    expect office.is_visible("A new link is on its way to cy@example.com.")
    expect accept("cy", since).1 == person_at("cy@example.com").id
  })
}

test "a new link from a screen that hasn't caught up goes to the corrected address"
    with scenarios, test_tabs {
  play(() => {
    (head, (id, _)) = (signed_in("head"), invite_at("eav", "Eva"))
    (office, since) = (menu_of("Eva"), checkpoint())
    _ = head.send(correction(id, "eav@example.com", "eva@example.com"))
    corrections_code = mailed_code("eva", since)
    expect office.is_visible("eav@example.com")
    pressed = checkpoint()
    office.click("Send a new link")
    expect head.send(Server.people.list()).count(person => person.name == "Eva") == 1
    expect office.is_visible("A new link is on its way to eva@example.com.")
    expect not sets_password(corrections_code) and accept("eva", pressed).1 == id
    expect since.outgoing_calls("MAIL eav@example.com").is_empty()
    expect new_tutor("eav").1 != id
  })
}

test "a new link is refused, saying why, for someone who has been withdrawn, disabled or accepted"
    with scenarios, test_tabs {
  play(() => {
    (head, (id, code)) = (signed_in("head"), invite_at("eav", "Eva"))
    (office, reason) = (menu_of("Eva"), each("withdrawn", "disabled", "accepted"))
    match reason {
      "withdrawn" => head.send(Server.people.withdraw(id))
      "disabled" => head.send(Server.people.set_disabled(id, true))
      else => expect sets_password(code)
    }

    (everyone, since) = (head.send(Server.people.list()), checkpoint())
    office.click("Send a new link")
    wait(1m)
    expect head.send(Server.people.list()) == everyone and since.outgoing_calls("MAIL").is_empty()
    expect office.has_text(css("[role=alert]"), reason)
  })
}

test "a new link is refused for someone withdrawn, even once their address is another's"
    with scenarios, test_tabs {
  play(() => {
    (head, (id, _)) = (signed_in("head"), invite_at("eav", "Eva"))
    office = menu_of("Eva")
    head.send(Server.people.withdraw(id))
    (_, others_code) = invite_at("eav", "Eva")
    (everyone, since) = (head.send(Server.people.list()), checkpoint())
    office.click("Send a new link")
    wait(1m)
    expect office.has_text(css("[role=alert]"), "That invitation has been withdrawn.")
    expect head.send(Server.people.list()) == everyone and since.outgoing_calls("MAIL").is_empty()
    expect sets_password(others_code)
  })
}

test "only a head tutor can send a new link" with scenarios {
  play(() => {
    (school, (id, code)) = (open_school(), invite_at("eav", "Eva"))
    (sending, since) = (Server.people.send_new_link(id), checkpoint())
    for person in [school.marta, school.ana] {
      expect person.send(sending) fails e and e.kind is :forbidden
    }

    expect anonymous().send(sending) fails e and e.kind is :signed_out
    wait(1m)
    expect since.outgoing_calls("MAIL").is_empty() and sets_password(code)
  })
}

type Address = home | work
type Meanwhile = correct(Address) | withdraw | disable | enable | accept | promote | reuse_address
type Meanwhiles = List<Meanwhile> where 1 <= it.size <= 4

test "whatever happens before it arrives, a new link changes nobody, and goes only to its invitee" (
  is_learner: Bool,
  changes: Meanwhiles,
) with scenarios, test_tabs {
  set_time_limit(2m)
  play(() => {
    (head, start) = (signed_in("head"), checkpoint())
    (id, _) = if is_learner {
      invite_at("yc", "Cy", team_id: add_team("Lobos"))
    } else {
      invite_at("eav", "Eva")
    }

    shown = head.send(Server.people.list())[1]
    office = menu_of(shown.name)
    office.set_network(:late_request(8s))
    office.click("Send a new link")

    // Some of these are refused, as when she has already been withdrawn.
    for change in changes {
      email = head.send(Server.people.list()).first_where(it => it.id == id)?.email else shown.email
      match change {
        :correct(address) => _ = head.post_call(correction(id, email, "{address.name}@example.com"))
        :withdraw => _ = head.post_call(Server.people.withdraw(id))
        :disable => _ = head.post_call(Server.people.set_disabled(id, true))
        :enable => _ = head.post_call(Server.people.set_disabled(id, false))
        :accept => _ = sets_password(mailed_code(email.cut('@').0, start))
        :promote => _ = head.post_call(Server.people.set_head(id, true))
        :reuse_address => _ = head.post_call(Server.people.invite_tutor(shown.name, shown.email))
      }

      wait(1s)
    }

    (everyone, since) = (head.send(Server.people.list()), checkpoint())
    wait(8s - 1s * changes.size + 2s)
    expect head.send(Server.people.list()) == everyone
    if everyone.first_where(it => it.id == id and it.is_invited and not it.is_disabled)
        is some(it) {
      expect office.is_visible("A new link is on its way to {it.email}.")
      expect accept(it.email.cut('@').0, since).1 == id and since.outgoing_calls("MAIL").size == 1
    } else {
      expect office.count(css("[role=alert]")) == 1 and since.outgoing_calls("MAIL").is_empty()
    }
  })
}
