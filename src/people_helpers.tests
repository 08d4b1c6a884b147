// How scenes invite people, and act on their invitations.
import calls { Edit, ExportCall }
import server/scenarios { Checkpoint, TestClient, anonymous, checkpoint }
import ./account { mailed_code, signed_in }
import ./learners
import ./people { Person }
import ./reset

// Each of these returns someone who has accepted an invitation, and their account's id.
pub fn new_tutor(name: Str) -> (TestClient, Text) {
  since = checkpoint()
  signed_in("head").send(Server.people.invite_tutor(name, "{name.lower_ascii()}@example.com"))
  accept(name, since)
}

pub fn new_learner(name: Str, team_id: Str) -> (TestClient, Text) {
  (since, details) = (checkpoint(), learners.Details { name, team_id })
  signed_in("head").send(Server.people.invite_learner(details, "{name.lower_ascii()}@example.com"))
  accept(name, since)
}

// Chooses a password by the link that was mailed to `name` at example.com, and signs in.
pub fn accept(name: Str, since: Checkpoint) -> (TestClient, Text) {
  anonymous().send(Server.reset.set_password(mailed_code(name, since), "a-password"))
  person = signed_in(name)
  id = person.send(Server.account.me()).id
  (person, id)
}

// Invites a tutor at this mailbox of example.com, or with a `team_id` a learner at B2. Returns
// their id and the code that was mailed.
pub fn invite_at(mailbox: Str, name: Str, team_id: Text? = none) -> (Text, Text) {
  (since, email) = (checkpoint(), Text("{mailbox}@example.com"))
  signed_in("head").send(match team_id {
    some(id) =>
      Server.people.invite_learner(learners.Details { name, level: :b2, team_id: id }, email)
    none => Server.people.invite_tutor(name, email)
  })

  (person_at(email).id, mailed_code(mailbox, since))
}

pub fn person_at(email: Str) -> Person {
  signed_in("head").send(Server.people.list()).first_where(person => person.email == email)
    else panic("they were invited")
}

pub fn sets_password(code: Str) -> Bool {
  anonymous().post_call(Server.reset.set_password(code, "a-password")).status() == 200
}

pub fn correction(id: Str, was: Str, now: Str) -> ExportCall<Text> {
  Server.people.correct_address(id, Edit.of(Text(was), Text(now)))
}
