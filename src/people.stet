// What the head tutor does to other people's accounts. Head tutors can demote or disable each
// other, but nobody can change their own account, so one is always left.
//
// Nothing here sets a password, or the address of an account that has been accepted, since whoever
// can do that can sign in as its owner. People choose their own passwords, by a mailed link.
import calls { Edit }
import server/backend { After, Staff, Tx, User }
import server/members
import server/password_reset
import ./access { Tutor }
import ./account
import ./account_mail
import ./learners
import ./roles { Role }
import ./state { database, State, UserName }

// If the role went to whoever joined first, a stranger could take over a new server. If no head
// tutor can sign in, a new ADMIN_EMAIL adds another, who can then disable the old ones.
pub fn add_first_head() {
  members.add_admin_from_env_with(
    "ADMIN_EMAIL",
    "ADMIN_PASSWORD",
    database,
    Role.head.rank(),
    (draft, head) => { draft.state.name_first_head(head.id) },
  )
}

pub data Person {
  key id: Text,
  name: Text,
  email: Text,
  role: Role,
  learner: learners.Details?,
  is_invited: Bool,
  is_disabled: Bool,
  may_change: Bool,
}

export query list(staff: Staff) -> List<Person> {
  access.check_is_head(staff.role)
  user = User.of_staff(staff)
  database.members().list().items.map(member => Person {
    id: member.id,
    name: account.name_of(database.state(), user, member.id),
    email: member.name,
    role: roles.with_rank(member.role),
    learner: learners.details_of(database.state(), user, member.id),
    is_invited: member.invited,
    is_disabled: member.disabled,
    may_change: member.id != staff.id,
  })
}

// Each of these adds someone and mails them a link. Until they've used it, inviting them again
// with the same details sends a new one. Checking the mail settings needs a port, which a
// transaction can't use, so Invitation's `save` is the transaction.
export mutation invite_tutor(_: Staff, name: UserName, email: Text) -> After<Invitation, ()> {
  account_mail.check_can_send()
  After(Invitation { email, invitee: :tutor(name) })
}

export mutation invite_learner(
  _: Staff,
  details: learners.Details,
  email: Text,
) -> After<Invitation, ()> {
  account_mail.check_can_send()
  After(Invitation { email, invitee: :learner(details) })
}

type Invitee = tutor(UserName) | learner(learners.Details)
data Invitation { email: Text, invitee: Invitee }

// Refuses unless this is the person who was invited before. `learner` is none for a tutor.
fn Invitee.check_is(self, name: UserName, learner: learners.Details?) {
  if (learner is not none) != (self is :learner(_)) {
    fail calls.invalid("That address has already been invited, in another role.", field: "email")
  }

  if self != if learner is some(details) { Invitee.learner(details) } else { :tutor(name) } {
    fail calls.invalid(
      "That address has already been invited, for {name}. Their menu can send a new link.",
      field: "email",
    )
  }
}

Invitation is backend.Change {
  fn save(self, staff: Staff, edit db: State, edit tx: Tx) {
    // Someone who hasn't accepted yet may already have habits and points.
    claim if succeeds { db.keeps_people_of(old db) }

    access.check_is_head(tx.role)
    if db.is_sample() and @invitee is :learner(_) {
      fail calls.invalid("Clear the sample school before you invite real learners.")
    }

    tutor = Tutor.of_staff(staff)
    member = password_reset.invite(edit tx, @email, members.as_staff(staff), database)
    if db.names_for(tutor).get(member.id) is some(name) {
      return @invitee.check_is(name, learners.details_of(db, tutor.user, member.id))
    }

    match @invitee {
      :learner(details) => learners.save(edit db, tutor, member.id, details)
      :tutor(name) => {
        members.set_role(edit tx, member.id, Role.tutor.rank(), members.as_staff(staff), database)
        db.names_for(tutor).put(member.id, name)
      }
    }
  }
}

// Mails an invitee a link in place of their earlier ones, and returns the address that it goes to.
export mutation send_new_link(_: Staff, id: Text) -> After<NewLink, Text> {
  account_mail.check_can_send()
  After(NewLink { id })
}

data NewLink { id: Text }

NewLink is backend.Change {
  fn save(self, _: Staff, edit db: State, edit tx: Tx) -> Text {
    claim identical(db, old db)
    claim if succeeds { (old tx).members.get(@id)?.name == result }
    claim if is_head_with_invitee(old tx, @id) { password_reset.queue_code called }
    claim if succeeds { password_reset.queue_code(member_id: @id) returned _ }
    claim before password_reset.queue_code(_, id, _) {
      id == @id and is_head_with_invitee(old tx, id)
    }

    access.check_is_head(tx.role)
    member = find_invitee(tx, @id, "They have accepted their invitation, so they need no new link.")
    password_reset.queue_code(edit tx, @id, database)
    member.name
  }
}

// For someone who hasn't accepted. They're mailed a new link, and their earlier ones stop working.
export mutation correct_address(_: Staff, id: Text, email: Edit<Text>) -> After<Correction, Text> {
  account_mail.check_can_send()
  After(Correction { id, email })
}

data Correction { id: Text, email: Edit<Text> }

Correction is backend.Change {
  fn save(self, staff: Staff, edit db: State, edit tx: Tx) -> Text {
    claim identical(db, old db)
    claim before members.set_name(_, id, _, _, _) { is_head_with_invitee(old tx, id) }

    access.check_is_head(tx.role)
    member = find_invitee(tx, @id, "They have accepted their invitation, so their address stays.")
    (email, permission) = (@email.over(member.name), members.as_staff(staff))

    // That permission covers an invited head tutor only while they're demoted.
    is_peer = member.role >= Role.head.rank()
    if is_peer {
      members.set_role(edit tx, @id, Role.tutor.rank(), permission, database)
    }

    members.set_name(edit tx, @id, email, permission, database)
    if is_peer {
      members.set_role(edit tx, @id, member.role, permission, database)
    }

    password_reset.queue_code(edit tx, @id, database)
    email
  }
}

// Someone who can still accept their invitation.
fn find_invitee(tx: Tx, id: Str, refusal_if_accepted: Str) -> members.Member {
  member = tx.members.get(id) else fail calls.not_found("That invitation has been withdrawn.")
  if not member.invited { fail calls.invalid(refusal_if_accepted) }
  if member.disabled {
    fail calls.invalid("This account is disabled. Enable it first.")
  }

  member
}

spec fn is_head_with_invitee(tx: Tx, id: Text) -> Bool {
  tx.role >= Role.head.rank()
    and tx.members.get(id) is some(invitee)
    and invitee.invited
    and not invitee.disabled
}

// Removes someone who hasn't accepted, which ends their link and frees their address.
export mutation withdraw(staff: Staff, edit db: State, edit tx: Tx, id: Text) {
  access.check_is_head(tx.role)
  tutor = Tutor.of_staff(staff)
  if db.habits_for(tutor).count_by(it => it.learner, id) > 0 {
    fail calls.invalid("This learner has habits. Remove those first, or disable the account.")
  }

  members.withdraw_invitation(edit tx, id, members.as_staff(staff), database)
  db.names_for(tutor).remove(id)
  db.learners_for(tutor).remove(id)
}

export mutation set_head(staff: Staff, edit db: State, edit tx: Tx, id: Text, is_head: Bool) {
  access.check_is_head(tx.role)
  if db.learners_for(Tutor.of_staff(staff)).has(id) {
    fail calls.invalid("A learner can't be made a tutor.")
  }

  if is_head and db.sample_accounts.has(id) {
    fail calls.invalid("Sample people share a password, so they can't be head tutors.")
  }

  role = if is_head { Role.head } else { Role.tutor }
  members.set_role(edit tx, id, role.rank(), members.as_staff(staff), database)
}

// For someone who has left. They're signed out and can't sign in, and their rows stay.
export mutation set_disabled(
  staff: Staff,
  edit db: State,
  edit tx: Tx,
  id: Text,
  is_disabled: Bool,
) {
  access.check_is_head(tx.role)
  if is_disabled {
    members.disable(edit tx, id, members.as_staff(staff), database)
  } else {
    members.enable(edit tx, id, members.as_staff(staff), database)
  }

  _ = db.learners_for(Tutor.of_staff(staff))
    .update(id, learner => { learner.has_left = is_disabled })
}
