// Signing in, and a user's own account.
import calls { Edit }
import server/backend { Password, Session, Staff, Tx, User }
import ./access { Tutor }
import ./roles { Role }
import ./state { database, State, UserName }

pub data Me { id: Text, name: Text, role: Role, team_id: Text? }

pub fn name_of(db: State, user: User, id: Str) -> Text { db.name_seen_by(user, id) else "" }

export query me(user: User, db: State) -> Me {
  Me {
    id: user.id,
    name: name_of(db, user, user.id),
    role: roles.with_rank(user.role),
    team_id: db.learner_seen_by(user, user.id)?.team_id,
  }
}

// A tutor's name is on their marks. A learner's is set by the head tutor.
export mutation rename(
  staff: Staff,
  edit db: State,
  edit tx: Tx,
  name: Edit<UserName>,
) -> UserName {
  tutor = Tutor.of_staff(staff)
  new_name = name.over(name_of(db, tutor.user, tx.user_id))
  db.names_for(tutor).put(tx.user_id, new_name)
  new_name
}

export mutation sign_in(edit session: Session, email: Text, password: Password) by anyone {
  safe to repeat

  backend.sign_in(edit session, email, password, database)
}

export mutation change_password(
  edit session: Session,
  user: User,
  old_password: Password,
  new_password: Password,
) {
  backend.change_password(edit session, user, old_password, new_password, database, (_, _) => {})
}
