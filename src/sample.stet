// A made-up school for the head tutor to try the app on. It never shares a server with real
// learners, so its shared password can't expose them, and clearing it can't delete their history.
import calls
import time
import server/backend { After, Staff, Tx }
import server/members
import ../share/wording { usual_wording }
import ./access { Tutor }
import ./habit { Habit }
import ./retirement { Mark }
import ./roles { Role }
import ./sample_data { Class, SampleLearner, SampleTeam, SampleTutor, days_ago }
import ./state { database, Learner, Lesson, State, Team }

export query is_loaded(_: Staff, db: State) -> Bool { db.is_sample() }

// Everyone in the sample signs in with `password`. Hashing it needs a port, so Loading's `save` is
// the transaction.
export mutation load(staff: Staff, password: calls.PasswordText) -> After<Loading, ()> {
  access.check_is_head(staff.role)
  After(Loading { password: members.hash_password(password, database) })
}

export mutation clear(staff: Staff, edit db: State, edit tx: Tx) {
  access.check_is_head(tx.role)
  if not db.is_sample() {
    fail calls.invalid("The sample school has already been cleared.")
  }

  head = Tutor.of_staff(staff)
  for id in replace(edit db.sample_accounts, []) {
    members.remove_account(edit tx, id, members.as_staff(staff), database)
    db.names_for(head).remove(id)
  }

  db.habits_for(head).clear()
  db.lessons_for(head).clear()
  db.learners_for(head).clear()
  db.teams.clear()
}

type Loading { password: members.PasswordHash }

Loading is backend.Change {
  fn save(self, staff: Staff, edit db: State, edit tx: Tx) {
    claim if succeeds { old tx.role >= Role.head.rank() and (old db).is_empty() }

    access.check_is_head(tx.role)
    if not db.is_empty() {
      fail calls.invalid("The sample can only be loaded into a school that has no teams.")
    }

    head = Tutor.of_staff(staff)
    var ids = Ids()
    for tutor in SampleTutor.all {
      id = add_account(edit db, edit tx, head, tutor.name, tutor.full_name, @password)
      members.set_role(edit tx, id, Role.tutor.rank(), members.as_staff(staff), database)
      ids[tutor.name] = id
    }

    for done, learner in SampleLearner.all {
      // The rules allow a made-up history only if there are sample accounts afterward.
      invariant done == 0 or ids.size > 0

      ids[learner.name] =
        add_account(edit db, edit tx, head, learner.name, learner.full_name, @password)
    }

    add_teams(edit db, edit tx, head, ids)
    add_lessons(edit db, head, ids, tx.now)
    add_habits(edit db, edit tx, head, ids)
    db.sample_accounts = ids.values()
  }
}

// Account ids, by first name.
type Ids = Map<Text, Text>

fn id_of(ids: Ids, first_name: Str) -> Text { ids.get(first_name) else panic("it was just added") }

fn add_account(
  edit db: State,
  edit tx: Tx,
  head: Tutor,
  first_name: Str,
  full_name: Str,
  password: members.PasswordHash,
) -> Text {
  id = members.add_account(edit tx, "{first_name}@sample.example", password, database).id
  db.names_for(head).insert(id, full_name)
  id
}

fn add_teams(edit db: State, edit tx: Tx, head: Tutor, ids: Ids) {
  for team in SampleTeam.all {
    team_id = tx.new_id()
    db.teams.insert(team_id, Team { name: team.full_name, color: team.color })
    for learner in SampleLearner.all.filter(it => it.team == team) {
      db.learners_for(head)
        .insert(id_of(ids, learner.name), Learner { team_id, level: learner.level })
    }
  }
}

fn add_lessons(edit db: State, head: Tutor, ids: Ids, now: Moment) {
  // Any that are left were for learners whose invitations were withdrawn.
  db.lessons_for(head).clear()
  for class in Class.all {
    learner_ids = SampleLearner.all.filter(it => it.class == class).map(it => id_of(ids, it.name))
    for round, tutor in class.tutors() {
      db.lessons_for(head).insert(lesson_number(class, round), Lesson {
        tutor_id: id_of(ids, tutor.name),
        started_at: start_time(class, round, now),
        learner_ids,
        is_ended: true,
      })
    }
  }
}

fn add_habits(edit db: State, edit tx: Tx, head: Tutor, ids: Ids) {
  claim every id: Text { db.saved_moves(id) == (old db).saved_moves(id) }

  for learner in SampleLearner.all {
    invariant every id: Text { db.saved_moves(id) == (old db).saved_moves(id) }

    for (creature, story) in learner.habits() {
      invariant every id: Text { db.saved_moves(id) == (old db).saved_moves(id) }

      wording = usual_wording(creature)
      told = Habit { creature, wording, marks: marks_in(story, learner.class, ids, tx.now) }
      db.habits_for(head).insert(tx.new_id(), state.wrapped(id_of(ids, learner.name), told))
    }
  }
}

fn marks_in(story: Str, class: Class, ids: Ids, now: Moment) -> List<Mark> {
  var marks = List<Mark>()
  for round, tutor in class.tutors() {
    if story[round] == '.' { continue }
    marks.push(Mark {
      kind: if story[round] == '+' { :clean } else { :slip },
      tutor_id: id_of(ids, tutor.name),
      lesson: lesson_number(class, round),
      at: start_time(class, round, now) + 20m,
    })
  }

  marks
}

fn lesson_number(class: Class, round: Int) -> Int { round * Class.all.size + Int(class) + 1 }

// The classes follow one another through the afternoon.
fn start_time(class: Class, round: Int, now: Moment) -> Moment {
  time.date(now).start_of_day() - 24h * days_ago[round] + 15h + 1h * Int(class)
}
