// What a tutor needs to know before a lesson: whom they can teach, and what to listen for.
import server/backend { Now, User }
import ../share/level { Level }
import ./access { Tutor }
import ./account
import ./cards { Card }
import ./learners
import ./lessons
import ./retirement
import ./roles { Role }
import ./state { State }
import ./teams

// `busy_with` names the tutor whose lesson they're in now.
pub data Candidate { key id: Text, name: Text, level: Level, team: teams.Details, busy_with: Text? }

pub data Summary {
  key number: Int,
  tutor_name: Text,
  started_at: Moment,
  is_under_way: Bool,
  learner_ids: List<Text>,
  learner_names: List<Text>,
}

const recent_count = 6

// The learners who haven't left.
export query candidates(user: User, db: State, now: Now) -> List<Candidate> {
  tutor = Tutor.of(user)
  learners.enrolled(db, tutor).map(((id, learner)) => Candidate {
    id,
    name: account.name_of(db, user, id),
    level: learner.level,
    team: learners.team_of(db, user, id),
    busy_with: lessons.current_of(db, tutor, id, now)
      .map(lesson => account.name_of(db, user, lesson.tutor_id)),
  })
}

// The habits that this tutor would retire by hearing them clean in a new lesson.
export query within_reach(user: User, db: State) -> List<Card> {
  claim succeeds == (user.role >= Role.tutor.rank())
  claim if succeeds { result.all_distinct(card => card.id) }
  claim if succeeds {
    every card in result {
      db.saved_habit(card.id) is some(found) and cards.shows(card, found)
    }
  }

  // Every change is proved to keep `has_lessons_for_marks` true.
  claim if succeeds and db.has_lessons_for_marks() {
    every id: Text {
      (any card in result { card.id == id })
        == (db.saved_habit(id) is some(found)
          and db.is_enrolled(found.learner_id)
          and not db.is_aside(id)
          and retirement.is_one_tap_away(found.habit.marks, user.id))
    }
  }

  // The page heads these "Just needs a second listener".
  claim if succeeds and db.has_lessons_for_marks() {
    every id: Text {
      (any card in result { card.id == id and card.stage is :needs_second_listener })
        == (db.saved_habit(id) is some(found)
          and db.is_enrolled(found.learner_id)
          and not db.is_aside(id)
          and retirement.awaits_listener(found.habit.marks, user.id))
    }
  }

  tutor = Tutor.of(user)
  next = lessons.next_number(db, tutor)
  access.current_habits(db, tutor)
    .filter(found => found.habit.would_retire(user.id, next))
    .map(found => cards.card(db, user, found))
}

// Every lesson that's under way, and the last few that have ended and weren't discarded, newest
// first.
export query recent_lessons(user: User, db: State, now: Now) -> List<Summary> {
  claim succeeds == (user.role >= Role.tutor.rank())

  // This is the only way to a colleague's lesson, and its learners are busy until it ends.
  claim if succeeds {
    every number: Int {
      if db.is_under_way(number, now) {
        any listed in result { listed.number == number and listed.is_under_way }
      }
    }
  }

  claim if succeeds {
    every listed in result { not db.is_discarded(listed.number) }
  }

  tutor = Tutor.of(user)
  var found = List<Summary>(), ended_count = 0

  // A lesson that was started by a fast clock can outlast later ones, so this can't stop early.
  for number in db.lessons_for(tutor).all().reversed().keys() {
    is_under_way = db.is_under_way_for(tutor, number, now)
    if not is_under_way {
      if ended_count == recent_count or lessons.find(db, tutor, number).is_discarded { continue }
      ended_count += 1
    }

    found.push(summary(db, tutor, number, is_under_way))
  }

  found
}

fn summary(db: State, tutor: Tutor, number: Int, is_under_way: Bool) -> Summary {
  lesson = lessons.find(db, tutor, number)
  learner_ids = lessons.learners_in(db, tutor, lesson)
  Summary {
    number,
    tutor_name: account.name_of(db, tutor.user, lesson.tutor_id),
    started_at: lesson.started_at,
    is_under_way,
    learner_ids,
    learner_names: learner_ids.map(id => account.name_of(db, tutor.user, id)),
  }
}
