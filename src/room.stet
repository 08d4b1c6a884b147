// What a tutor has in front of them during a lesson.
import server/backend { Now, User }
import ./access { Found, Tutor }
import ./account
import ./cards { Card }
import ./learners
import ./lessons
import ./marks { latest_undoable }
import ./retirement { LessonNumber, MarkKind }
import ./state { State }
import ./teams

pub data Room {
  tutor_name: Text,
  started_at: Moment,
  is_under_way: Bool,
  is_discarded: Bool,
  offers_discard: Bool,
  seats: List<Seat>,
}

pub data Seat { key learner_id: Text, name: Text, team: teams.Details, tallies: List<Tally> }

// A habit, and what every tutor has tapped for it in this lesson.
pub data Tally {
  card: Card,
  cleans: Int,
  slips: Int,
  was_retired: Bool,   // as the lesson began
  would_retire: Bool,  // if this tutor heard it clean now
  undoable: OwnMark?,  // this tutor's latest
  colleague: Text?,    // the name of another tutor whose mark stands
}

pub data OwnMark { position: Int, kind: MarkKind }

export query open(user: User, db: State, now: Now, number: LessonNumber) -> Room {
  tutor = Tutor.of(user)
  lesson = lessons.find(db, tutor, number)
  is_under_way = db.is_under_way_for(tutor, number, now)
  Room {
    tutor_name: account.name_of(db, user, lesson.tutor_id),
    started_at: lesson.started_at,
    is_under_way,
    is_discarded: lesson.is_discarded,
    offers_discard: is_under_way and access.may_discard(user.id, lesson),
    seats: lessons.learners_in(db, tutor, lesson).map(learner_id => Seat {
      learner_id,
      name: account.name_of(db, user, learner_id),
      team: learners.team_of(db, user, learner_id),
      tallies: access.habits_of(db, user, learner_id).map(found => tally(db, user, found, number)),
    }),
  }
}

fn tally(db: State, user: User, found: Found, number: LessonNumber) -> Tally {
  marks = found.habit.marks
  own_position = latest_undoable(marks, user.id, number)
  colleagues_mark =
    marks.first_where(mark => mark.stands_in(number) and not access.may_undo(user.id, mark))
  Tally {
    card: cards.card(db, user, found),
    cleans: marks.count(mark => mark.lesson == number and mark.stands_as(:clean)),
    slips: marks.count(mark => mark.lesson == number and mark.stands_as(:slip)),
    was_retired: retirement.was_retired_before(marks, number),
    would_retire: found.habit.would_retire(user.id, number),
    undoable: own_position.map(position => OwnMark { position, kind: marks[position].kind }),
    colleague: colleagues_mark.map(mark => account.name_of(db, user, mark.tutor_id)),
  }
}
