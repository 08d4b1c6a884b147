// A habit as the screens show it.
import server/backend { User }
import ../share/creatures { Creature }
import ../share/wording { Wording }
import ./access { Found }
import ./account
import ./retirement { Stage }
import ./state { State }

pub data Card {
  key id: Text,
  learner_id: Text,
  learner_name: Text,
  creature: Creature,
  wording: Wording,
  stage: Stage,
  is_aside: Bool,
  has_relapsed: Bool,
  clean_lessons: Int,     // since the last slip
  listeners: List<Text>,  // the names of the tutors who heard those
}

pub fn card(db: State, user: User, found: Found) -> Card {
  claim shows(result, found)
  claim result.learner_name == account.name_of(db, user, found.learner_id)
  claim result.has_relapsed == retirement.has_relapsed(found.habit.marks)
  claim result.clean_lessons == retirement.streak(found.habit.marks).lessons.size
  claim result.listeners
    == retirement.streak(found.habit.marks).listeners.map(id => account.name_of(db, user, id))

  Found { id, learner_id, habit } = found
  streak = retirement.streak(habit.marks)
  Card {
    id,
    learner_id,
    learner_name: account.name_of(db, user, learner_id),
    creature: habit.creature,
    wording: habit.wording,
    stage: retirement.stage(habit.marks),
    is_aside: habit.is_aside(),
    has_relapsed: retirement.has_relapsed(habit.marks),
    clean_lessons: streak.lessons.size,
    listeners: streak.listeners.map(tutor_id => account.name_of(db, user, tutor_id)),
  }
}

pub spec fn shows(shown: Card, found: Found) -> Bool {
  shown.id == found.id
    and shown.learner_id == found.learner_id
    and shown.creature == found.habit.creature
    and shown.wording == found.habit.wording
    and shown.stage == retirement.stage(found.habit.marks)
    and shown.is_aside == found.habit.is_aside()
}
