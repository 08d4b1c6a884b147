// A habit's whole story, lesson by lesson. Its learner and the tutors can read it.
import server/backend { User }
import ./access
import ./account
import ./cards { Card }
import ./habit { Move, MoveKind }
import ./marks { Effect }
import ./retirement { Mark, MarkKind, was_retired_before }
import ./state { State }

// The latest lesson's chapter is first, and so is the latest move.
pub data History {
  card: Card,
  chapters: List<Chapter>,
  moves: List<MoveEntry>,
  has_standing_marks: Bool,
}

// One lesson's marks. It doesn't have the lesson's number, which would tell a learner how many
// lessons other people have had.
pub data Chapter { key first_position: Int, at: Moment, effect: Effect, entries: List<Entry> }

pub data Entry {
  key position: Int,
  kind: MarkKind,
  tutor_name: Text,
  is_undone: Bool,
  may_undo: Bool,
}

pub data MoveEntry { key position: Int, kind: MoveKind, tutor_name: Text, at: Moment }

export query of_habit(user: User, db: State, id: Text) -> History {
  found = access.habit(db, user, id)
  tutor_names = found.habit.marks.map(mark => account.name_of(db, user, mark.tutor_id))
  mover_names = found.habit.moves.map(move => account.name_of(db, user, move.tutor_id))
  History {
    card: cards.card(db, user, found),
    chapters: chapters_of(found.habit.marks, tutor_names, user.id),
    moves: move_entries(found.habit.moves, mover_names),
    has_standing_marks: found.habit.has_standing_marks(),
  }
}

// `tutor_names` has a name for each mark. This isn't given the State, so privacy.stet's proof
// needn't follow its loop.
fn chapters_of(all_marks: [Mark], tutor_names: [Text], user_id: Str) -> List<Chapter> {
  var chapters = Map<Int, Chapter>()
  for position, mark in all_marks {
    if not chapters.has(mark.lesson) {
      effect = marks.effect(
        was_retired_before(all_marks, mark.lesson),
        was_retired_before(all_marks, mark.lesson + 1),
      )
      chapters[mark.lesson] = Chapter { first_position: position, at: mark.at, effect, entries: [] }
    }

    chapters[mark.lesson].entries.push(Entry {
      position,
      kind: mark.kind,
      tutor_name: tutor_names[position],
      is_undone: mark.is_undone,
      may_undo: not mark.is_undone and access.may_undo(user_id, mark),
    })
  }

  chapters.keys().sorted().reversed().map(number => chapters[number])
}

fn move_entries(moves: [Move], tutor_names: [Text]) -> List<MoveEntry> {
  List
    .filled_by(moves.size, position => {
      Move { kind, at, .. } = moves[position]
      MoveEntry { position, kind, tutor_name: tutor_names[position], at }
    })
    .reversed()
}
