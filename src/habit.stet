// A learner's habit, as it's saved.
import unicode
import ../share/creatures { Creature }
import ../share/wording { Wording }
import ./retirement { LessonNumber, Mark }
import ./visible

// Titles that differ only in capitals, white space or invisible characters have the same key.
pub fn title_key(title: Str) -> Text {
  unicode.name_key(unicode.words(visible.part_of(title)).join(""))
}

// A habit stops being set aside when a tutor brings it back, or when their undo retires it.
pub type MoveKind = set_aside | brought_back | retired_by_undo

pub data Move { kind: MoveKind, tutor_id: Text, at: Moment }

// Marks and moves are only ever added to the end, so a position identifies one.
pub data Habit {
  creature: Creature,
  wording: Wording,
  marks: List<Mark> = [],
  moves: List<Move> = [],
}

pub fn Habit.is_retired(self) -> Bool { retirement.is_retired(@marks) }

pub fn Habit.is_aside(self) -> Bool { @moves.last() is some(move) and move.kind is :set_aside }

// Whether it holds one of its learner's few places. This isn't `Stage.at_large`: a habit that needs
// a second listener holds one, and one that's set aside doesn't.
pub fn Habit.is_at_large(self) -> Bool { not @is_aside() and not @is_retired() }

pub fn Habit.has_standing_marks(self) -> Bool { @marks.any(mark => not mark.is_undone) }

pub fn Habit.is_marked_in(self, lesson: Int) -> Bool { @marks.any(mark => mark.stands_in(lesson)) }

// This follows an undo, since a habit that it retires is no longer set aside.
pub fn Habit.leave_aside_if_retired(edit self, tutor_id: Str, now: Moment) {
  if @is_aside() and @is_retired() {
    @moves.push(Move { kind: :retired_by_undo, tutor_id, at: now })
  }
}

// Whether a tap on Clean by this tutor in this lesson would retire it.
pub fn Habit.would_retire(self, tutor_id: Str, lesson: LessonNumber) -> Bool {
  not @is_aside() and retirement.would_retire(@marks, tutor_id, lesson)
}
