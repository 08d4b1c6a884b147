// A learner's habit, as it's saved.
import calls
import ../share/creatures { Creature }
import ./retirement { Mark }

pub type Title = Text
  where not it.is_blank() and it.char_count() <= 60, "Name the mistake, in up to 60 characters."

pub type Example = Text where it.char_count() <= 120, "Keep the example to 120 characters."

pub data Wording { title: Title, wrong: Example, right: Example }

// Marks are only ever added to the end, so a mark's position identifies it.
pub data Habit { creature: Creature, wording: Wording, marks: List<Mark> = [] }

pub fn Habit.is_retired(self) -> Bool { retirement.is_retired(@marks) }

pub fn Habit.has_standing_marks(self) -> Bool { @marks.any(mark => not mark.is_undone) }

pub fn Habit.add_mark(edit self, mark: Mark) {
  claim succeeds
    == every earlier in old @marks { earlier.is_undone or earlier.lesson <= mark.lesson }
  claim if succeeds { @marks == old @marks + [mark] }

  // A slip always brings a creature back, and a clean use never does.
  claim if succeeds and mark.stands_as(:slip) { not @is_retired() }
  claim if mark.kind is :clean and old @is_retired() { @is_retired() }

  // A learner attends lessons in order, so this can only happen if the server's clock is set back.
  // An undone mark may be from a later lesson, which the learner was then taken out of.
  if @marks.any(earlier => not earlier.is_undone and earlier.lesson > mark.lesson) {
    fail calls.invalid("This habit has been marked in a later lesson. Start a new one.")
  }

  @marks.push(mark)
}
