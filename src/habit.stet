// A learner's habit, as it's saved.
import unicode
import ../share/creatures { Creature }
import ./retirement { Mark }

pub type Title = Text
  where not it.is_blank() and it.char_count() <= 60, "Name the mistake, in up to 60 characters."

// Titles that differ only in capitals or white space have the same key.
pub fn title_key(title: Str) -> Text { unicode.name_key(unicode.words(title).join("")) }

pub type Example = Text where it.char_count() <= 120, "Keep the example to 120 characters."

pub data Wording { title: Title, wrong: Example, right: Example }

// Marks are only ever added to the end, so a mark's position identifies it.
pub data Habit { creature: Creature, wording: Wording, marks: List<Mark> = [] }

pub fn Habit.is_retired(self) -> Bool { retirement.is_retired(@marks) }

pub fn Habit.has_standing_marks(self) -> Bool { @marks.any(mark => not mark.is_undone) }
