// How a habit is put into words. This is saved, and a form shows the message after each `where`.
import ./creatures { Creature }

pub type Title = Text
  where not it.is_blank() and it.char_count() <= 60, "Name the mistake, in up to 60 characters."

pub type Example = Text where it.char_count() <= 120, "Keep the example to 120 characters."

pub data Wording { title: Title, wrong: Example, right: Example }

pub fn usual_wording(creature: Creature) -> Wording {
  Wording { title: creature.mistake, wrong: creature.wrong, right: creature.right }
}
