// The pieces that every screen uses to show a habit.
import icons { Icon }
import locale
import ../../share/goal { lessons_needed, listeners_needed }
import ../../share/wording { Wording }
import ../../src/cards { Card }
import ../../src/habits
import ./creature_art { CreatureArt }

// A habit's badge. The first three are all at large, though only the first is labeled that way.
pub table Status        | label: Str {
  needs_lessons         | "At large"
  came_back             | "Came back"
  needs_second_listener | "Needs a second listener"
  set_aside             | "Set aside"
  retired               | "Retired"
}

pub fn status(card: Card) -> Status {
  if card.is_aside { return :set_aside }
  match card.stage {
    :at_large if card.has_relapsed => :came_back
    :at_large => :needs_lessons
    :needs_second_listener => :needs_second_listener
    :retired => :retired
  }
}

// Whether it holds one of its learner's few places, as the server's `Habit.is_at_large` says.
pub fn is_at_large(card: Card) -> Bool { not card.is_aside and card.stage is not :retired }

pub view StageBadge(card: Card) {
  <span
    class="badge"
    class.danger={status(card) is :came_back}
    class.warning={status(card) is :needs_second_listener}
    class.success={status(card) is :retired}
  >
    {status(card).label}
  </span>
}

// Sets a habit aside, or brings it back. One that's retired has no button. These are two
// buttons, so that the second half of a double tap doesn't reverse the first.
pub view MoveButton(card: Card) {
  if card.is_aside {
    <button
      aria-label="Bring back: {describe(card)}"
      on.click={await Server.habits.bring_back(card.id)}
    >
      "Bring back"
    </button>
  } else if card.stage is not :retired {
    <button
      aria-label="Set aside: {describe(card)}"
      on.click={await Server.habits.set_aside(card.id)}
    >
      "Set aside"
    </button>
  }
}

pub fn describe(card: Card) -> Text { "{card.wording.title}, {card.learner_name}" }

// What the learner says, and what they should say.
pub view Example(wording: Wording) {
  <p class="example" lang="es">
    if not wording.wrong.is_blank() { <del>{wording.wrong}</del> }
    if not wording.right.is_blank() { <ins>{wording.right}</ins> }
  </p>
}

// How far a habit has come toward each half of the retirement rule.
pub view Progress(card: Card) {
  <div class="progress">
    <LessonPips card={card}/>
    <small>{lessons_text(card)}</small>
    <ListenerPips card={card}/>
    <small>{listeners_text(card)}</small>
  </div>
}

// The same, where there's no room for words.
pub view Pips(card: Card) {
  live words = "{lessons_text(card)}. {listeners_text(card)}."

  <span class="pip-groups" role="img" aria-label={@words} title={@words}>
    <LessonPips card={card}/>
    <ListenerPips card={card}/>
  </span>
}

view LessonPips(card: Card) {
  <span class="pips">
    for i in 0..lessons_needed {
      <span class="pip" class.earned={i < card.clean_lessons}><Icon name={icons.check}/></span>
    }
  </span>
}

view ListenerPips(card: Card) {
  <span class="pips">
    for i in 0..listeners_needed {
      <span class="pip" class.earned={i < card.listeners.size}><Icon name={icons.ear}/></span>
    }
  </span>
}

fn lessons_text(card: Card) -> Text {
  "{min(card.clean_lessons, lessons_needed)} of {lessons_needed} clean lessons"
}

pub fn listeners_text(card: Card) -> Text {
  if card.listeners.is_empty() {
    "No listeners yet"
  } else {
    "Heard by {locale.list(card.listeners)}"
  }
}

pub view HabitTile(card: Card) {
  <li class="card tile">
    <div class="portrait"><CreatureArt creature={card.creature} stage={card.stage}/></div>
    <hgroup>
      <h3><a href="/habits/{card.id}">{card.wording.title}</a></h3>
      <p>{card.creature.label}</p>
    </hgroup>
    <Example wording={card.wording}/>
    <Progress card={card}/>
    if status(card) is :needs_second_listener | :came_back {
      <StageBadge card={card}/>
    }
  </li>
}
