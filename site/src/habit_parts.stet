// The pieces that every screen uses to show a habit.
import icons { Icon }
import locale
import ../../share/goal { lessons_needed, listeners_needed }
import ../../src/cards { Card }
import ../../src/habit { Wording }
import ./creature_art { CreatureArt }

pub fn status(card: Card) -> Literal {
  match card.stage {
    :at_large if card.has_relapsed => "Came back"
    :at_large => "At large"
    :needs_second_listener => "Needs a second listener"
    :retired => "Retired"
  }
}

pub view StageBadge(card: Card) {
  <span
    class="badge"
    class.danger={card.stage is :at_large and card.has_relapsed}
    class.warning={card.stage is :needs_second_listener}
    class.success={card.stage is :retired}
  >
    {status(card)}
  </span>
}

// What the learner says, and what they should say.
pub view Example(wording: Wording) {
  <p class="example" lang="es">
    if not wording.wrong.is_blank() { <del>{wording.wrong}</del> }
    if not wording.right.is_blank() { <ins>{wording.right}</ins> }
  </p>
}

// How far a habit has come toward each half of the retirement rule.
pub view Progress(card: Card) {
  <div class="progress">
    <LessonPips card={card}/>
    <small>{lessons_text(card)}</small>
    <ListenerPips card={card}/>
    <small>{listeners_text(card)}</small>
  </div>
}

// The same, where there's no room for words.
pub view Pips(card: Card) {
  live words = "{lessons_text(card)}. {listeners_text(card)}."

  <span class="pip-groups" role="img" aria-label={@words} title={@words}>
    <LessonPips card={card}/>
    <ListenerPips card={card}/>
  </span>
}

view LessonPips(card: Card) {
  <span class="pips">
    for i in 0..lessons_needed {
      <span class="pip" class.earned={i < card.clean_lessons}><Icon name={icons.check}/></span>
    }
  </span>
}

view ListenerPips(card: Card) {
  <span class="pips">
    for i in 0..listeners_needed {
      <span class="pip" class.earned={i < card.listeners.size}><Icon name={icons.ear}/></span>
    }
  </span>
}

fn lessons_text(card: Card) -> Text {
  "{min(card.clean_lessons, lessons_needed)} of {lessons_needed} clean lessons"
}

pub fn listeners_text(card: Card) -> Text {
  if card.listeners.is_empty() {
    "No listeners yet"
  } else {
    "Heard by {locale.list(card.listeners)}"
  }
}

pub view HabitTile(card: Card) {
  <li class="card tile">
    <div class="portrait"><CreatureArt creature={card.creature} stage={card.stage}/></div>
    <hgroup>
      <h3><a href="/habits/{card.id}">{card.wording.title}</a></h3>
      <p>{card.creature.label}</p>
    </hgroup>
    <Example wording={card.wording}/>
    <Progress card={card}/>
    if card.stage is :needs_second_listener or (card.stage is :at_large and card.has_relapsed) {
      <StageBadge card={card}/>
    }
  </li>
}
