// A habit in a lesson, with the buttons that mark it.
import icons { Icon }
import widgets/dialog
import widgets/toasts
import ../../src/cards { Card }
import ../../src/marks { Effect }
import ../../src/retirement { LessonNumber, MarkKind }
import ../../src/room { OwnMark, Tally }
import ./creature_art { CreatureArt }
import ./habit_parts { Example, MoveButton, Pips, describe }

pub view TallyRow(tally: Tally, lesson: LessonNumber, is_under_way: Bool) {
  live card = tally.card

  <div
    class="tally"
    class.ready={is_under_way and tally.would_retire}
    class.done={@card.stage is :retired}
  >
    <CreatureArt creature={@card.creature} stage={@card.stage}/>
    <div class="about">
      <h3>{@card.wording.title}</h3>
      <Example wording={@card.wording}/>
    </div>
    <div class="outlook">
      <Pips card={@card}/>
      if is_under_way {
        <small data-longest={longest_outlook}><span>{outlook(tally)}</span></small>
      }
      if @card.is_aside { <span class="badge">"Set aside"</span> }
    </div>
    <div class="taps">
      <TapButton tally={tally} lesson={lesson} kind={:clean} is_disabled={not is_under_way}/>
      <TapButton tally={tally} lesson={lesson} kind={:slip} is_disabled={not is_under_way}/>
      <UndoButton tally={tally} asks_first={not is_under_way}/>
    </div>
    if is_under_way { <div class="move"><MoveButton card={@card}/></div> }
  </div>
}

// A habit that's set aside, or was retired before the lesson, only needs a tap if it slips.
pub view SlipRow(tally: Tally, lesson: LessonNumber) {
  <div class="slip-row">
    <CreatureArt creature={tally.card.creature} stage={tally.card.stage}/>
    <span class="about">{tally.card.wording.title}</span>
    <div class="outlook">
      if tally.slips > 0 and not tally.card.is_aside {
        <span class="badge danger">"It's back"</span>
      } else {
        <Pips card={tally.card}/>
      }
    </div>
    <div class="taps">
      <TapButton tally={tally} lesson={lesson} kind={:slip} is_disabled={false}/>
      <UndoButton tally={tally} asks_first={false}/>
    </div>
    <div class="move"><MoveButton card={tally.card}/></div>
  </div>
}

const longest_outlook = "Needs you as a second listener"

fn outlook(tally: Tally) -> Str {
  match tally.card.stage {
    :retired => "Retired!"
    :needs_second_listener if tally.would_retire => longest_outlook
    :needs_second_listener => "Waiting for another tutor"
    :at_large if tally.would_retire => "One clean use retires it"
    :at_large if tally.slips > 0 => "Slipped, so the count restarts"
    :at_large if tally.cleans > 0 => "Clean so far today"
    :at_large => ""
  }
}

view TapButton(tally: Tally, lesson: LessonNumber, kind: MarkKind, is_disabled: Bool) {
  live label = if kind is :clean { "Clean" } else { "Slip" }
  live count = if kind is :clean { tally.cleans } else { tally.slips }

  <button
    class="tap {kind.name}"
    aria-label="{@label}: {describe(tally.card)}"
    disabled={is_disabled}
    on.click={
      receipt = await Server.marks.add(tally.card.id, lesson, kind)
      announce(tally.card, receipt.effect)
    }
  >
    <Icon name={if kind is :clean { icons.check } else { icons.x }}/>
    {@label}
    if @count > 0 { <span class="count">"{@count}"</span> }
  </button>
}

view UndoButton(tally: Tally, asks_first: Bool) {
  // Until the screen shows a tap, `undoable` is the mark before it.
  live is_behind = Server.marks.add.pending_for(tally.card.id) is not none

  <span class="undo">
    if tally.undoable is some(mark) {
      <button
        class="ghost icon"
        aria-label="Undo {mark.kind.name}: {describe(tally.card)}"
        title="Undo your last tap"
        disabled={@is_behind}
        on.click={await undo(tally.card, mark, asks_first)}
      >
        <Icon name={icons.undo_2}/>
      </button>
    }
  </span>
}

// The row may show another mark by the time that the question is answered, so this keeps its own.
fn undo(take card: Card, mark: OwnMark, asks_first: Bool) {
  what = if mark.kind is :clean { "clean mark" } else { "slip" }
  is_wanted = not asks_first
    or await dialog.confirm(
      "Undo your {what} on “{card.wording.title}” for {card.learner_name}?",
      detail: "It will stop counting, for good.",
      accept: "Undo it",
    )

  if is_wanted {
    announce(card, await Server.marks.undo(card.id, mark.position, only_if_latest: true))
  }
}

pub fn announce(card: Card, effect: Effect) {
  creature = "{card.learner_name}'s {card.creature.label}"
  match effect {
    :noted => {}
    :retired => toasts.show("{creature} has retired. That's a point for the team!", kind: :success)
    :revived =>
      toasts.show("{creature} is awake again, and the team's point is gone.", kind: :warning)
  }
}
