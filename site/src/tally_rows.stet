// A habit in a lesson, with the buttons that mark it.
import icons { Icon }
import ../../src/marks
import ../../src/retirement { LessonNumber, MarkKind }
import ../../src/room { Tally }
import ./creature_art { CreatureArt }
import ./habit_parts { Example, MoveButton, Pips, describe }
import ./marking

pub view TallyRow(tally: Tally, lesson: LessonNumber, is_under_way: Bool) {
  live card = tally.card

  <div
    class="tally"
    class.ready={is_under_way and tally.would_retire}
    class.done={@card.stage is :retired}
  >
    <CreatureArt creature={@card.creature} stage={@card.stage}/>
    <div class="about">
      <h3>{@card.wording.title}</h3>
      <Example wording={@card.wording}/>
    </div>
    <div class="outlook">
      <Pips card={@card}/>
      if is_under_way {
        <small data-longest={longest_hint}><span>{hint(tally)}</span></small>
      }
      if @card.is_aside { <span class="badge">"Set aside"</span> }
    </div>
    <div class="taps">
      <TapButton tally={tally} lesson={lesson} kind={:clean} is_under_way={is_under_way}/>
      <TapButton tally={tally} lesson={lesson} kind={:slip} is_under_way={is_under_way}/>
      <UndoButton tally={tally} is_under_way={is_under_way}/>
    </div>
    if is_under_way { <div class="move"><MoveButton card={@card}/></div> }
  </div>
}

// A habit that's set aside, or was retired before the lesson, only needs a tap if it slips. This
// row is drawn only while the lesson is under way.
pub view SlipRow(tally: Tally, lesson: LessonNumber) {
  <div class="slip-row">
    <CreatureArt creature={tally.card.creature} stage={tally.card.stage}/>
    <span class="about">{tally.card.wording.title}</span>
    <div class="outlook">
      if tally.slips > 0 and not tally.card.is_aside {
        <span class="badge danger">"It's back"</span>
      } else {
        <Pips card={tally.card}/>
      }
    </div>
    <div class="taps">
      <TapButton tally={tally} lesson={lesson} kind={:slip} is_under_way={true}/>
      <UndoButton tally={tally} is_under_way={true}/>
    </div>
    <div class="move"><MoveButton card={tally.card}/></div>
  </div>
}

const needs_you = "Needs you as a second listener"

// Every row keeps room for this, so that a change of hint moves no button.
const longest_hint = needs_you

fn hint(tally: Tally) -> Str {
  match tally.card.stage {
    :retired => "Retired!"
    :needs_second_listener if tally.would_retire => needs_you
    :needs_second_listener => "Waiting for another tutor"
    :at_large if tally.would_retire => "One clean use retires it"
    :at_large if tally.slips > 0 => "Slipped, so the count restarts"
    :at_large if tally.cleans > 0 => "Clean so far today"
    :at_large => ""
  }
}

view TapButton(tally: Tally, lesson: LessonNumber, kind: MarkKind, is_under_way: Bool) {
  live label = if kind is :clean { "Clean" } else { "Slip" }
  live count = if kind is :clean { tally.cleans } else { tally.slips }

  <button
    class="tap {kind.name}"
    aria-label="{@label}: {describe(tally.card)}"
    disabled={not is_under_way}
    on.click={await marking.tap(tally.card, lesson, kind)}
  >
    <Icon name={if kind is :clean { icons.check } else { icons.x }}/>
    {@label}
    if @count > 0 { <span class="count">"{@count}"</span> }
  </button>
}

view UndoButton(tally: Tally, is_under_way: Bool) {
  // Until the screen shows a tap, `undoable` is the mark before it.
  live is_behind = Server.marks.add.pending_for(tally.card.id) is not none

  <span class="undo">
    if tally.undoable is some(mark) {
      <button
        class="ghost icon"
        aria-label="Undo {mark.kind.name}: {describe(tally.card)}"
        title="Undo your last tap"
        disabled={@is_behind}
        on.click={await marking.undo_last_tap(tally.card, mark, is_under_way)}
      >
        <Icon name={icons.undo_2}/>
      </button>
    }
  </span>
}
