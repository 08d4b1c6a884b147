// The screen that a tutor taps on during a lesson. Afterward it shows what was heard.
import avatar { Avatar }
import icons { Icon }
import locale
import text_search
import widgets/combobox { Combobox }
import widgets/dialog
import ../../share/refusals
import ../../src/agenda
import ../../src/board
import ../../src/lessons
import ../../src/retirement { LessonNumber }
import ../../src/room { Seat, Tally }
import ./habit_forms { NewHabit }
import ./layout { Shell, TeamChip }
import ./tally_rows { SlipRow, TallyRow }

view LessonScreen(number: LessonNumber) at "/lessons/{number}" in Shell {
  live lesson = await Server.room.open(number)
  live is_under_way = @lesson.is_under_way
  live standings = await Server.board.standings()
  var is_discarding = false

  action end() {
    skip if running

    if await dialog.confirm(
      "End this lesson?",
      detail: "You can still undo your marks afterward.",
      accept: "End it",
    ) {
      await Server.lessons.end(number)
    }
  }

  <title>"{@lesson.tutor_name}'s lesson"</title>
  <header>
    <hgroup>
      <h1>"{@lesson.tutor_name}'s lesson"</h1>
      <p>
        "{locale.date_time(@lesson.started_at)} · "
        if @is_under_way {
          "Tap Clean only when you didn't prompt it"
        } else if @lesson.is_discarded {
          "This lesson was discarded"
        } else {
          "This lesson has ended"
        }
      </p>
    </hgroup>
    if @lesson.offers_discard {
      <button on.click={@is_discarding = true}>"Discard lesson"</button>
    }
    if @is_under_way {
      <button on.click={end()}>"End lesson"</button>
    } else {
      <a class="button primary" href="/lessons">"Start another"</a>
    }
  </header>
  <div
    class="row scores"
    role="status"
    style.--name-length="{@standings.map(it => it.name.char_count()).max() else 0}"
  >
    for standing in @standings {
      <span class="team-chip team-{standing.color.name}">
        <span>"{standing.name} "</span><b>"{standing.score}"</b>
      </span>
    }
  </div>

  // A learner's card has to stop below the names, so the styles need to know how many rows they
  // fill.
  <div
    class="room"
    style.--rows-of-four="{@lesson.seats.size.ceil_div(4)}"
    style.--rows-of-eight="{@lesson.seats.size.ceil_div(8)}"
  >
    <div class="roll" role="group" aria-label="Learners in this lesson">
      for seat in @lesson.seats {
        <button
          class="plain team-{seat.team.color.name}"
          aria-label="Go to {seat.name}"
          on.click={Window.scroll_to("seat-{seat.learner_id}")}
        >
          <span>{seat.name}</span>
        </button>
      }
    </div>
    <div class="seats">
      for seat in @lesson.seats {
        <SeatCard seat={seat} lesson={number} is_under_way={@is_under_way}/>
      }
    </div>
  </div>
  if @is_under_way { <AddLatecomer lesson={number}/> }
  if @lesson.is_discarded {
    <p class="empty" role="status">"This lesson was discarded, so none of its marks count."</p>
  } else if @is_discarding {
    <DiscardQuestion lesson={number} seats={@lesson.seats} on.close={@is_discarding = false}/>
  }
}

// This isn't `dialog.confirm`, since its count has to follow the taps that arrive while it's open.
view DiscardQuestion(lesson: LessonNumber, seats: [Seat], on.close) {
  live tallies = seats.flat_map(seat => seat.tallies)
  live count = @tallies.sum(tally => tally.cleans + tally.slips)
  live colleague = @tallies.filter_map(tally => tally.colleague).first()

  <dialog.AlertDialog aria-label="Discard this lesson?" on.close={on.close()}>
    <form on.submit={await Server.lessons.discard(lesson)}>
      <h2>"Discard this lesson?"</h2>
      <p role="status">
        if @colleague is some(name) {
          {refusals.has_colleagues_marks(name)}
        } else {
          "{@count.with_noun("mark", "marks")} will be undone, for good."
        }
      </p>
      <footer>
        <button type="button" on.click={on.close()}>"Cancel"</button>
        <button class="danger" disabled={@colleague is not none}>"Discard it"</button>
      </footer>
    </form>
  </dialog.AlertDialog>
}

view AddLatecomer(lesson: LessonNumber) {
  var typed = ""
  live candidates = Server.agenda.candidates()
  live matches = (@candidates else []).filter(
    it => it.busy_with is none and text_search.contains(it.name, @typed)
  )

  <div class="latecomer">
    <Combobox
      aria-label="Add a latecomer"
      placeholder="Add a latecomer"
      text={@typed}
      options={@matches}
      mode={:auto_highlight}
      no_options="Nobody by that name is free"
      on.input={@typed = value}
      on.pick={
        @typed = ""
        await Server.lessons.add_learner(lesson, value.id)
      }
    >
      view row(candidate) { {candidate.name} }
    </Combobox>
  </div>
}

// Habits that aren't set aside are grouped by how they began the lesson, so that no mark moves a
// button.
view SeatCard(seat: Seat, lesson: LessonNumber, is_under_way: Bool) {
  live heard = seat.tallies.filter(tally => tally.cleans + tally.slips > 0)
  live rows = if is_under_way {
    seat.tallies.filter(tally => not tally.was_retired and not tally.card.is_aside)
  } else {
    @heard
  }

  live aside = seat.tallies.filter(tally => tally.card.is_aside)
  live sleepers = seat.tallies.filter(tally => tally.was_retired and not tally.card.is_aside)
  var is_adding = false

  <section id="seat-{seat.learner_id}" class="card seat" aria-label={seat.name}>
    <header>
      <Avatar name={seat.name}/>
      <h2><a href="/learners/{seat.learner_id}">{seat.name}</a></h2>
      <TeamChip team={seat.team}/>
      if is_under_way and @heard.is_empty() {
        <button
          class="ghost icon small take-out"
          aria-label="Take {seat.name} out of this lesson"
          title="Take out of this lesson"
          on.click={await Server.lessons.take_out(lesson, seat.learner_id)}
        >
          <Icon name={icons.user_minus}/>
        </button>
      }
    </header>
    if @rows.is_empty() {
      <p class="muted">
        if is_under_way { "No creatures are at large." } else { "Nothing was marked." }
      </p>
    }
    for tally in @rows key tally.card.id {
      <TallyRow tally={tally} lesson={lesson} is_under_way={is_under_way}/>
    }
    if is_under_way {
      <Fold line={sleepers_line(@sleepers)} tallies={@sleepers} lesson={lesson}/>
      <Fold line="{@aside.size} set aside" tallies={@aside} lesson={lesson}/>
      <button
        class="ghost small add"
        aria-label="Add a habit for {seat.name}"
        on.click={@is_adding = true}
      >
        <Icon name={icons.plus}/>"Add a habit"
      </button>
    }
    if @is_adding {
      <NewHabit
        learner_id={seat.learner_id}
        learner_name={seat.name}
        cards={seat.tallies.map(tally => tally.card)}
        on.close={@is_adding = false}
      />
    }
  </section>
}

// One that slips stays in the fold, so the line has to tell of it.
fn sleepers_line(sleepers: [Tally]) -> Text {
  woken = sleepers.count(tally => tally.slips > 0)
  if woken == 0 { return "{sleepers.size} retired" }
  "{sleepers.size - woken} retired, {woken} came back"
}

view Fold(line: Str, tallies: [Tally], lesson: LessonNumber) {
  if tallies.is_empty() { return }
  <details class="fold">
    <summary>{line}</summary>
    for tally in tallies key tally.card.id { <SlipRow tally={tally} lesson={lesson}/> }
  </details>
}
