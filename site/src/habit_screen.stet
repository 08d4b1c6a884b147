// One habit: how it stands, and every mark and move that it has had.
import icons { Icon }
import locale
import router
import widgets/dialog
import ../../share/goal { lessons_needed, listeners_needed }
import ../../src/account
import ../../src/cards { Card }
import ../../src/habits
import ../../src/history { Chapter, Entry, History, MoveEntry }
import ./creature_art { CreatureArt }
import ./habit_forms { HabitEditor }
import ./habit_parts { Example, MoveButton, Progress, StageBadge }
import ./layout { Shell }
import ./marking

view HabitScreen(id: Text) at "/habits/{id}" in Shell {
  live me = await Server.account.me()
  live story = await Server.history.of_habit(id)
  live card = @story.card

  <title>{@card.wording.title}</title>
  <a class="back" href="/learners/{@card.learner_id}">
    <Icon name={icons.arrow_left}/>
    if @me.role is :learner { "My creatures" } else { {@card.learner_name} }
  </a>
  <div class="habit">
    <article class="card stack">
      <CreatureArt creature={@card.creature} stage={@card.stage}/>
      <hgroup>
        <h1>{@card.wording.title}</h1>
        <p>"{@card.creature.label} " <StageBadge card={@card}/></p>
      </hgroup>
      <Example wording={@card.wording}/>
      <Progress card={@card}/>
      <p class="next">{what_is_next(@card)}</p>
      if @me.role is not :learner {
        <TutorButtons card={@card} is_marked={@story.has_standing_marks}/>
      }
    </article>
    <section>
      <h2>"History"</h2>
      if @story.chapters.is_empty() { <p class="empty">"No tutor has marked this habit yet."</p> }
      <ol class="chapters">
        for item in timeline(@story) key key_of(item) {
          match item {
            :chapter(chapter) => <ChapterItem card={@card} chapter={chapter}/>
            :move(move) => <MoveItem move={move}/>
          }
        }
      </ol>
    </section>
  </div>
}

type Item = chapter(Chapter) | move(MoveEntry)

// The latest is first. Each list keeps its own order, even if the server's clock was set back.
fn timeline(story: History) -> List<Item> {
  var items = List<Item>(), placed = 0
  for chapter in story.chapters {
    while story.moves.get(placed) is some(move) and move.at >= chapter.at {
      items.push(:move(move))
      placed += 1
    }

    items.push(:chapter(chapter))
  }

  items + story.moves[placed..].map(move => Item.move(move))
}

fn key_of(item: Item) -> Text {
  match item {
    :chapter(chapter) => "chapter {chapter.first_position}"
    :move(move) => "move {move.position}"
  }
}

fn what_is_next(card: Card) -> Text {
  if card.is_aside {
    return "It's set aside for later, and waits for a tutor to bring it back."
  }

  lessons =
    (lessons_needed - card.clean_lessons).with_noun("more clean lesson", "more clean lessons")
  match card.stage {
    :retired => "It's worth a point for as long as it doesn't slip."
    :needs_second_listener => "It retires as soon as another tutor hears it clean."
    :at_large if card.listeners.size >= listeners_needed => "It retires after {lessons}."
    :at_large if card.listeners.is_empty() => "It retires after {lessons}, heard by two tutors."
    :at_large => "It retires after {lessons}, once another tutor has heard it too."
  }
}

view TutorButtons(card: Card, is_marked: Bool) {
  var is_editing = false

  action remove() {
    skip if running

    if await dialog.confirm("Remove this habit?", accept: "Remove", is_destructive: true) {
      await Server.habits.remove(card.id)
      router.replace("/learners/{card.learner_id}")
    }
  }

  <div class="row">
    <button on.click={@is_editing = true}><Icon name={icons.pencil}/>"Reword"</button>
    <MoveButton card={card}/>
    if not is_marked {
      <button class="ghost" on.click={remove()}>"Remove habit"</button>
    }
  </div>
  if @is_editing {
    <HabitEditor card={card} is_title_fixed={is_marked} on.close={@is_editing = false}/>
  }
}

view ChapterItem(card: Card, chapter: Chapter) {
  live standing = chapter.entries.filter(entry => not entry.is_undone)
  live has_slip = @standing.any(entry => entry.kind is :slip)

  <li class.slipped={@has_slip} class.clean={not @has_slip and not @standing.is_empty()}>
    <h3>
      {locale.moment_date(chapter.at)}
      match chapter.effect {
        :retired => <span class="badge success">"Retired"</span>
        :revived => <span class="badge danger">"Came back"</span>
        :noted => {}
      }
    </h3>
    for entry in chapter.entries { <EntryLine card={card} entry={entry}/> }
  </li>
}

view MoveItem(move: MoveEntry) {
  <li class="move">
    <h3>{locale.moment_date(move.at)}</h3>
    <p class="entry">
      match move.kind {
        :set_aside => "{move.tutor_name} set it aside"
        :brought_back => "{move.tutor_name} brought it back"
        :retired_by_undo => "{move.tutor_name} undid a slip, which retired it"
      }
    </p>
  </li>
}

view EntryLine(card: Card, entry: Entry) {
  live heard = if entry.kind is :clean { "heard it clean" } else { "heard a slip" }

  <p class="entry">
    if entry.is_undone {
      <span class="muted"><s>"{entry.tutor_name} {@heard}"</s>" (undone)"</span>
    } else {
      <span>"{entry.tutor_name} {@heard}"</span>
    }
    if entry.may_undo {
      <button class="ghost small" on.click={await marking.undo_chosen_mark(card, entry.position)}>
        "Undo"
      </button>
    }
  </p>
}
