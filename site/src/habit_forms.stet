// The dialogs in which a tutor adds a habit or rewords one.
import editing { Draft }
import widgets/dialog { Dialog }
import ../../share/creatures { Creature }
import ../../share/goal { max_at_large }
import ../../share/wording { Wording, usual_wording }
import ../../src/cards { Card }
import ../../src/habits
import ./creature_art { CreatureArt }
import ./habit_parts { is_at_large }
import ./layout { Field, FormButtons }

// The tutor first picks a creature, and can then change its usual wording.
pub view NewHabit(learner_id: Str, learner_name: Str, cards: [Card], on.close) {
  var chosen: Creature? = none
  live is_full = cards.count(is_at_large) >= max_at_large

  <Dialog class="new-habit" aria-label="Add a habit" on.close={on.close()}>
    if @chosen is some(creature) {
      <NewWording
        learner_id={learner_id}
        learner_name={learner_name}
        creature={creature}
        is_full={@is_full}
        on.close={on.close()}
      />
    } else {
      <h2>"Which mistake does {learner_name} keep making?"</h2>
      if @is_full { <NoPlaceNote learner_name={learner_name}/> }
      <div class="choices">
        for creature in Creature.all {
          given = cards.find_where(card => card.creature == creature and creature is not :bicho)
          <button class="plain" disabled={given is not none} on.click={@chosen = creature}>
            <CreatureArt creature={creature}/>
            {creature.mistake}
            if given is some(i) and cards[i].is_aside { <span class="badge">"Set aside"</span> }
          </button>
        }
      </div>
      <footer><button on.click={on.close()}>"Cancel"</button></footer>
    }
  </Dialog>
}

view NewWording(learner_id: Str, learner_name: Str, creature: Creature, is_full: Bool, on.close) {
  var draft = Draft<Wording>.blank().preset((edit new) => new.set(usual_wording(creature)))
  var is_ticked = false
  live is_aside = is_full or @is_ticked

  <form
    edits={edit @draft}
    key={creature}
    on.submit={
      _ = await Server.habits.add(learner_id, creature, form, is_aside: @is_aside)
      await on.close()
    }
  >
    <div class="row">
      <CreatureArt creature={creature}/><h2>"{creature.label}, for {learner_name}"</h2>
    </div>
    <WordingFields wording={edit @draft}/>
    <label>
      <input
        type="checkbox"
        checked={@is_aside}
        disabled={is_full}
        on.change={@is_ticked = checked}
      />
      "Set it aside for later"
    </label>
    if is_full { <NoPlaceNote learner_name={learner_name}/> }
    <FormButtons submit="Add" on.cancel={on.close()}/>
  </form>
}

view NoPlaceNote(learner_name: Str) {
  <p class="muted" role="status">
    "{learner_name} has enough creatures at large, so a new one can only be added as set aside."
  </p>
}

pub view HabitEditor(card: Card, is_title_fixed: Bool, on.close) {
  var draft = Draft.of(card.wording)

  // A colleague may mark the habit while a new title is being typed.
  task keep_title {
    restart on is_title_fixed, @draft.title.text()

    if is_title_fixed and @draft.title.text() != card.wording.title {
      @draft.title.set(card.wording.title)
    }
  }

  <Dialog aria-label="Reword this habit" on.close={on.close()}>
    <form
      edits={edit @draft}
      key={card.id}
      on.submit={
        await Server.habits.reword(card.id, form)
        await on.close()
      }
    >
      <h2>"Reword this habit"</h2>
      <WordingFields wording={edit @draft} is_title_fixed={is_title_fixed}/>
      <FormButtons submit="Save" on.cancel={on.close()}/>
    </form>
  </Dialog>
}

view WordingFields(edit wording: Draft<Wording>, is_title_fixed: Bool = false) {
  <Field
    label="The mistake"
    value={edit @wording.title}
    required
    readonly={is_title_fixed}
    autofocus
  />
  if is_title_fixed {
    <small class="muted" role="status">
      "A tutor has marked this habit, so its title stays. You can still reword the examples."
    </small>
  }
  <Field label="What they say" lang="es" value={edit @wording.wrong}/>
  <Field label="What to listen for" lang="es" value={edit @wording.right}/>
}
