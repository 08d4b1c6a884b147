// The dialogs in which a tutor adds a habit or rewords one.
import editing { Draft }
import widgets/dialog { Dialog }
import ../../share/creatures { Creature }
import ../../src/cards { Card }
import ../../src/habit { Wording }
import ../../src/habits
import ../../src/learners { Profile }
import ./creature_art { CreatureArt }
import ./layout { Field, FormButtons }

// The tutor first picks a creature, and can then change its usual wording.
pub view NewHabit(learner: Profile, on.close) {
  var chosen: Creature? = none

  <Dialog class="new-habit" aria-label="Add a habit" on.close={on.close()}>
    if @chosen is some(creature) {
      <NewWording learner={learner} creature={creature} on.close={on.close()}/>
    } else {
      <h2>"Which mistake does {learner.name} keep making?"</h2>
      <div class="choices">
        for creature in Creature.all {
          <button
            class="plain"
            disabled={
              creature is not :bicho and learner.cards.any(card => card.creature == creature)
            }
            on.click={@chosen = creature}
          >
            <CreatureArt creature={creature}/>
            {creature.mistake}
          </button>
        }
      </div>
      <footer><button on.click={on.close()}>"Cancel"</button></footer>
    }
  </Dialog>
}

view NewWording(learner: Profile, creature: Creature, on.close) {
  var draft = Draft<Wording>.blank().preset((edit new) => new.set(usual_wording(creature)))

  <form
    edits={edit @draft}
    key={creature}
    on.submit={
      _ = await Server.habits.add(learner.id, creature, form)
      await on.close()
    }
  >
    <div class="row">
      <CreatureArt creature={creature}/><h2>"{creature.label}, for {learner.name}"</h2>
    </div>
    <WordingFields wording={edit @draft}/>
    <FormButtons submit="Add" on.cancel={on.close()}/>
  </form>
}

pub view HabitEditor(card: Card, is_title_fixed: Bool, on.close) {
  var draft = Draft.of(card.wording)

  // A colleague may mark the habit while a new title is being typed.
  task keep_title {
    restart on is_title_fixed, @draft.title.text()

    if is_title_fixed and @draft.title.text() != card.wording.title {
      @draft.title.set(card.wording.title)
    }
  }

  <Dialog aria-label="Reword this habit" on.close={on.close()}>
    <form
      edits={edit @draft}
      key={card.id}
      on.submit={
        await Server.habits.reword(card.id, form)
        await on.close()
      }
    >
      <h2>"Reword this habit"</h2>
      <WordingFields wording={edit @draft} is_title_fixed={is_title_fixed}/>
      <FormButtons submit="Save" on.cancel={on.close()}/>
    </form>
  </Dialog>
}

view WordingFields(edit wording: Draft<Wording>, is_title_fixed: Bool = false) {
  <Field
    label="The mistake"
    value={edit @wording.title}
    required
    readonly={is_title_fixed}
    autofocus
  />
  if is_title_fixed {
    <small class="muted" role="status">
      "A tutor has marked this habit, so its title stays. You can still reword the examples."
    </small>
  }
  <Field label="What they say" lang="es" value={edit @wording.wrong}/>
  <Field label="What to listen for" lang="es" value={edit @wording.right}/>
}

fn usual_wording(creature: Creature) -> Wording {
  Wording { title: creature.mistake, wrong: creature.wrong, right: creature.right }
}
