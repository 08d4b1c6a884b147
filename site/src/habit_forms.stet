// The dialogs in which a tutor adds a habit or rewords one.
import editing { Draft }
import widgets/dialog { Dialog }
import ../../share/creatures { Creature }
import ../../src/cards { Card }
import ../../src/habit { Wording }
import ../../src/habits
import ../../src/learners { Profile }
import ./creature_art { CreatureArt }
import ./layout { Field, FormButtons }

// The tutor first picks a creature, and can then change its usual wording.
pub view NewHabit(learner: Profile, on.close) {
  var chosen: Creature? = none

  <Dialog class="new-habit" aria-label="Add a habit" on.close={on.close()}>
    if @chosen is some(creature) {
      <NewWording learner={learner} creature={creature} on.close={on.close()}/>
    } else {
      <h2>"Which mistake does {learner.name} keep making?"</h2>
      <div class="choices">
        for creature in Creature.all {
          <button
            class="plain"
            disabled={
              creature is not :bicho and learner.cards.any(card => card.creature == creature)
            }
            on.click={@chosen = creature}
          >
            <CreatureArt creature={creature}/>
            {creature.mistake}
          </button>
        }
      </div>
      <footer><button on.click={on.close()}>"Cancel"</button></footer>
    }
  </Dialog>
}

view NewWording(learner: Profile, creature: Creature, on.close) {
  var draft = Draft<Wording>.blank().preset((edit new) => new.set(usual_wording(creature)))

  <form
    edits={edit @draft}
    key={creature}
    on.submit={
      _ = await Server.habits.add(learner.id, creature, form)
      await on.close()
    }
  >
    <div class="row">
      <CreatureArt creature={creature}/><h2>"{creature.label}, for {learner.name}"</h2>
    </div>
    <WordingFields wording={edit @draft}/>
    <FormButtons submit="Add" on.cancel={on.close()}/>
  </form>
}

pub view HabitEditor(card: Card, on.close) {
  var draft = Draft.of(card.wording)

  <Dialog aria-label="Reword this habit" on.close={on.close()}>
    <form
      edits={edit @draft}
      key={card.id}
      on.submit={
        await Server.habits.reword(card.id, form)
        await on.close()
      }
    >
      <h2>"Reword this habit"</h2>
      <WordingFields wording={edit @draft}/>
      <FormButtons submit="Save" on.cancel={on.close()}/>
    </form>
  </Dialog>
}

view WordingFields(edit wording: Draft<Wording>) {
  <Field label="The mistake" value={edit @wording.title} required autofocus/>
  <Field label="What they say" lang="es" value={edit @wording.wrong}/>
  <Field label="What to listen for" lang="es" value={edit @wording.right}/>
}

fn usual_wording(creature: Creature) -> Wording {
  Wording { title: creature.mistake, wrong: creature.wrong, right: creature.right }
}
