// One learner's creatures. A tutor can open anyone's, and a learner only their own.
import icons { Icon }
import ../../src/account
import ../../src/learners
import ./habit_forms { NewHabit }
import ./habit_parts { HabitTile, is_at_large }
import ./layout { Shell, TeamChip }

view LearnerScreen(id: Text) at "/learners/{id}" in Shell {
  live me = await Server.account.me()
  live learner = await Server.learners.profile(id)
  live at_large = @learner.cards.filter(is_at_large)
  live aside = @learner.cards.filter(card => card.is_aside)
  live retired = @learner.cards.filter(card => card.stage is :retired)
  var is_adding = false

  <title>{@learner.name}</title>
  <header>
    <hgroup>
      <h1>
        if @me.id == id { "My creatures" } else { {@learner.name} }
      </h1>
      <p>
        "Level {@learner.level.label} · {@retired.size.with_noun("point", "points")} for "
        <TeamChip team={@learner.team}/>
      </p>
    </hgroup>
    if @me.role is not :learner {
      <button class="primary" on.click={@is_adding = true}>
        <Icon name={icons.plus}/>"Add a habit"
      </button>
    }
  </header>
  <section id="at-large">
    <h2>"At large"</h2>
    if @at_large.is_empty() {
      <p class="empty">"No creatures are at large. A tutor adds one when they notice a habit."</p>
    }
    <ul class="tiles">
      for card in @at_large { <HabitTile card={card}/> }
    </ul>
  </section>
  if not @aside.is_empty() {
    <section id="for-later">
      <h2>"For later"</h2>
      <ul class="tiles">
        for card in @aside { <HabitTile card={card}/> }
      </ul>
    </section>
  }
  <section id="retired">
    <h2>"Retired"</h2>
    if @retired.is_empty() {
      <p class="empty">"None yet. Three clean lessons and two listeners will put one to sleep."</p>
    }
    <ul class="tiles">
      for card in @retired { <HabitTile card={card}/> }
    </ul>
  </section>
  if @is_adding {
    <NewHabit
      learner_id={id}
      learner_name={@learner.name}
      cards={@learner.cards}
      on.close={@is_adding = false}
    />
  }
}
