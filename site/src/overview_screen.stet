// Who still makes which mistake, for the whole school at once.
import fields
import extra/data_table { DataTable }
import widgets/tabs
import widgets/tooltips { Tooltips }
import ../../share/creatures { Creature }
import ../../src/cards { Card }
import ../../src/learners { Profile }
import ./creature_art { CreatureArt }
import ./habit_parts { is_at_large, status }
import ./layout { Shell, TeamChip }

type Grouping = learner | mistake

view OverviewScreen(edit by: Grouping = :learner) at "/learners" in Shell {
  live everyone = await Server.learners.list()
  live cards = @everyone.flat_map(learner => learner.cards)

  <title>"Learners"</title>
  <h1>"Who still makes which mistake"</h1>
  <dl class="stats">
    <div>
      <dt class="status">"Still to retire"</dt>
      <dd>"{@cards.count(is_at_large)}"</dd>
    </div>
    <div>
      <dt class="status warning">"Need a second listener"</dt>
      <dd>"{@cards.count(card => status(card) is :needs_second_listener)}"</dd>
    </div>
    <div>
      <dt class="status danger">"Came back"</dt>
      <dd>"{@cards.count(card => status(card) is :came_back)}"</dd>
    </div>
    <div>
      <dt class="status success">"Retired"</dt>
      <dd>"{@cards.count(card => card.stage is :retired)}"</dd>
    </div>
    <div>
      <dt class="status">"Set aside"</dt>
      <dd>"{@cards.count(card => card.is_aside)}"</dd>
    </div>
  </dl>
  <tabs.Tabs
    id="grouping"
    aria-label="Grouping"
    items={Grouping.all}
    selected={@by}
    on.select={@by = value}
  >
    view label(grouping) { "By {grouping.name}" }
  </tabs.Tabs>
  <tabs.Panel id="grouping">
    match @by {
      :learner => <ByLearner everyone={@everyone}/>
      :mistake => <ByMistake cards={@cards}/>
    }
  </tabs.Panel>
  <Tooltips/>
}

// `mistakes` and `aside` have the titles of the habits that aren't retired, so that a search finds
// them.
data Row { id: Text, name: Text, level: Text, team: Text, mistakes: Text, aside: Text, points: Int }

Row is fields.Fields

fn row_for(learner: Profile) -> Row {
  Row {
    id: learner.id,
    name: learner.name,
    level: learner.level.label,
    team: learner.team.name,
    mistakes: titles(learner.cards.filter(is_at_large)),
    aside: titles(learner.cards.filter(card => card.is_aside)),
    points: learner.cards.count(card => card.stage is :retired),
  }
}

fn titles(cards: [Card]) -> Text { cards.map(card => card.wording.title).join(", ") }

fn unretired(cards: [Card]) -> List<Card> { cards.filter(card => card.stage is not :retired) }

view ByLearner(everyone: [Profile]) {
  live columns = [
    data_table.column("name", "Learner", width: 170),
    data_table.column("level", "Level", filter: true, width: 90),
    data_table.column("team", "Team", filter: true, width: 150),
    data_table.column("mistakes", "Still to retire", sortable: false),
    data_table.column("aside", "Set aside", sortable: false, width: 230),
    data_table.column("points", "Points", width: 100, numeric: true),
  ]
  live table =
    data_table.table(everyone.map(row_for), row => row.id, @columns, default_sort: "name")

  <DataTable
    table={@table}
    label="Learners"
    empty="The head tutor hasn't invited any learners yet."
  >
    view cell(row, field) {
      learner = everyone.first_where(it => it.id == row.id) else return
      match field {
        "name" => <a href="/learners/{row.id}">{row.name}</a>
        "team" => <TeamChip team={learner.team}/>
        "mistakes" => <HabitChips cards={learner.cards.filter(is_at_large)}/>
        "aside" => <HabitChips cards={learner.cards.filter(card => card.is_aside)}/>
        else => "{@table.cell_text(row, field)}"
      }
    }
  </DataTable>
}

view HabitChips(cards: [Card]) {
  <span class="chips">
    for card in cards {
      <HabitLink card={card}>
        <CreatureArt creature={card.creature} stage={card.stage}/>
        {card.wording.title}
      </HabitLink>
    }
  </span>
}

// The mistake that most learners still make comes first, whether or not it's set aside.
view ByMistake(cards: [Card]) {
  live creatures = Creature.all
    .filter(creature => cards.any(card => card.creature == creature))
    .sorted_by(creature => -unretired(cards).count(card => card.creature == creature))

  if cards.is_empty() {
    <p class="empty">"Open a learner to give them their first habit."</p>
  }
  <ul class="tiles">
    for creature in @creatures key creature {
      <MistakeTile creature={creature} cards={cards.filter(card => card.creature == creature)}/>
    }
  </ul>
}

view MistakeTile(creature: Creature, cards: [Card]) {
  live remaining = cards.filter(is_at_large)
  live aside = cards.filter(card => card.is_aside)
  live retired = cards.count(card => card.stage is :retired)

  <li class="card mistake">
    <CreatureArt
      creature={creature}
      stage={if @retired == cards.size { :retired } else { :at_large }}
    />
    <hgroup>
      <h2>{creature.mistake}</h2>
      <p>"{@remaining.size} to go, {@retired} retired"</p>
    </hgroup>
    <span class="chips">
      for card in @remaining { <LearnerLink card={card}/> }
    </span>
    if not @aside.is_empty() {
      <span class="chips for-later">
        <small class="muted">"{@aside.size} set aside"</small>
        for card in @aside { <LearnerLink card={card}/> }
      </span>
    }
  </li>
}

view LearnerLink(card: Card) {
  <HabitLink card={card}>
    {card.learner_name}
    if card.creature is :bicho { ": {card.wording.title}" }
  </HabitLink>
}

view HabitLink(card: Card, children: view()) {
  <a
    class="chip"
    class.nearly={status(card) is :needs_second_listener}
    class.back={status(card) is :came_back}
    class.aside={card.is_aside}
    href="/habits/{card.id}"
    data-tip={status(card).label}
  >
    children()
  </a>
}
