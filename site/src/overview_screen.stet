// Who still makes which mistake, for the whole school at once.
import fields
import extra/data_table { DataTable }
import widgets/tabs
import widgets/tooltips { Tooltips }
import ../../share/creatures { Creature }
import ../../src/cards { Card }
import ../../src/learners { Profile }
import ./creature_art { CreatureArt }
import ./habit_parts { status }
import ./layout { Shell, TeamChip }

type Grouping = learner | mistake

view OverviewScreen(edit by: Grouping = :learner) at "/learners" in Shell {
  live everyone = await Server.learners.list()
  live cards = @everyone.flat_map(learner => learner.cards)

  <title>"Learners"</title>
  <h1>"Who still makes which mistake"</h1>
  <dl class="stats">
    <div>
      <dt class="status">"Still to retire"</dt>
      <dd>"{@cards.count(card => card.stage is not :retired)}"</dd>
    </div>
    <div>
      <dt class="status warning">"Need a second listener"</dt>
      <dd>"{@cards.count(card => card.stage is :needs_second_listener)}"</dd>
    </div>
    <div>
      <dt class="status danger">"Came back"</dt>
      <dd>"{@cards.count(card => card.stage is :at_large and card.has_relapsed)}"</dd>
    </div>
    <div>
      <dt class="status success">"Retired"</dt>
      <dd>"{@cards.count(card => card.stage is :retired)}"</dd>
    </div>
  </dl>
  <tabs.Tabs
    id="grouping"
    aria-label="Grouping"
    items={Grouping.all}
    selected={@by}
    on.select={@by = value}
  >
    view label(grouping) { "By {grouping.name}" }
  </tabs.Tabs>
  <tabs.Panel id="grouping">
    match @by {
      :learner => <ByLearner everyone={@everyone}/>
      :mistake => <ByMistake cards={@cards}/>
    }
  </tabs.Panel>
  <Tooltips/>
}

// `mistakes` has the titles of the habits that aren't retired, so that a search finds them.
data Row { id: Text, name: Text, level: Text, team: Text, mistakes: Text, points: Int }

Row is fields.Fields

fn row_for(learner: Profile) -> Row {
  Row {
    id: learner.id,
    name: learner.name,
    level: learner.level.label,
    team: learner.team.name,
    mistakes: unretired(learner.cards).map(card => card.wording.title).join(", "),
    points: learner.cards.count(card => card.stage is :retired),
  }
}

fn unretired(cards: [Card]) -> List<Card> { cards.filter(card => card.stage is not :retired) }

view ByLearner(everyone: [Profile]) {
  live columns = [
    data_table.column("name", "Learner", width: 170),
    data_table.column("level", "Level", filter: true, width: 90),
    data_table.column("team", "Team", filter: true, width: 150),
    data_table.column("mistakes", "Still to retire", sortable: false),
    data_table.column("points", "Points", width: 100, numeric: true),
  ]
  live table =
    data_table.table(everyone.map(row_for), row => row.id, @columns, default_sort: "name")

  <DataTable
    table={@table}
    label="Learners"
    empty="The head tutor hasn't invited any learners yet."
  >
    view cell(row, field) {
      learner = everyone.first_where(it => it.id == row.id) else return
      match field {
        "name" => <a href="/learners/{row.id}">{row.name}</a>
        "team" => <TeamChip team={learner.team}/>
        "mistakes" => {
          <span class="chips">
            for card in unretired(learner.cards) {
              <HabitLink card={card}>
                <CreatureArt creature={card.creature} stage={card.stage}/>
                {card.wording.title}
              </HabitLink>
            }
          </span>
        }
        else => "{@table.cell_text(row, field)}"
      }
    }
  </DataTable>
}

// The mistake that most learners still make comes first.
view ByMistake(cards: [Card]) {
  live creatures = Creature.all
    .filter(creature => cards.any(card => card.creature == creature))
    .sorted_by(creature => -unretired(cards).count(card => card.creature == creature))

  if cards.is_empty() {
    <p class="empty">"Open a learner to give them their first habit."</p>
  }
  <ul class="tiles">
    for creature in @creatures key creature {
      <MistakeTile creature={creature} cards={cards.filter(card => card.creature == creature)}/>
    }
  </ul>
}

view MistakeTile(creature: Creature, cards: [Card]) {
  live remaining = unretired(cards)

  <li class="card mistake">
    <CreatureArt
      creature={creature}
      stage={if @remaining.is_empty() { :retired } else { :at_large }}
    />
    <hgroup>
      <h2>{creature.mistake}</h2>
      <p>"{@remaining.size} to go, {cards.size - @remaining.size} retired"</p>
    </hgroup>
    <span class="chips">
      for card in @remaining {
        <HabitLink card={card}>
          {card.learner_name}
          if creature is :bicho { ": {card.wording.title}" }
        </HabitLink>
      }
    </span>
  </li>
}

view HabitLink(card: Card, children: view()) {
  <a
    class="chip"
    class.nearly={card.stage is :needs_second_listener}
    class.back={card.stage is :at_large and card.has_relapsed}
    href="/habits/{card.id}"
    data-tip={status(card).label}
  >
    children()
  </a>
}
