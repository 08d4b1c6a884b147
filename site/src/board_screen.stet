// The team board. It names no learner and no mistake, and the wall shows it too.
import ../../share/standing { Total }
import ../../src/account
import ../../src/board
import ./creature_art { CreatureArt, Sleeper }
import ./layout { Shell }

view BoardScreen() at "/" in Shell {
  live me = await Server.account.me()
  live standings = await Server.board.standings()
  live totals = @standings.map(it => it.total())
  live own_team = @standings.first_where(standing => standing.team_id == @me.team_id)?.name

  <Scoreboard totals={@totals} own_team={@own_team}>
    if @me.role is :head {
      <a class="button primary" href="/school">"Set up the school"</a>
    }
  </Scoreboard>
  <HowItWorks/>
}

// The children are shown while there are no teams.
pub view Scoreboard(totals: [Total], own_team: Text? = none, children: view()) {
  live retired = totals.sum(team => team.score)

  <header>
    <hgroup>
      <h1>"Team board"</h1>
      <p>"{@retired.with_noun("mistake", "mistakes")} retired across the school"</p>
    </hgroup>
  </header>
  if totals.is_empty() {
    <div class="empty"><p>"There are no teams yet."</p>children()</div>
  }
  <ol class="lanes" class.crowded={totals.any(team => team.score > 40)}>
    for team in totals {
      // Teams with the same score share a place.
      place = 1 + totals.count(other => other.score > team.score)
      <Lane standing={team} place={place} is_mine={own_team == team.name}/>
    }
  </ol>
}

view Lane(standing: Total, place: Int, is_mine: Bool) {
  <li class="lane team-{standing.color.name}">
    <span class="place" class.leader={place == 1 and standing.score > 0}>"{place}"</span>
    <div class="name" class.long={standing.name.char_count() > 18}>
      <h2>{standing.name}</h2>
      if is_mine { <span class="badge">"Your team"</span> }
    </div>
    <div class="meadow">
      for number in 0..standing.score {
        <span class="point" class.recent={number >= standing.score - standing.recent}>
          <Sleeper number={number}/>
        </span>
      }
      if standing.score == 0 { <small>"Nobody is asleep here yet."</small> }
    </div>
    <div class="score" role="status">
      <strong>"{standing.score}"</strong>
      if standing.recent > 0 { <small>"+{standing.recent} this week"</small> }
    </div>
  </li>
}

view HowItWorks() {
  <section aria-label="How it works">
    <ol class="steps">
      <li>
        <CreatureArt creature={:serestar}/>
        <div>
          <h3>"Every habit is a creature"</h3>
          <p>"Each learner has a few of their own. Each is worth one point, at any level."</p>
        </div>
      </li>
      <li>
        <CreatureArt creature={:serestar} stage={:needs_second_listener}/>
        <div>
          <h3>"Clean lessons tire it out"</h3>
          <p>"Get it right without a prompt or a slip in three lessons, heard by two tutors."</p>
        </div>
      </li>
      <li>
        <CreatureArt creature={:serestar} stage={:retired}/>
        <div>
          <h3>"It retires, and scores"</h3>
          <p>"Your team has the point while it sleeps. One slip wakes it up again."</p>
        </div>
      </li>
    </ol>
  </section>
}
