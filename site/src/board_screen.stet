// The team board. It names no learner and no mistake, so a tutor can leave it on a wall.
import ../../src/account
import ../../src/board { Standing }
import ./creature_art { CreatureArt, Sleeper }
import ./layout { Shell }

view BoardScreen() at "/" in Shell {
  live me = await Server.account.me()
  live standings = await Server.board.standings()
  live total = @standings.sum(standing => standing.score)

  <header>
    <hgroup>
      <h1>"Team board"</h1>
      <p>"{@total.with_noun("mistake", "mistakes")} retired across the school"</p>
    </hgroup>
  </header>
  if @standings.is_empty() {
    <div class="empty">
      <p>"There are no teams yet."</p>
      if @me.role is :head {
        <a class="button primary" href="/school">"Set up the school"</a>
      }
    </div>
  }
  <ol class="lanes" class.crowded={@standings.any(standing => standing.score > 40)}>
    for standing in @standings {
      // Teams with the same score share a place.
      place = 1 + @standings.count(other => other.score > standing.score)
      <Lane standing={standing} place={place} is_mine={@me.team_id == standing.team_id}/>
    }
  </ol>
  <HowItWorks/>
}

view Lane(standing: Standing, place: Int, is_mine: Bool) {
  <li class="lane team-{standing.color.name}">
    <span class="place" class.leader={place == 1 and standing.score > 0}>"{place}"</span>
    <div class="name">
      <h2>{standing.name}</h2>
      if is_mine { <span class="badge">"Your team"</span> }
    </div>
    <div class="meadow">
      for number in 0..standing.score {
        <span class="point" class.recent={number >= standing.score - standing.recent}>
          <Sleeper number={number}/>
        </span>
      }
      if standing.score == 0 { <small>"Nobody is asleep here yet."</small> }
    </div>
    <div class="score" role="status">
      <strong>"{standing.score}"</strong>
      if standing.recent > 0 { <small>"+{standing.recent} this week"</small> }
    </div>
  </li>
}

view HowItWorks() {
  <section aria-label="How it works">
    <ol class="steps">
      <li>
        <CreatureArt creature={:serestar}/>
        <div>
          <h3>"Every habit is a creature"</h3>
          <p>"Each learner has a few of their own. Each is worth one point, at any level."</p>
        </div>
      </li>
      <li>
        <CreatureArt creature={:serestar} stage={:needs_second_listener}/>
        <div>
          <h3>"Clean lessons tire it out"</h3>
          <p>"Get it right without a prompt or a slip in three lessons, heard by two tutors."</p>
        </div>
      </li>
      <li>
        <CreatureArt creature={:serestar} stage={:retired}/>
        <div>
          <h3>"It retires, and scores"</h3>
          <p>"Your team has the point while it sleeps. One slip wakes it up again."</p>
        </div>
      </li>
    </ol>
  </section>
}
