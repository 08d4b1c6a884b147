// The team board, which everyone in the school can see. It has only totals, so it can go on a wall.
import server/backend { Now, User }
import ../share/standing { Standing }
import ./state { State }

const one_week = 168h

export query standings(_user: User, db: State, now: Now) -> List<Standing> {
  // Each team is listed once, under its own name and with its own score.
  claim succeeds
    and is_permutation(
      result.map(standing => standing.team_id),
      db.teams.entries().map(((id, _)) => id),
    )
  claim succeeds and every standing in result {
    db.teams.row(standing.team_id) is some(team)
      and standing.name == team.name
      and standing.color == team.color
      and standing.score == db.count_retired(standing.team_id)
  }

  claim succeeds and every standing in result { 0 <= standing.recent <= standing.score }
  claim succeeds and every i in 1..result.size { result[i - 1].score >= result[i].score }

  ranked(db, now)
}

// The leaders come first.
pub fn ranked(db: State, now: Now) -> List<Standing> {
  var table = db.teams.all().to_list().map(((team_id, team)) => {
    won_at = db.points_of_team(team_id)
    recent = won_at.count(moment => moment > now - one_week)
    Standing { team_id, name: team.name, color: team.color, score: won_at.size, recent }
  })

  table.sort_by(standing => -standing.score)
  table
}
