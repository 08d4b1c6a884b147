// The team board, which everyone in the school can see.
import server/backend { User }
import ./state { State, TeamColor }

pub data Standing { key team_id: Text, name: Text, color: TeamColor }

export query standings(_user: User, db: State) -> List<Standing> {
  db.teams.all()
    .to_list()
    .map(((team_id, team)) => { Standing { team_id, name: team.name, color: team.color } })
}
