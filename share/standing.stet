// How a team stands on the board.
import ./team_color { TeamColor }

// `recent` is how many of the points in `score` were won in the last seven days.
pub data Standing { key team_id: Text, name: Text, color: TeamColor, score: Int, recent: Int }

// A team's line on the board. It leaves out the team's id, which tells when that was made.
pub data Total { key name: Text, color: TeamColor, score: Int, recent: Int }

pub fn Standing.total(self) -> Total {
  Total { name: @name, color: @color, score: @score, recent: @recent }
}
