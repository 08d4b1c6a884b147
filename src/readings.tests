// How scenes read the scores and a habit's history.
import test_tabs { BrowserTab, css }
import server/scenarios { TestClient }
import ./board
import ./history
import ./retirement { MarkKind }

// The board as this person is sent it, as in ["Lobos 1", "Osos 0"].
pub fn scores_for(person: TestClient) -> List<Text> {
  person.send(Server.board.standings()).map(standing => "{standing.name} {standing.score}")
}

// The same, as a lesson's screen shows it.
pub fn scores_on(tab: BrowserTab) -> List<Text> { tab.texts(css(".scores .team-chip")) }

pub data Heard { kind: MarkKind, is_undone: Bool = false }

pub const clean = Heard { kind: :clean }
pub const slip = Heard { kind: :slip }
pub const undone_clean = Heard { kind: :clean, is_undone: true }
pub const undone_slip = Heard { kind: :slip, is_undone: true }

// A habit's marks, with the latest lesson first.
pub fn marks_by_lesson(person: TestClient, habit_id: Str) -> List<List<Heard>> {
  person.send(Server.history.of_habit(habit_id)).chapters.map(chapter => {
    chapter.entries.map(entry => Heard { kind: entry.kind, is_undone: entry.is_undone })
  })
}
