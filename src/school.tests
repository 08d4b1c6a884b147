// A small school for scenes to start from.
import server/scenarios { TestClient }
import ../share/creatures { Creature }
import ../share/wording { usual_wording }
import ./cards { Card }
import ./habits
import ./history
import ./learners
import ./lessons
import ./marks
import ./people_helpers { new_learner, new_tutor }
import ./teams { add_team }

// Marta and Pablo are tutors. Ana is on the team Lobos, and Ben is on Osos.
pub data School {
  marta: TestClient,
  pablo: TestClient,
  ana: TestClient,
  ben: TestClient,
  ana_id: Text,
  ben_id: Text,
  lobos: Text,
  osos: Text,
}

pub fn open_school() -> School {
  (lobos, osos) = (add_team("Lobos", :sea), add_team("Osos", :olive))
  ((ana, ana_id), (ben, ben_id)) = (new_learner("Ana", lobos), new_learner("Ben", osos))
  School {
    marta: new_tutor("Marta").0,
    pablo: new_tutor("Pablo").0,
    ana,
    ben,
    ana_id,
    ben_id,
    lobos,
    osos,
  }
}

pub fn School.add_habit(self, learner_id: Str, creature: Creature) -> Text {
  @marta.send(Server.habits.add(learner_id, creature, usual_wording(creature)))
}

pub fn School.cards(self, learner_id: Str) -> List<Card> {
  @marta.send(Server.learners.profile(learner_id)).cards
}

pub fn School.card(self, habit_id: Str) -> Card {
  @marta.send(Server.history.of_habit(habit_id)).card
}

// Marta starts a lesson with both learners.
pub fn School.start_lesson(self) -> Int { @marta.send(Server.lessons.start([@ana_id, @ben_id])) }

// Holds a lesson for each word. In "m p!", Marta hears the habit clean, and then Pablo hears a
// slip.
pub fn School.hear(self, habit_id: Str, script: Str) {
  for word in script.words() {
    (lesson, tutor) = (@start_lesson(), if word.starts_with("m") { @marta } else { @pablo })
    _ = tutor.send(Server.marks.add(habit_id, lesson, if word.has('!') { :slip } else { :clean }))
    tutor.send(Server.lessons.end(lesson))
  }
}
