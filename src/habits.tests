import tasks
import test_tabs { css }
import server/scenarios { becomes_true }
import ../share/wording { usual_wording }
import ./account { signed_in }
import ./board
import ./habit { titled }
import ./learners
import ./main { play }
import ./marks
import ./people
import ./school { open_school }

with scenarios

test "a learner sees their own habits, and can't tell another learner from nobody" {
  play(() => {
    school = open_school()
    _ = school.add_habit(school.ana_id, :serestar)
    own = school.ana.send(Server.learners.profile(school.ana_id))
    expect own.cards.map(card => card.wording.title) == ["Ser or estar"]
    expect school.ben.send(Server.learners.profile(each(school.ana_id, "nobody"))) fails e
      and e.message == "There's no such learner."
  })
}

test "a learner can't add, reword or remove a habit, even their own" {
  play(() => {
    school = open_school()
    id = school.add_habit(school.ana_id, :serestar)
    rewording = Server.habits.reword(id, Edit.of(usual_wording(:serestar), titled("Easy")))
    expect school.ana.send(Server.habits.add(school.ana_id, :bicho, titled("Easy"))) fails e
      and e.kind is :forbidden
    expect school.ana.send(rewording) fails e and e.kind is :forbidden
    expect school.ana.send(Server.habits.remove(id)) fails e and e.kind is :forbidden
  })
}

test "a learner never gets the same habit twice" {
  play(() => {
    school = open_school()
    (marta, ana_id) = (school.marta, school.ana_id)
    _ = school.add_habit(ana_id, :serestar)
    bicho = marta.send(Server.habits.add(ana_id, :bicho, titled("Muy or mucho")))
    _ = marta.send(Server.habits.add(ana_id, :bicho, titled("Bien or bueno")))
    repeat = each(
      Server.habits.add(ana_id, :serestar, titled("To be")),
      Server.habits.add(ana_id, :bicho, titled("muy or MUCHO ")),
    )
    expect marta.send(repeat) fails e and e.message == "Ana already has that habit."
    rewording = Server.habits.reword(bicho, Edit.of(titled("Muy or mucho"), titled("Ser or estar")))
    expect marta.send(rewording) fails e and e.message == "Ana already has that habit."
  })
}

fn muy_or_mucho() -> Wording {
  Wording { title: "Muy or mucho", wrong: "Es mucho fácil", right: "Es muy fácil" }
}

test "a retired habit can't be retitled and given again, but its examples can be reworded" {
  play(() => {
    (school, was) = (open_school(), muy_or_mucho())
    (marta, ana_id) = (school.marta, school.ana_id)
    id = marta.send(Server.habits.add(ana_id, :bicho, was))
    school.hear(id, "m m p")
    reworded = Wording { ..was, wrong: "Es mucho bueno" }
    retitling = Server.habits.reword(id, Edit.of(was, Wording { ..reworded, title: "Other" }))
    expect marta.send(retitling) fails e
      and e.message == "A tutor has marked this habit, so its title stays."
    expect school.cards(ana_id)[0].wording == was

    _ = marta.send(Server.habits.reword(id, Edit.of(was, reworded)))
    expect school.cards(ana_id)[0].wording == reworded
    expect marta.send(Server.habits.add(ana_id, :bicho, was)) fails e
      and e.message == "Ana already has that habit."
    expect marta.send(Server.board.standings()).map(standing => standing.score) == [1, 0]
  })
}

test "one slip fixes a habit's title, until it's undone" {
  play(() => {
    school = open_school()
    id = school.add_habit(school.ana_id, :erre)
    school.hear(id, "m!")
    retitling = Server.habits.reword(id, Edit.of(usual_wording(:erre), titled("Perro")))
    expect school.pablo.send(retitling) fails e and e.kind is :invalid
    _ = school.marta.send(Server.marks.undo(id, 0))
    expect school.pablo.send(retitling).title == "Perro"
  })
}

test "a title that differs only in capitals or white space is a duplicate" {
  play(() => {
    school = open_school()
    (marta, ana_id) = (school.marta, school.ana_id)
    _ = marta.send(Server.habits.add(ana_id, :bicho, muy_or_mucho()))
    unmarked = school.add_habit(ana_id, :erre)
    for title in ["Muy  or mucho", "Muy\u{a0}or mucho", "MUYOR mucho"] {
      expect marta.send(Server.habits.add(ana_id, :bicho, titled(title))) fails e
        and e.message == "Ana already has that habit."
      retitling = Server.habits.reword(unmarked, Edit.of(usual_wording(:erre), titled(title)))
      expect marta.send(retitling) fails e and e.message == "Ana already has that habit."
    }

    _ = marta.send(Server.habits.add(ana_id, :bicho, titled("Muy or poco")))
    _ = marta.send(Server.habits.add(school.ben_id, :bicho, muy_or_mucho()))
  })
}

test "a title with an invisible character in it is a duplicate, and one with an accent isn't" {
  play(() => {
    school = open_school()
    (marta, ana_id) = (school.marta, school.ana_id)
    _ = marta.send(Server.habits.add(ana_id, :bicho, muy_or_mucho()))
    unmarked = school.add_habit(ana_id, :erre)
    pasted = titled(
      each(
        "Muy\u{200b}or mucho",
        "Muy or mu\u{ad}cho",
        "Muy or mucho\u{2060}",
        "Muy or mucho\u{200e}",
      )
    )
    expect marta.send(Server.habits.add(ana_id, :bicho, pasted)) fails e
      and e.message == "Ana already has that habit."
    expect marta.send(Server.habits.reword(unmarked, Edit.of(usual_wording(:erre), pasted))) fails e
      and e.message == "Ana already has that habit."
    _ = marta.send(Server.habits.add(school.ben_id, :bicho, pasted))
    expect school.cards(school.ben_id)[0].wording == pasted
    for title in ["Esta or este", "Está or este"] {
      _ = marta.send(Server.habits.add(ana_id, :bicho, titled(title)))
    }
  })
}

type Letter = m | u | y | n | enye | sigma
type Gap = nothing | space | two_spaces | tab | line_break | no_break | thin | ideographic

// The first and last of each range of Default_Ignorable_Code_Point, from Unicode's own list.
const invisible_ranges: List<(Int, Int)> = [
  (0xad, 0xad), (0x34f, 0x34f), (0x61c, 0x61c), (0x115f, 0x1160), (0x17b4, 0x17b5),
  (0x180b, 0x180f), (0x200b, 0x200f), (0x202a, 0x202e), (0x2060, 0x206f), (0x3164, 0x3164),
  (0xfe00, 0xfe0f), (0xfeff, 0xfeff), (0xffa0, 0xffa0), (0xfff0, 0xfff8), (0x1bca0, 0x1bca3),
  (0x1d173, 0x1d17a), (0xe0000, 0xe0fff),
]

data Invisible { range: u8, offset: u16 }

fn Invisible.typed(self) -> Text {
  (first, last) = invisible_ranges[Int(@range) % invisible_ranges.size]
  "{Char.of(first + Int(@offset) % (last - first + 1)) else never}"
}

// One letter of a title as it was typed, the white space in front of it, and what's hidden after
// its first character, which may come between it and its accent.
data Stroke { gap: Gap, letter: Letter, is_capital: Bool, hidden: Invisible? }
type Strokes = List<Stroke> where 1 <= it.size <= 6

table Gap.typed(self) -> Str {
  :nothing     => ""
  :space       => " "
  :two_spaces  => "  "
  :tab         => "\t"
  :line_break  => "\n"
  :no_break    => "\u{a0}"
  :thin        => "\u{2009}"
  :ideographic => "\u{3000}"
}

table Letter.typed(self, is_capital: Bool) -> Str {
  :m     | false => "m"
  :m     | true  => "M"
  :u     | false => "u"
  :u     | true  => "U"
  :y     | false => "y"
  :y     | true  => "Y"
  :n     | false => "n"
  :n     | true  => "N"
  :enye  | false => "ñ"
  :enye  | true  => "N\u{303}"
  :sigma | false => "ς"
  :sigma | true  => "Σ"
}

fn Stroke.typed(self) -> Text {
  (letter, accent) = @letter.typed(@is_capital).cut_text("\u{303}")
  "{@gap.typed()}{letter}{@hidden?.typed() else ""}{if accent is none { "" } else { "\u{303}" }}"
}

fn bicho_of(strokes: [Stroke]) -> Habit {
  title = strokes.map(it => it.typed()).join("")
  Habit { creature: :bicho, wording: titled(title) }
}

test "two Bichos are one habit exactly when their titles have the same letters" (
  first: Strokes,
  typed_again: Strokes,
) {
  // Two drawn titles would seldom match, so this has the first's letters, typed in another way.
  same = List.filled_by(first.size, i => {
    Stroke { ..typed_again[i % typed_again.size], letter: first[i].letter }
  })

  for second in [same, typed_again] {
    is_same = first.map(it => it.letter) == second.map(it => it.letter)
    expect state.are_twins(bicho_of(first), bicho_of(second)) == is_same
  }
}

test "when seven habits are added at once, a learner gets five" {
  play(() => {
    school = open_school()
    simulate(only: [], () => {
      replies = tasks.map_index(7, i => {
        (tutor, creature) = (if i % 2 == 0 { school.marta } else { school.pablo }, Creature.all[i])
        tutor.post_call(Server.habits.add(school.ana_id, creature, usual_wording(creature)))
      })

      expect replies.count(reply => reply.contains("Ana has enough creatures at large")) == 2
      expect school.cards(school.ana_id).size == 5
    })
  })
}

test "an invitation can't be withdrawn while the learner has habits" {
  play(() => {
    (school, head) = (open_school(), signed_in("head"))
    details = learners.Details { name: "Cy", team_id: school.lobos }
    head.send(Server.people.invite_learner(details, "cy@example.com"))
    cy = head.send(Server.people.list()).first_where(person => person.name == "Cy") else never
    habit_id = school.add_habit(cy.id, :erre)
    expect head.send(Server.people.withdraw(cy.id)) fails e and e.message.contains("has habits")
    head.send(Server.habits.remove(habit_id))
    head.send(Server.people.withdraw(cy.id))
  })
}

// ## Through the page

test "a tutor picks a creature and words it, and the learner sees it arrive" with test_tabs {
  play(() => {
    school = open_school()
    own = school.ana.open_tab("/")
    own.click("My creatures")
    expect own.count(css(".tile")) == 0 and not own.is_visible("Add a habit")

    tab = school.marta.open_tab("/learners/{school.ana_id}")
    tab.click("Add a habit")
    tab.click("Por or para")
    tab.type("What they say", "Es por ti")
    tab.click("Add")
    expect becomes_true(2s, () => own.texts(css("#at-large h3")) == ["Por or para"])
    expect own.texts(css(".example > *")) == ["Es por ti", "Gracias por todo"]
    expect own.count(css("svg.porpara.at_large")) == 1

    tab.click("Add a habit")
    expect tab.is_disabled(css("dialog button", text: "Por or para"))
  })
}

test "a title has 1 to 60 characters that can be seen, and an example up to 120" with test_tabs {
  (bad_title, bad_example) =
    ("Name the mistake, in up to 60 characters.", "Keep the example to 120 characters.")
  (title, example, refusal) = each<(Text, Text, Str?)>(
    ("ñ".repeat(60), "ñ".repeat(120), none),
    ("ñ".repeat(61), "", bad_title),
    ("\u{200b}", "", bad_title),
    ("Muy or mucho", "ñ".repeat(121), bad_example),
  )
  play(() => {
    school = open_school()
    tab = school.marta.open_tab("/learners/{school.ana_id}")
    for target in ["Add a habit", "Something else"] { tab.click(target) }
    tab.type("The mistake", title)
    tab.type("What they say", example)
    tab.click("Add")
    saved = school.cards(school.ana_id).map(card => card.wording)
    if refusal is some(message) {
      expect tab.is_visible(message) and saved.is_empty()
    } else {
      expect saved == [Wording { title, wrong: example, right: "" }]
    }
  })
}

test "a learner who opens another's address is told that there's no such learner" with test_tabs {
  play(() => {
    school = open_school()
    expect school.ben.open_tab("/learners/{school.ana_id}").is_visible("There's no such learner.")
  })
}
