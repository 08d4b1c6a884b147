// The people and the story of the sample school. It has three classes, which have each had eight
// lessons. Teams mix the classes, so that beginners and advanced speakers score together.
import ../share/creatures { Creature }
import ../share/level { Level }
import ../share/team_color { TeamColor }

pub table SampleTutor | full_name: Str {
  marta               | "Marta Ruiz"
  pablo               | "Pablo Ortega"
  lucia               | "Lucía Vega"
}

pub table SampleTeam | full_name: Str  | color: TeamColor {
  lynxes             | "Los Linces"    | :saffron
  octopuses          | "Los Pulpos"    | :plum
  turtles            | "Las Tortugas"  | :olive
  flamingos          | "Los Flamencos" | :rose
}

pub type Class = beginners | intermediate | advanced

pub table SampleLearner | full_name: Str | level: Level | class: Class  | team: SampleTeam {
  amy                   | "Amy Clarke"   | :a1          | :beginners    | :lynxes
  kenji                 | "Kenji Sato"   | :a1          | :beginners    | :octopuses
  fatima                | "Fatima Noor"  | :a2          | :beginners    | :turtles
  lars                  | "Lars Berg"    | :a2          | :beginners    | :flamingos
  priya                 | "Priya Shah"   | :b1          | :intermediate | :lynxes
  tom                   | "Tom Okafor"   | :b1          | :intermediate | :octopuses
  mei                   | "Mei Lin"      | :b2          | :intermediate | :turtles
  oskar                 | "Oskar Nowak"  | :b2          | :intermediate | :flamingos
  chloe                 | "Chloé Martin" | :c1          | :advanced     | :lynxes
  daniel                | "Daniel Weiss" | :c1          | :advanced     | :octopuses
  sofia                 | "Sofia Rossi"  | :c1          | :advanced     | :turtles
  noah                  | "Noah Evans"   | :c2          | :advanced     | :flamingos
}

// How long ago each of the eight lessons was.
pub const days_ago: [Int; 8] = [25, 22, 18, 15, 11, 8, 4, 1]

// Who taught each of them.
pub fn Class.tutors(self) -> [SampleTutor; 8] {
  match self {
    :beginners => [:marta, :marta, :pablo, :marta, :pablo, :marta, :marta, :marta]
    :intermediate => [:pablo, :lucia, :pablo, :pablo, :lucia, :pablo, :pablo, :pablo]
    :advanced => [:lucia, :lucia, :marta, :lucia, :marta, :lucia, :lucia, :lucia]
  }
}

// Each habit has a sign for each lesson: "+" for a clean use, "x" for a slip and "." for neither.
pub fn SampleLearner.habits(self) -> List<(Creature, Text)> {
  match self {
    :amy => [
      (:friolin, "+++....."), (:elola, "x.+++..."), (:yoyo, ".x..++.+"), (:serestar, "xx.+x+++"),
      (:guston, "+++..x.+"),
    ]
    :kenji => [
      (:yoyo, "++.++..."), (:friolin, "x+++...."), (:erre, "xx.x.x+."), (:elola, ".x..+..+"),
    ]
    :fatima => [
      (:friolin, ".+++...."), (:guston, "x..+++.."), (:elola, "..x.+.++"), (:serestar, "x.x..x.+"),
      (:porpara, "......x."),
    ]
    :lars => [(:yoyo, "x.+.++.."), (:guston, "x+.+.+.+"), (:serestar, ".x+x..++")]
    :priya => [
      (:serestar, "+++....."), (:sina, "x.+++..."), (:porpara, "x.x..+++"), (:fuiba, "xx.+x.+."),
    ]
    :tom => [
      (:sabeco, "x+++...."), (:elola, ".x..+++."), (:serestar, "+++....x"), (:porpara, "x.x.+.+."),
    ]
    :mei => [(:sina, "++.+...."), (:erre, "x..+++.."), (:fuiba, "x.x.++.+"), (:ojala, "..x.x..+")]
    :oskar => [
      (:sabeco, "+++....."), (:falsete, "x..++.+."), (:fuiba, ".x.+.x++"), (:porpara, "...x+..+"),
    ]
    :chloe => [(:falsete, "x.+++..."), (:erre, "x.x+.++."), (:ojala, ".x.x..x+")]
    :daniel => [
      (:porpara, "+++....."), (:fuiba, "x+.++..."), (:ojala, "x.+x+.+."), (:serestar, "....x.+."),
    ]
    :sofia => [(:falsete, "+++.x+++"), (:sina, ".+++...."), (:ojala, "x..+++..")]
    :noah => [(:ojala, "+.+.+..."), (:erre, "xx.+++.."), (:fuiba, "....x..+")]
  }
}
