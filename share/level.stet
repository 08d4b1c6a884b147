// A learner's level on the European scale. It's only shown, and never changes what a habit is
// worth.
pub table Level | label: Str {
  a1            | "A1"
  a2            | "A2"
  b1            | "B1"
  b2            | "B2"
  c1            | "C1"
  c2            | "C2"
}
