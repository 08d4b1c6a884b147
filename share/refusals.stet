// What the server says when it refuses, where the page also says so beforehand.

pub fn has_colleagues_marks(colleague: Str) -> Text {
  "{colleague} has marks in this lesson. It can't be discarded until {colleague} undoes them."
}
