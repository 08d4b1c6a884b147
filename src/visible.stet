// What people can see of a text that was typed or pasted.
import unicode

// Leaves out the characters that Unicode calls default ignorable, such as a soft hyphen.
pub fn part_of(text: Str) -> Text {
  var shown = ""
  for c in text.chars {
    if not unicode.is_default_ignorable(c) { shown.push_char(c) }
  }

  shown
}
