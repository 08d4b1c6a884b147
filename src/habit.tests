// A wording with no examples.
pub fn titled(title: Str) -> Wording { Wording { title, wrong: "", right: "" } }
