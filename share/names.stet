// Names and titles are often pasted, and bring spaces and marks with them that nobody can see.
import unicode

// Returns the name with plain single spaces, and nothing invisible. It's only for comparing, since
// some scripts need those marks.
pub fn as_seen(name: Str) -> Text {
  visible = unicode.split_where(name, unicode.is_default_ignorable).join("")
  unicode.words(visible).join(" ")
}

expect as_seen(" Fern\u{a0} Stu\u{ad}dies\u{200b}\n") == "Fern Studies"
