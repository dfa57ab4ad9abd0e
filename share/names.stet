// Names and titles are often pasted, and bring spaces and marks with them that nobody can see, or
// tell apart.
import unicode

// Each mark, and the plain one that it counts as.
const plain_marks: List<(Text, Text)> = [
  ("‘", "'"),
  ("’", "'"),
  ("“", "\""),
  ("”", "\""),
  ("\u{2010}", "-"),  // hyphen
  ("\u{2011}", "-"),  // no-break hyphen
  ("–", "-"),
  ("—", "-"),
]

// Returns the name with plain single spaces, apostrophes, quotes and dashes, and nothing invisible.
// It's only for comparing, since some scripts need those marks.
pub fn as_seen(name: Str) -> Text {
  var visible = unicode.split_where(name, unicode.is_default_ignorable).join("")
  for (mark, plain) in plain_marks { visible = visible.replace(mark, plain) }
  unicode.words(visible).join(" ")
}

expect as_seen(" Fern\u{a0} Stu\u{ad}dies\u{200b}\n") == "Fern Studies"
expect as_seen("“Women’s” Bio–Ethics") == `"Women's" Bio-Ethics`
