fn reading_of(note: Str) -> Text {
  match read_note(note) {
    :holds(volumes) => volumes.describe()
    :unreadable(advice) => advice
  }
}

test "the usual ways to write holdings are understood" {
  expect reading_of("volumes 1-12 and 15") == "1–12, 15"
  expect reading_of("Vols. 1 to 12, and 15.") == "1–12, 15"
  expect reading_of("v.1(1990)–v.12 (2001/02); v.15") == "1–12, 15"
  expect reading_of("15 & 7-12, 1-8") == "1–12, 15"
  expect reading_of("1, 2, 3 (1990-1992)") == "1–3"
  expect reading_of(each("20-", "20+", "20 onward", "20 to date", "v20-present")) == "20 onward"
}

test "missing volumes are left out" {
  expect reading_of("1-15 except 13-14") == "1–12, 15"
  expect reading_of("3-, lacks 3, 9 and 11") == "4–8, 10, 12 onward"
}

test "a refusal says what to change" {
  expect reading_of(each("", "vols.", "5 except 5")) == "Name at least one volume that you hold."
  expect reading_of("12-1") == "12-1 runs backward. Put the lower volume first."
  expect reading_of(each("0", "10000", "9".repeat(30))) == "Volumes are numbered from 1 to 9999."
  expect reading_of("most of 1-12").starts_with("“most” isn't understood.")
  expect reading_of("1-12 except 5, 15").starts_with("Is 15 held or missing?")
  expect reading_of("1-12, 5 missing").starts_with("Put the missing volumes last")
  expect reading_of(each("12(3)", "1-12 (lacks 5)", "1 (1990")).starts_with("Only years can go")
}

test "a doubtful note is never guessed at" {
  note =
    each("1 2", "1.5", "1..5", "1-5-9", "-5", "1+5", "12:3", "1-9?", "١", "1-9 except 2 except 3")
  expect read_note(note) is :unreadable(_)
}

test "a run whose last volume is left out isn't taken for a current subscription" {
  note = each("v.1 (1990)-(1995)", "1- (1990-1995)", "1 to", "v.1-v., 15")
  expect reading_of(note) == "Say which volume the run from 1 ends at."
}

test "what's shown for some volumes reads back as those volumes" (first: Run, others: List<Run>) {
  var volumes = Volumes {}.plus(first)
  for run in others { volumes = volumes.plus(run) }
  expect read_note(volumes.describe()) == :holds(volumes)
}

test "any text is read or refused, with no panic" (before: Text, after: Text) {
  if read_note("{before}1-5{after}") is :holds(volumes) { expect not volumes.runs.is_empty() }
}
