fn reading_of(note: Str) -> Text {
  match read_note(note) {
    :holds(volumes) => volumes.describe()
    :unreadable(advice) => advice
  }
}

test "the usual ways to write holdings are understood" {
  expect reading_of("volumes 1-12 and 15") == "1–12, 15"
  expect reading_of("Vols. 1 to 12, and 15.") == "1–12, 15"
  expect reading_of("v.1(1990)–v.12 (2001/02); v.15") == "1–12, 15"
  expect reading_of("15 & 7-12, 1-8") == "1–12, 15"
  expect reading_of("1, 2, 3 (1990-1992)") == "1–3"
  expect reading_of(each("20-", "20+", "20 onward", "20 to date", "v20-present")) == "20 onward"
}

test "missing volumes are left out" {
  expect reading_of("1-15 except 13-14") == "1–12, 15"
  expect reading_of("3-, lacks 3, 9 and 11") == "4–8, 10, 12 onward"
}

test "a refusal says what to change" {
  expect reading_of(each("", "vols.", "5 except 5")) == "Name at least one volume that you hold."
  expect reading_of("12-1") == "12-1 runs backward. Put the lower volume first."
  expect reading_of(each("0", "10000", "9".repeat(30))) == "Volumes are numbered from 1 to 9999."
  expect reading_of("most of 1-12").starts_with("“most” isn't understood.")
  expect reading_of("1-12 except 5, 15").starts_with("Is 15 held or missing?")
  expect reading_of("1-12, 5 missing").starts_with("Put the missing volumes last")
  expect reading_of(each("12(3)", "1-12 (lacks 5)", "1 (1990")).starts_with("Only years can go")
}

test "a doubtful note is never guessed at" {
  note =
    each("1 2", "1.5", "1..5", "1-5-9", "-5", "1+5", "12:3", "1-9?", "١", "1-9 except 2 except 3")
  expect read_note(note) is :unreadable(_)
}

test "a run whose last volume is left out isn't taken for a current subscription" {
  note = each("v.1 (1990)-(1995)", "1- (1990-1995)", "1 to", "v.1-v., 15")
  expect reading_of(note) == "Say which volume the run from 1 ends at."
}

test "a volume that's present isn't taken for a current subscription" {
  note = each("vols 3 and 12 present", "v.12 (1990) present", "12 current", "1- except 12 date")
  expect reading_of(note).starts_with("Write 12 for that volume alone, or 12- if")
}

test "a comma that may mark thousands isn't taken for one between two volumes" {
  expect reading_of(each("1,001-1,005", "1-1,001", "v.1,001-"))
    == "Is 1,001 one volume or two? Write 1001, or put a space after the comma."
  expect reading_of("1, 200") == "1, 200"
  expect reading_of("1,20,200,3,1790,5,") == "1, 3, 5, 20, 200, 1790"
}

test "a volume that's named before the word “missing” isn't taken for held" {
  note = each("1-10, 7 missing, 9", "1-10, 7 wanting and 9", "1-; 7 lacking; 20-")
  expect reading_of(note).starts_with("Put the missing volumes last")
}

test "a count of volumes isn't taken for a volume's number" {
  note = each("1-20 lacks 3 vols", "1-20, missing 2 v.", "12 volumes", "3 v. (1990-1992)")
  expect reading_of(note).starts_with("A count of volumes doesn't say which they are.")
}

test "a year that stands for a volume isn't ignored" {
  note = each("1-12 lacks 5 and (1995)", "1-12 lacks 5 (1994) (1995)", "1-4 and (1995)")
  expect reading_of(note).starts_with("Which volume is (1995)?")
  expect reading_of("(1990) v.1 - (2001) v.12, lacks v.5. (1994)") == "1–4, 6–12"
}

test "a sentence that ends in “missing” isn't taken to be about the volumes after it" {
  expect reading_of("1-10, 7 missing. 9").starts_with("Put the missing volumes last")
  expect reading_of("v.1.-v.10. Missing v.7.") == "1–6, 8–10"
}

test "a dash that may be a pause before “lacks” isn't taken for a current subscription" {
  note = each("1-10 and 15 - missing 5", "1-10, 15—lacks 5", "v.1-10, v.15 (2004) – except v.5")
  expect reading_of(note).starts_with("Does the dash before")
  expect reading_of(each("1-10, 15- lacks 5", "1-10, 15 -, lacks 5")) == "1–4, 6–10, 15 onward"
}

test "a year outside brackets isn't taken for a volume" {
  expect reading_of("v.1- lacks 1995")
    == "Is 1995 a year or a volume? Put a year in brackets beside its volume's number, as in v.6 (1995). For a volume, write v.1995."
  expect reading_of(each("v.12, 1990-", "v.1-12, 1990-2001")).starts_with("Is 1990 a year or")
  expect reading_of("1-1850").starts_with("Is 1850 a year or a volume?")
}

test "a volume can still have a number like a year's" {
  expect reading_of("v.1-v.1850") == "1–1850"
  expect reading_of("1990-2001") == "1990–2001"
  expect reading_of("1990- lacks 1995") == "1990–1994, 1996 onward"
  expect reading_of("1-1799") == "1–1799"
}

test "a current subscription can have an open run of years" {
  expect reading_of(each("v.5- (1995-)", "v.5- (1995- )")) == "5 onward"
  expect reading_of("1-12 (1990-2001), 15- (2004-)") == "1–12, 15 onward"
  expect reading_of("v.5- (1995-) lacks 7") == "5–6, 8 onward"
}

test "open years can start with a split year, or run to the present" {
  written: Str = each("(1995/96-)", "(1995-present)")
  expect reading_of("v.5- {written}") == "5 onward"
  expect reading_of("1-12 {written}")
    == "{written}{reading_of("1-12 (1995-)").strip_prefix("(1995-)") else never}"
}

test "an open run of years is refused anywhere else" {
  expect reading_of("1-12 (1990-)")
    == "(1990-) can only come straight after an open run of volumes, as in v.5- (1995-). If the run has ended, give its last volume and year."
  note = each("v.5 (1995-)", "(1995-) v.5-", "v.5- (1995-) v.12", "v.5-, (1995-)", "5 to (1995-)")
  expect reading_of(note).starts_with("(1995-) can only come straight after an open run")
  expect reading_of("v.5- (1995-) v.12").ends_with("It ends that run, so put a comma after it.")
  expect reading_of("v.5- (1995)") == "Say which volume the run from 5 ends at."
  expect reading_of(each("5- (1995/)", "5- (95-)", "5- (1995-")).starts_with("Only years can go")
}

test "what's shown for some volumes reads back as those volumes" (first: Run, others: List<Run>) {
  var volumes = Volumes {}.plus(first)
  for run in others { volumes = volumes.plus(run) }
  labeled = volumes.runs.map(run => "v.{run.describe().replace("–", "–v.")}").join(", ")
  expect read_note(labeled) == :holds(volumes)

  ends = volumes.runs.flat_map(run => [run.first, run.last])
  if ends.any(it => it < 1000) and ends.any(it => 1800 <= it <= 2099) {
    expect reading_of(volumes.describe()).contains("a year or a volume?")
  } else {
    expect read_note(volumes.describe()) == :holds(volumes)
  }
}

test "any text is read or refused, with no panic" (before: Text, after: Text) {
  if read_note("{before}1-5{after}") is :holds(volumes) { expect not volumes.runs.is_empty() }
}

// ## Notes as librarians spell them
// Each note is written out from what it means, so the answer owes nothing to the reader.

// The volumes are few, so that runs often touch and overlap.
type SmallVolume = Int where 1 <= it <= 30
type Length = Int where 1 <= it <= 24

// A current subscription has no length. `spelling` picks one of each list of words below.
data Phrase { first: SmallVolume, length: Length?, spelling: [u8; 8] }
type Phrases = List<Phrase> where it.size <= 3

const prefixes: [Str] = [
  "", "v.", "v. ", "v", "V.", "vol ", "Vol. ", "vols. ", "volume ", "Volumes ",
]

const years: [Str] = ["", "(1990)", " (1990)", " (1990/91)", " (1990-1995)", " (1990–95)"]
const links: [Str] = ["-", " - ", "–", "—", " to ", " TO ", " through "]

const open_ends: [Str] = [
  "-", " –", "+", " onward", " onwards", "-present", " to present", " - current", " to date",
]

const open_years: [Str] = [
  "",
  " (1995-)",
  " (1995- )",
  "(1995–)",
  " (1995–\u{a0})",
  " (1995/96-)",
  " (1995–Present)",
]

const separators: [Str] = [", ", ",", "; ", " & ", " and ", ", and ", ",\n", ",\u{a0}"]
const excepts: [Str] = [" except ", ", except ", "; lacks ", ". Lacking ", " missing ", " wanting "]

fn pick(words: [Str], choice: u8) -> Text { words[Int(choice) % words.size] }

fn Phrase.last(self) -> Int {
  if @length is some(length) { @first + length - 1 } else { 9999 }
}

fn Phrase.names(self, volume: Int) -> Bool { @first <= volume <= @last() }

fn Phrase.written(self) -> Text {
  start = "{pick(prefixes, @spelling[0])}{@first}{pick(years, @spelling[1])}"
  end = "{pick(prefixes, @spelling[2])}{@last()}{pick(years, @spelling[3])}"
  match @length {
    some(1) => start
    some(_) => "{start}{pick(links, @spelling[4])}{end}"
    none => "{start}{pick(open_ends, @spelling[5])}{pick(open_years, @spelling[7])}"
  }
}

fn written(phrases: [Phrase]) -> Text {
  var text = ""
  for i, phrase in phrases {
    if i > 0 { text.add(pick(separators, phrase.spelling[6])) }
    text.add(phrase.written())
  }

  text
}

fn expect_meaning(note: Str, held: [Phrase], gaps: [Phrase]) {
  :holds(volumes) = read_note(note) else panic("“{note}” was refused")
  for volume in List.filled_by(60, i => i) + [1990, 1995, 9999, 10_000] {
    is_meant = held.any(it => it.names(volume)) and not gaps.any(it => it.names(volume))
    expect (note, volume, volumes.has(volume)) == (note, volume, is_meant)
  }
}

test "a note holds just the volumes that it names, however it's spelled" (
  first: Phrase,
  others: Phrases,
) {
  held = [first] + others
  expect_meaning(written(held), held, [])
}

// Each gap is drawn from inside the first run, which keeps its first volume.
test "a note leaves out just the volumes that it says are missing" (
  first: Phrase,
  others: Phrases,
  first_gap: Phrase,
  other_gaps: Phrases,
  word: u8,
) {
  run = Phrase {
    ..first,
    first: min(first.first, 15),
    length: first.length.map(length => max(length, 2)),
  }

  gaps = ([first_gap] + other_gaps).map(gap => moved_inside(gap, run))
  held = [run] + others
  note: Text = "{written(held)}{pick(excepts, word)}{written(gaps)}."
  if written(held).ends_with(" –") and pick(excepts, word).starts_with(" ") {
    expect reading_of(note).starts_with("Does the dash before")
  } else {
    expect_meaning(note, held, gaps)
  }
}

fn moved_inside(gap: Phrase, run: Phrase) -> Phrase {
  first = min(run.first + 1 + gap.first % 15, run.last())
  length = if run.length is none {
    gap.length
  } else {
    some(min(gap.length else 24, run.last() - first + 1))
  }

  Phrase { ..gap, first, length }
}

test "a note is refused if it's missing a volume that it doesn't list" (
  first: Phrase,
  others: Phrases,
  gap: Phrase,
  word: u8,
) {
  held = [first] + others
  if List
      .filled_by(60, i => i)
      .any(volume => gap.names(volume) and not held.any(it => it.names(volume))) {
    expect reading_of("{written(held)}{pick(excepts, word)}{gap.written()}")
      .contains("held or missing?")
  }
}

test "just the numbers from 1800 to 2099 are in doubt, and only beside a volume below 1000" {
  for number in 1..=9999 {
    for (note, is_in_doubt) in [
      ("999, {number}", 1800 <= number <= 2099),
      ("{number}; 1995", number < 1000),
    ] {
      expect (note, read_note(note) is :unreadable(_)) == (note, is_in_doubt)
    }
  }
}

type Year = Int where 1800 <= it <= 2099

test "a year among volumes is refused, and each way out gives what was meant" (
  first: Phrase,
  others: Phrases,
  year: Year,
  separator: u8,
) {
  held = [first] + others
  for at in 0..=held.size {
    (before, after, gap) = (written(held[..at]), written(held[at..]), pick(separators, separator))
    for prefix in prefixes {
      note: Text = "{before}{gap}{prefix}{year}{gap}{after}"
      if prefix.is_empty() {
        expect reading_of(note).starts_with("Is {year} a year or a volume?")
      } else {
        :holds(volumes) = read_note(written(held)) else never
        expect read_note(note) == :holds(volumes.plus(Run { first: year, last: year }))
      }
    }

    expect_meaning("{before}{gap}{first.first} ({year}){gap}{after}", held, [])
  }
}

// ## Every way to arrange a few words
// The notes above are all well formed. These mostly aren't, and only a plain one may be accepted.

// A note's shape has a letter for each of its words.
// A capital is for a word that's spaced in the less usual way.
table Piece       | letter: Str | text: Str {
  number          | "n"         | ""
  label           | "v"         | " vols"
  year            | "y"         | " (1995)"
  bare_year       | "b"         | " 1995"
  open_years      | "e"         | " (1995-)"
  stop            | "."         | "."
  comma           | ","         | ","
  dash            | "d"         | "-"
  spaced_dash     | "D"         | " -"
  to              | "t"         | " to"
  onward          | "o"         | " onward"
  present         | "p"         | " present"
  except          | "x"         | " lacks"
  unspaced_except | "X"         | "lacks"
}

const volume_shapes: [Str] = ["n", "vn", "ny", "vny", "yn", "yvn", "yny", "yvny"]

fn is_plain_run(shape: Str) -> Bool {
  volume_shapes.any(first => {
    rest = shape.strip_prefix(first) else return false
    rest.is_empty()
      or (rest.strip_suffix("e") else rest) is "d" | "o" | "do" | "dp" | "to" | "tp"
      or volume_shapes.any(last => rest == "d{last}" or rest == "t{last}")
  })
}

// A plain note is a list of runs, and any "lacks" leads straight on to the runs that are missing.
// A dash that stands evenly between a run and "lacks" could belong to neither. Among small volumes,
// a number like a year's is only a volume if it's called one.
fn is_plain(shape: Str) -> Bool {
  if ["Dx", "DX", "dX"].any(pause => shape.contains(pause)) { return false }
  words = shape.lower_ascii()
  if words.contains("x.") or words.contains("x,") { return false }
  called_volumes = words.replace(".", "").replace("vb", "v#")
  if called_volumes.contains("n") and called_volumes.contains("b") { return false }
  runs = words.replace(".", "").replace("x", ",").replace("b", "n")
  runs.split(',').list().all(run => run.is_empty() or is_plain_run(run))
}

// Looks for a note that's accepted and isn't plain, among this one and each that adds up to `room`
// words to it. The numbers rise, and stay under 30, so that a note is seldom refused for those.
fn find_misread(note: Str, shape: Str, room: Int) -> Text? {
  if read_note(note) is :holds(_) and not is_plain(shape) { return note }
  if room == 0 { return none }
  for piece in Piece.all {
    text: Text = if piece is :number { " {10 - room}" } else { piece.text }
    found = find_misread("{note}{text}", "{shape}{piece.letter}", room - 1) else continue
    return found
  }

  none
}

test "a note is only accepted if each of its words has a plain place in it" {
  (note, shape) = each(
    ("", ""),
    ("1-", "nd"),
    ("1-30, 2", "ndn,n"),
    ("1-30 lacks", "ndnx"),
    ("1-30 lacks 2", "ndnxn"),
  )
  expect find_misread(note, shape, 4) == none
}
