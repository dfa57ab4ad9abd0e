// Reads a librarian's note, such as "volumes 1-12 and 15" or "v.3 (1982)- except 14". A misread
// note would send requests to the wrong library, so anything doubtful is refused.
import unicode
import ./volumes { Run, Volume, Volumes, last_volume }

pub type HoldingsNote = Text where it.char_count() <= 300, "Keep the note to 300 characters."

// The text in `unreadable` tells the librarian what to change.
pub type Reading = holds(Volumes) | unreadable(Text)

type Unreadable { advice: Text }

// A `dash` can end a run, as in "20-", but a `to` has to lead somewhere. A `present` has to follow
// one of those, since "12 present" may only say that volume 12 is there.
type Token = number(Volume) | dash | to | onward | present | comma | except

// A `label`, such as "vol", bracketed `years` and a full `stop` don't name any volume themselves.
// Nor do `open_years`, such as "(1995-)".
type Kind = token(Token) | label | years | open_years | stop

data Word { text: Text, kind: Kind, follows_space: Bool }

pub fn read_note(note: Str) -> Reading {
  // A note holds each volume that it names before any "except" and not after, and no others.
  claim if result is :holds(held) {
    split_into_words(note) returns words
      and every volume: Int { held.has(volume) == means(tokenize(words), volume) }
  }

  {
    words = split_into_words(note)
    unpunctuated = words.filter(word => word.kind is not :stop)
    refuse_bare_years(unpunctuated)
    refuse_stray_open_years(unpunctuated)
    volumes = parse(tokenize(words))
    refuse_stray_words(unpunctuated)
    refuse_pauses(words)
    Reading.holds(volumes)
  } catch problem {
    :unreadable(problem.advice)
  }
}

// ## What a note means

spec fn means(tokens: [Token], volume: Int) -> Bool {
  at = tokens.find(:except) else return names(tokens, volume)
  names(tokens[..at], volume) and not names(tokens[at + 1..], volume)
}

spec fn names(tokens: [Token], volume: Int) -> Bool {
  any at in 0..tokens.size { names_from(tokens, at, volume) }
}

// Whether the token at `at` is this volume, or begins a run that reaches it.
spec fn names_from(tokens: [Token], at: Int, volume: Int) -> Bool {
  some(:number(first)) = tokens.get(at) else return false
  match (tokens.get(at + 1), tokens.get(at + 2)) {
    (some(:dash | :to), some(:number(last))) => first <= volume <= last
    (some(:dash | :to), some(:onward | :present)) => first <= volume <= last_volume
    (some(:dash | :onward), none | some(:comma)) => first <= volume <= last_volume
    else => first == volume
  }
}

// ## From text to tokens

const blank = ascii_set(" \t\r\n")
const digits = ascii_set("0123456789")
const letters = ascii_set_where(c => c is 'a'..='z')

fn split_into_words(note: Str) -> List<Word> {
  text = unicode.lower(note).replace("–", "-").replace("—", "-").replace("\u{a0}", " ")
  var words = List<Word>(), start = text.bytes.skip(0, blank)
  while start < text.size {
    end = end_of_word(text, start)
    if end == start + 1 { refuse_thousands(text, start) }
    follows_space = text.bytes.get(start - 1) is some(before) and blank.has(before)
    words.push(Word { text: text[start..end], kind: kind_of(text[start..end]), follows_space })
    start = text.bytes.skip(end, blank)
  }

  words
}

// "1,200" could be one volume or two.
fn refuse_thousands(text: Str, start: Size) {
  if not text[start].is_digit() or text.bytes.get(start + 1) != ',' { return }
  if text.bytes.skip(start + 2, digits) != start + 5 { return }
  (high, low) = (text[start..start + 1], text[start + 2..start + 5])
  fail Unreadable {
    advice: "Is {high},{low} one volume or two? Write {high}{low}, or put a space after the comma.",
  }
}

fn end_of_word(text: Str, start: Size) -> Size {
  match text[start] {
    '0'..='9' => text.bytes.skip(start, digits)
    'a'..='z' => text.bytes.skip(start, letters)
    '(' => if text[start..].find(')') is some(close) { start + close + 1 } else { text.size }
    0..=127 => start + 1
    else => text.size
  }
}

fn kind_of(word: Str) -> Kind {
  if word[0].is_digit() {
    volume = Volume.of(word.to_int() else 0)
      else fail Unreadable { advice: "Volumes are numbered from 1 to {last_volume}." }
    return :token(:number(volume))
  }

  if word.starts_with("(") { return kind_of_bracketed(word) }

  match word {
    "." => :stop
    "v" | "vol" | "vols" | "volume" | "volumes" => :label
    "-" => :token(:dash)
    "to" | "through" => :token(:to)
    "+" | "onward" | "onwards" => :token(:onward)
    "present" | "current" | "date" => :token(:present)
    "," | ";" | "&" | "and" => :token(:comma)
    "except" | "lacks" | "lacking" | "missing" | "wanting" => :token(:except)
    else => fail Unreadable {
      advice: "“{word}” isn't understood. Write volumes as in 1-12 and 15.",
    }
  }
}

fn kind_of_bracketed(word: Str) -> Kind {
  match word.bytes.map(c => if c.is_digit() { '9' } else { c }).utf8_lossy() {
    "(9999)" | "(9999-99)" | "(9999-9999)" | "(9999/99)" | "(9999/9999)" => :years
    "(9999-)" | "(9999- )" | "(9999/99-)" | "(9999-present)" => :open_years
    else => fail Unreadable {
      advice: "Only years can go in brackets. List whole volumes, and not issues.",
    }
  }
}

fn tokenize(words: [Word]) -> List<Token> {
  var tokens = List<Token>()
  for i, word in words {
    match word.kind {
      :token(token) => tokens.push(token)
      // "1 (1990)-(1995)" stops at a volume that it doesn't name, so it isn't a current
      // subscription.
      :label | :years => if tokens.last() is some(:dash) { tokens[tokens.size - 1] = :to }
      :open_years => {}
      // In "1-10, 7 missing. 9", the stop parts the 9 from the word before it, as a comma would.
      :stop => if words.get(i - 1)?.kind is some(:token(:except)) { tokens.push(:comma) }
    }
  }

  tokens
}

// Some journals are numbered by the year, so 1995 is only in doubt if there's a low volume too.
fn refuse_bare_years(words: [Word]) {
  if not words.any(word => word.kind is :token(:number(1..=999))) { return }
  for i, word in words {
    :token(:number(number)) = word.kind else continue
    if 1800 <= number <= 2099 and words.get(i - 1)?.kind is not some(:label) {
      fail Unreadable {
        advice: "Is {number} a year or a volume? Put a year in brackets beside its volume's number, as in v.6 ({number}). For a volume, write v.{number}.",
      }
    }
  }
}

// Open years say that a run hasn't ended, so its volumes have to say the same.
fn refuse_stray_open_years(words: [Word]) {
  for i, word in words {
    if word.kind is not :open_years { continue }
    remedy = match (words.get(i - 1)?.kind, words.get(i + 1)?.kind) {
      (some(:token(:dash | :onward | :present)), none | some(:token(:comma | :except))) => continue
      (some(:token(:dash | :onward | :present)), _) => "It ends that run, so put a comma after it."
      else => "If the run has ended, give its last volume and year."
    }

    fail Unreadable {
      advice: "{word.text} can only come straight after an open run of volumes, as in v.5- (1995-). {remedy}",
    }
  }
}

// `tokenize` drops labels and years, which is only safe if each goes with a volume's number.
fn refuse_stray_words(words: [Word]) {
  for i, word in words {
    match (words.get(i - 1)?.kind, word.kind, words.get(i + 1)?.kind) {
      (_, :label | :years, some(:token(:number(_)))) => {}
      (some(:token(:number(_))), :years, _) | (_, :years, some(:label)) => {}
      (_, :label, _) => fail Unreadable {
        advice: "A count of volumes doesn't say which they are. Put their numbers after “{word.text}”.",
      }
      (_, :years, _) => fail Unreadable {
        advice: "Which volume is {word.text}? Put each year beside its volume's number, as in v.6 (1995).",
      }
      else => {}
    }
  }
}

// "15- lacks 17" is a current subscription, but in "15 - lacks 5" the dash may only be a pause.
fn refuse_pauses(words: [Word]) {
  for i in 1..words.size {
    (dash, next) = (words[i - 1], words[i])
    if dash.kind is not :token(:dash) or next.kind is not :token(:except) { continue }
    if dash.follows_space or not next.follows_space {
      fail Unreadable {
        advice: "Does the dash before “{next.text}” mean all later volumes? If so, write “onward”, and if not, use a comma.",
      }
    }
  }
}

// ## From tokens to volumes

fn parse(tokens: [Token]) -> Volumes {
  claim if succeeds {
    every volume: Int { result.has(volume) == means(tokens, volume) }
  }

  held_end = tokens.find(:except) else tokens.size
  var held = Volumes {}
  for run in parse_runs(tokens[..held_end]) { held = held.plus(run) }
  if held_end < tokens.size { held = without(held, tokens[held_end + 1..]) }
  if held.runs.is_empty() {
    fail Unreadable { advice: "Name at least one volume that you hold." }
  }

  held
}

fn without(held: Volumes, missing: [Token]) -> Volumes {
  claim if succeeds {
    every volume: Int {
      result.has(volume) == (held.has(volume) and not names(missing, volume))
    }
  }

  // In "1-10, 7 missing, 9", it's the volume before the word that's missing.
  if missing.first() is none | some(:comma) {
    fail Unreadable { advice: "Put the missing volumes last, as in 1-12 except 5." }
  }

  var left = copy held
  for gap in parse_runs(missing) {
    // In "1-12 except 5, 15", the 15 may have been meant as held.
    if not held.runs.any(run => run.has(gap.first) and run.has(gap.last)) {
      fail Unreadable {
        advice: "Is {gap.describe()} held or missing? List all that you hold first, as in 1-12, 15 except 5.",
      }
    }

    left = left.minus(gap)
  }

  left
}

fn parse_runs(tokens: [Token]) -> List<Run> {
  claim if succeeds {
    every volume: Int {
      names(tokens, volume) == any run in result { run.has(volume) }
    }
  }

  var runs = List<Run>(), start = 0
  for end in 0..=tokens.size {
    invariant every volume: Int {
      (any at in 0..start { names_from(tokens, at, volume) }) == any run in runs { run.has(volume) }
    }

    if end < tokens.size and tokens[end] is not :comma { continue }
    if start < end { runs.push(parse_run(tokens[start..end])) }
    start = end + 1
  }

  runs
}

fn parse_run(tokens: [Token]) -> Run {
  match tokens {
    [:number(only)] => Run { first: only, last: only }
    [:number(first), :dash | :to, :number(last)] if first <= last => Run { first, last }
    [:number(first), :dash | :to, :number(last)] => fail Unreadable {
      advice: "{first}-{last} runs backward. Put the lower volume first.",
    }
    [:number(first), :to] => fail Unreadable {
      advice: "Say which volume the run from {first} ends at.",
    }
    [:number(first), :present] => fail Unreadable {
      advice: "Write {first} for that volume alone, or {first}- if you hold all the later ones too.",
    }
    [:number(first), :dash | :onward] | [:number(first), :dash | :to, :onward | :present] => Run {
      first,
      last: last_volume,
    }
    else => fail Unreadable {
      advice: "Separate volumes and ranges with commas, as in 1-12, 15, 20-.",
    }
  }
}
