// Reads a librarian's note, such as "volumes 1-12 and 15" or "v.3 (1982)- except 14". A misread
// note would send requests to the wrong library, so anything doubtful is refused.
import unicode
import ./volumes { Run, Volume, Volumes, last_volume }

pub type HoldingsNote = Text where it.char_count() <= 300, "Keep the note to 300 characters."

// The text in `unreadable` tells the librarian what to change.
pub type Reading = holds(Volumes) | unreadable(Text)

type Unreadable { advice: Text }

// A `dash` can end a run, as in "20-", but a `to` has to lead somewhere. A `present` has to follow
// one of those, since "12 present" may only say that volume 12 is there.
type Token = number(Volume) | dash | to | onward | present | comma | except

pub fn read_note(note: Str) -> Reading {
  // A note holds each volume that it names before any "except" and not after, and no others.
  claim if result is :holds(held) {
    tokenize(note) returns tokens
      and every volume: Int { held.has(volume) == means(tokens, volume) }
  }

  :holds(parse(tokenize(note)) catch problem { return :unreadable(problem.advice) })
}

// ## What a note means

spec fn means(tokens: [Token], volume: Int) -> Bool {
  at = tokens.find(:except) else return names(tokens, volume)
  names(tokens[..at], volume) and not names(tokens[at + 1..], volume)
}

spec fn names(tokens: [Token], volume: Int) -> Bool {
  any at in 0..tokens.size { names_from(tokens, at, volume) }
}

// Whether the token at `at` is this volume, or begins a run that reaches it.
spec fn names_from(tokens: [Token], at: Int, volume: Int) -> Bool {
  some(:number(first)) = tokens.get(at) else return false
  match (tokens.get(at + 1), tokens.get(at + 2)) {
    (some(:dash | :to), some(:number(last))) => first <= volume <= last
    (some(:dash | :to), some(:onward | :present)) => first <= volume <= last_volume
    (some(:dash | :onward), none | some(:comma)) => first <= volume <= last_volume
    else => first == volume
  }
}

// ## From text to tokens

const blank = ascii_set(" \t\r\n")
const digits = ascii_set("0123456789")
const letters = ascii_set_where(c => c is 'a'..='z')

fn tokenize(note: Str) -> List<Token> {
  text = unicode.lower(note).replace("–", "-").replace("—", "-").replace("\u{a0}", " ")
  var tokens = List<Token>(), start = text.bytes.skip(0, blank)
  while start < text.size {
    end = end_of_word(text, start)
    if end == start + 1 { refuse_thousands(text, start) }
    if token_for(text[start..end]) is some(token) {
      tokens.push(token)
    } else if tokens.last() is some(:dash) and text[start] != '.' {
      // "1 (1990)-(1995)" stops at a volume that it doesn't name, so it isn't a current
      // subscription.
      tokens[tokens.size - 1] = :to
    }

    start = text.bytes.skip(end, blank)
  }

  tokens
}

// "1,200" could be one volume or two.
fn refuse_thousands(text: Str, start: Size) {
  if not text[start].is_digit() or text.bytes.get(start + 1) != ',' { return }
  if text.bytes.skip(start + 2, digits) != start + 5 { return }
  (high, low) = (text[start..start + 1], text[start + 2..start + 5])
  fail Unreadable {
    advice: "Is {high},{low} one volume or two? Write {high}{low}, or put a space after the comma.",
  }
}

fn end_of_word(text: Str, start: Size) -> Size {
  match text[start] {
    '0'..='9' => text.bytes.skip(start, digits)
    'a'..='z' => {
      end = text.bytes.skip(start, letters)
      if text.bytes.get(end) == '.' { end + 1 } else { end }
    }
    '(' => if text[start..].find(')') is some(close) { start + close + 1 } else { text.size }
    0..=127 => start + 1
    else => text.size
  }
}

// Returns none for a word that says nothing about which volumes are held.
fn token_for(word: Str) -> Token? {
  if word[0].is_digit() {
    volume = Volume.of(word.to_int() else 0)
      else fail Unreadable { advice: "Volumes are numbered from 1 to {last_volume}." }
    return :number(volume)
  }

  if word.starts_with("(") {
    if is_years(word) { return none }
    fail Unreadable { advice: "Only years can go in brackets. List whole volumes, and not issues." }
  }

  match word.strip_suffix(".") else word {
    "" | "v" | "vol" | "vols" | "volume" | "volumes" => none
    "-" => :dash
    "to" | "through" => :to
    "+" | "onward" | "onwards" => :onward
    "present" | "current" | "date" => :present
    "," | ";" | "&" | "and" => :comma
    "except" | "lacks" | "lacking" | "missing" | "wanting" => :except
    else => fail Unreadable {
      advice: "“{word}” isn't understood. Write volumes as in 1-12 and 15.",
    }
  }
}

// This accepts "(1990)", "(1990-1995)" and "(1990/91)".
fn is_years(bracketed: Str) -> Bool {
  shape = bracketed.bytes.map(c => if c.is_digit() { '9' } else { c }).utf8_lossy()
  shape.replace("/", "-") is "(9999)" | "(9999-99)" | "(9999-9999)"
}

// ## From tokens to volumes

fn parse(tokens: [Token]) -> Volumes {
  claim if succeeds {
    every volume: Int { result.has(volume) == means(tokens, volume) }
  }

  held_end = tokens.find(:except) else tokens.size
  var held = Volumes {}
  for run in parse_runs(tokens[..held_end]) { held = held.plus(run) }
  if held_end < tokens.size { held = without(held, tokens[held_end + 1..]) }
  if held.runs.is_empty() {
    fail Unreadable { advice: "Name at least one volume that you hold." }
  }

  held
}

fn without(held: Volumes, missing: [Token]) -> Volumes {
  claim if succeeds {
    every volume: Int {
      result.has(volume) == (held.has(volume) and not names(missing, volume))
    }
  }

  // In "1-10, 7 missing, 9", it's the volume before the word that's missing.
  if missing.first() is none | some(:comma) {
    fail Unreadable { advice: "Put the missing volumes last, as in 1-12 except 5." }
  }

  var left = copy held
  for gap in parse_runs(missing) {
    // In "1-12 except 5, 15", the 15 may have been meant as held.
    if not held.runs.any(run => run.has(gap.first) and run.has(gap.last)) {
      fail Unreadable {
        advice: "Is {gap.describe()} held or missing? List all that you hold first, as in 1-12, 15 except 5.",
      }
    }

    left = left.minus(gap)
  }

  left
}

fn parse_runs(tokens: [Token]) -> List<Run> {
  claim if succeeds {
    every volume: Int {
      names(tokens, volume) == any run in result { run.has(volume) }
    }
  }

  var runs = List<Run>(), start = 0
  for end in 0..=tokens.size {
    invariant every volume: Int {
      (any at in 0..start { names_from(tokens, at, volume) }) == any run in runs { run.has(volume) }
    }

    if end < tokens.size and tokens[end] is not :comma { continue }
    if start < end { runs.push(parse_run(tokens[start..end])) }
    start = end + 1
  }

  runs
}

fn parse_run(tokens: [Token]) -> Run {
  match tokens {
    [:number(only)] => Run { first: only, last: only }
    [:number(first), :dash | :to, :number(last)] if first <= last => Run { first, last }
    [:number(first), :dash | :to, :number(last)] => fail Unreadable {
      advice: "{first}-{last} runs backward. Put the lower volume first.",
    }
    [:number(first), :to] => fail Unreadable {
      advice: "Say which volume the run from {first} ends at.",
    }
    [:number(first), :present] => fail Unreadable {
      advice: "Write {first} for that volume alone, or {first}- if you hold all the later ones too.",
    }
    [:number(first), :dash | :onward] | [:number(first), :dash | :to, :onward | :present] => Run {
      first,
      last: last_volume,
    }
    else => fail Unreadable {
      advice: "Separate volumes and ranges with commas, as in 1-12, 15, 20-.",
    }
  }
}
