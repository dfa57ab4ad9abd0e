// A set of a journal's volumes, kept as runs such as 1–12.

// Some journals number their volumes by the year, so this leaves room for four digits.
pub const last_volume = 9999

pub type Volume = Int where 1 <= it <= last_volume, "Enter a volume number from 1 to 9999."

pub data Run { first: Volume, last: Volume } where first <= last

pub fn Run.has(self, volume: Int) -> Bool { @first <= volume <= @last }

// A current subscription, such as "20-", runs to the last possible volume.
pub fn Run.is_open_ended(self) -> Bool { @last == last_volume }

pub fn Run.describe(self) -> Text {
  if @first == @last { return "{@first}" }
  if @is_open_ended() { "{@first} onward" } else { "{@first}–{@last}" }
}

// `plus` and `minus` keep the runs in order, with a gap between each and the next.
pub data Volumes { runs: List<Run> = [] }

pub fn Volumes.has(self, volume: Int) -> Bool {
  claim result == any run in @runs { run.first <= volume and volume <= run.last }

  @runs.any(run => run.has(volume))
}

pub fn Volumes.plus(self, added: Run) -> Volumes {
  claim every volume: Int { result.has(volume) == (@has(volume) or added.has(volume)) }

  var runs = List<Run>(), joined = added
  for done, run in @runs {
    invariant every volume: Int {
      (joined.has(volume) or any kept in runs { kept.has(volume) })
        == (added.has(volume) or any i in 0..done { @runs[i].has(volume) })
    }

    if run.last + 1 < joined.first or joined.last + 1 < run.first {
      runs.push(run)
    } else {
      joined = Run { first: min(run.first, joined.first), last: max(run.last, joined.last) }
    }
  }

  runs.push(joined)
  runs.sort_by(run => run.first)
  Volumes { runs }
}

pub fn Volumes.minus(self, gap: Run) -> Volumes {
  claim every volume: Int { result.has(volume) == (@has(volume) and not gap.has(volume)) }

  var runs = List<Run>()
  for run in @runs {
    if run.first < gap.first { runs.push(Run { ..run, last: min(run.last, gap.first - 1) }) }
    if gap.last < run.last {
      runs.push(Run { ..run, first: max(run.first, gap.last + 1) })
    }
  }

  Volumes { runs }
}

pub fn Volumes.describe(self) -> Text { @runs.map(run => run.describe()).join(", ") }
