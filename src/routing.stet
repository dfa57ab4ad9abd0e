// Lines up the libraries that could fill a request, and moves the request along that line.
import time
import ../share/steps { Step, outcome }
import ./catalog { Holding }
import ./request { Ask, Entry, Happening, Place, Remark, Request }
import ./state { State }

pub fn place_of(db: State, library_id: Str) -> Place {
  claim result.library_id == library_id

  // Each count is of all the library's loans, and nothing else. The store counts up to 1 << 50.
  spec borrowed = db.requests.rows_with(it => it.borrowed, library_id)
  spec lent = db.requests.rows_with(it => it.lent, library_id)
  claim result.borrowed == min(borrowed.size(), 1 << 50)
  claim result.lent == min(lent.size(), 1 << 50)
  claim every number: Int {
    borrowed.has(number) == (db.requests.row(number) is some(it) and it.is_loan_to(library_id))
  }

  claim every number: Int {
    lent.has(number) == (db.requests.row(number) is some(it) and it.is_loan_from(library_id))
  }

  Place {
    library_id,
    borrowed: db.requests.count_by(it => it.borrowed, library_id),
    lent: db.requests.count_by(it => it.lent, library_id),
  }
}

pub fn line_up(db: State, ask: Ask) -> List<Place> {
  // The line has every library that could lend, once each, and no others.
  claim every id: Text {
    could_lend(db, ask, id) == any place in result { place.library_id == id }
  }

  claim has_no_repeats(result)

  // Nobody is asked before a library that has borrowed more than they have, net of lending.
  claim every place in result { place == place_of(db, place.library_id) }
  claim every i in 0..result.size {
    every j in 0..i {
      result[j].borrowed + result[i].lent >= result[i].borrowed + result[j].lent
    }
  }

  // Of two with the same balance, the one that has lent less goes first, and then the one with the
  // lower id, which was added to the group first.
  claim every i in 0..result.size {
    every j in 0..i { settles_any_tie(result[j], result[i]) }
  }

  var line = List<Place>()
  ids = db.libraries.all().keys()
  for done, id in ids {
    invariant every place in line {
      any i in 0..done { ids[i] == place.library_id }
    }

    invariant every i in 0..line.size {
      every j in 0..i { line[j].library_id < line[i].library_id }
    }

    if id != ask.borrower_id and db.is_lending(id) and db.holds(id, ask) {
      line.push(place_of(db, id))
    }
  }

  // The sort is stable, so libraries that tie stay in the order that they were added.
  line.sort_by(place => (-place.balance(), place.lent))
  line
}

spec fn has_no_repeats(line: [Place]) -> Bool {
  every i in 0..line.size {
    every j in 0..i { line[j].library_id != line[i].library_id }
  }
}

spec fn settles_any_tie(ahead: Place, behind: Place) -> Bool {
  ahead.borrowed + behind.lent != behind.borrowed + ahead.lent
    or ahead.lent < behind.lent
    or (ahead.lent == behind.lent and ahead.library_id < behind.library_id)
}

spec fn could_lend(db: State, ask: Ask, id: Text) -> Bool {
  id != ask.borrower_id
    and db.libraries.row(id) is some(library)
    and library.is_lending
    and db.holdings.row((ask.journal_id, id)) is some(holding)
    and holding.volumes.has(ask.volume)
    and db.missing.row((ask.journal_id, id, ask.volume)) is none
}

// Returns a request that's on offer or waiting, or none if there's nobody to ask.
pub fn start(db: State, ask: Ask, person_id: Text?, now: Moment) -> Request? {
  claim every id: Text {
    if could_lend(db, ask, id) { result is not none }
  }

  line = line_up(db, ask)
  if line.is_empty() { return none }
  made = Entry { at: now, what: :requested, library_id: ask.borrower_id, person_id }
  var request = Request { ask, line, turn: none, stage: :waiting, history: [made] }
  pass_on(db, edit request, now)
  request
}

// A step as someone takes it.
pub data Move {
  step: Step,
  at: Moment,
  person_id: Text? = none,
  remark: Remark = "",
  due: time.Date? = none,
}

// access.stet decides who may make a move, and when.
pub fn advance(db: State, edit request: Request, move: Move) {
  due = if move.step.sets_due_date() { move.due } else { none }
  request.history.push(Entry {
    at: move.at,
    what: :took(move.step),
    library_id: if move.step.party is :borrower {
      request.ask.borrower_id
    } else {
      request.lender_id() else panic("only a borrower's step needs no lender")
    },
    person_id: move.person_id,
    remark: move.remark,
    due,
  })

  if due is not none { request.due = due }
  match outcome(move.step, request.stage) {
    :becomes(stage) => request.stage = stage
    :passes_on => pass_on(db, edit request, move.at)
    :not_now => panic("a step is only taken at its own stage")
  }
}

// For a request that's new, or whose turn has just ended.
fn pass_on(db: State, edit request: Request, now: Moment) {
  find_lender(db, edit request, now)
  if request.stage is :waiting {
    request.history.push(Entry {
      at: now,
      what: :began_waiting,
      library_id: request.ask.borrower_id,
    })
  }
}

// Offers the request to the highest library that's left in its line and can lend the volume now.
fn find_lender(db: State, edit request: Request, now: Moment) {
  claim request.ask == old request.ask and request.line == old request.line
  claim request.continues(old request.history) and request.due is none
  claim if request.turn is some(turn) {
    request.stage is :offered and is_ready(db, old request, turn)
  } else {
    request.stage is :waiting | :unfilled
  }

  // Nobody who could have lent it loses their turn.
  claim every turn in 0..request.line.size {
    if is_ready(db, old request, turn) { request.turn is some(given) and given <= turn }
  }

  // What it adds to the history is the desk's own doing.
  claim every i in (old request).history.size..request.history.size {
    request.history[i].what is not :requested | :took(_) and request.history[i].person_id is none
  }

  claim request.parties()
    == if request.lender_id() is some(lender_id) {
      (old request).parties() + [lender_id]
    } else {
      (old request).parties()
    }

  request.due = none
  var is_any_busy = false
  for turn in 0..request.line.size {
    invariant request.parties() == (old request).parties()

    library_id = copy request.line[turn].library_id
    if not request.is_left(library_id) { continue }
    what = on_reaching(db, library_id, request.ask) else {
      is_any_busy = true
      continue
    }

    request.history.push(Entry { at: now, what, library_id })
    if what is :offered {
      request = Request { ..request, turn, stage: :offered }
      return
    }
  }

  request = Request { ..request, turn: none, stage: if is_any_busy { :waiting } else { :unfilled } }
  if not is_any_busy {
    request.history.push(Entry { at: now, what: :ran_out, library_id: request.ask.borrower_id })
  }
}

spec fn is_ready(db: State, request: Request, turn: Int) -> Bool {
  request.line.get(turn) is some(place)
    and request.is_left(place.library_id)
    and db.holds(place.library_id, request.ask)
    and not db.is_busy(place.library_id, request.ask)
    and db.is_lending(place.library_id)
}

// Returns none if the library keeps its place.
fn on_reaching(db: State, library_id: Str, ask: Ask) -> Happening? {
  if not db.holds(library_id, ask) { return :no_longer_held }
  if db.is_busy(library_id, ask) { return none }
  if db.is_lending(library_id) { :offered } else { :not_lending }
}

// Saves a library's holdings of a journal, and moves on the requests that it can no longer fill.
pub fn set_holding(
  edit db: State,
  journal_id: Str,
  library_id: Str,
  holding: Holding?,
  now: Moment,
) {
  match holding {
    some(held) => db.holdings.put((journal_id, library_id), held)
    none => db.holdings.remove((journal_id, library_id))
  }

  follow_holdings(edit db, library_id, now)
}

pub fn mark_missing(edit db: State, library_id: Str, ask: Ask, now: Moment) {
  db.missing.put(ask.copy_at(library_id), now)
  follow_holdings(edit db, library_id, now)
}

// Any change to a library's holdings has to end with this.
pub fn follow_holdings(edit db: State, library_id: Str, now: Moment) {
  pass_on_stranded(edit db, library_id, now)
  wake_waiting(edit db, library_id, now)
}

fn pass_on_stranded(edit db: State, library_id: Str, now: Moment) {
  // It leaves alone every loan, and every offer that the library can still fill.
  claim every number: Int {
    if (old db).requests.row(number) is some(was)
        and (not was.is_offered_to(library_id) or db.holds(library_id, was.ask)) {
      identical(db.requests.row(number), some(was))
    }
  }

  numbers = db.requests.all_with_key(it => it.offered, library_id).keys()
  for done, number in numbers {
    invariant every i in done..numbers.size {
      identical(db.requests.row(numbers[i]), (old db).requests.row(numbers[i]))
    }

    // Any offer that the library still can't fill is among those that are yet to be looked at.
    invariant every other: Int {
      if db.requests.row(other) is some(offer) and offer.is_offered_to(library_id) {
        db.holds(library_id, offer.ask) or any i in done..numbers.size { numbers[i] == other }
      }
    }

    var request = db.requests.get(number) else panic("the index has just listed it")
    if request.is_offered_to(library_id) and not db.holds(library_id, request.ask) {
      request.history.push(Entry { at: now, what: :no_longer_held, library_id })
      pass_on(db, edit request, now)
      db.requests.put(number, request)
    }
  }
}

// Each request that's waiting for a copy that the library has got back, or no longer holds, looks
// again. The index gives the lowest number first.
pub fn wake_waiting(edit db: State, library_id: Str, now: Moment) {
  for number in db.requests.all_with_key(it => it.awaited, library_id).keys() {
    var request = db.requests.get(number) else panic("the index has just listed it")
    if db.holds(library_id, request.ask) and db.is_busy(library_id, request.ask) { continue }
    find_lender(db, edit request, now)
    db.requests.put(number, request)
  }
}
