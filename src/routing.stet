// Lines up the libraries that could fill a request, and moves the request along that line.
import time
import ../share/steps { Step, outcome }
import ./catalog { Holding }
import ./copies
import ./request { Ask, Entry, Happening, Place, Remark, Request }
import ./routing_proofs {
  found_it_free, has_got_somewhere, has_no_idle_waits, has_no_stranded_offers, has_searched,
  has_started, is_awaitable, is_by_the_desk, is_not_left_idle, is_out_of_it, is_stuck_at,
  none_kept_a_place, one_more_in_turn, one_more_move, only_moved_on, replacing, saving_a_search,
  stays_in_order, went_in_order, went_oldest_first,
}
import ./state { State }
import ./step_proofs {
  begins_no_idle_wait, frees_only_its_copy, marks_any_loss, moves_others_in_turn,
  search_still_stands, wakes_its_waiters, was_advanced,
}

pub fn place_of(db: State, library_id: Str) -> Place {
  claim result.library_id == library_id

  // Each count is of all the library's loans, and nothing else. The store counts up to 1 << 50.
  spec borrowed = db.requests.rows_with(it => it.borrowed, library_id)
  spec lent = db.requests.rows_with(it => it.lent, library_id)
  claim result.borrowed == min(borrowed.size(), 1 << 50)
  claim result.lent == min(lent.size(), 1 << 50)
  claim every number: Int {
    borrowed.has(number) == (db.requests.row(number) is some(it) and it.is_loan_to(library_id))
  }

  claim every number: Int {
    lent.has(number) == (db.requests.row(number) is some(it) and it.is_loan_from(library_id))
  }

  Place {
    library_id,
    borrowed: db.requests.count_by(it => it.borrowed, library_id),
    lent: db.requests.count_by(it => it.lent, library_id),
  }
}

pub fn line_up(db: State, ask: Ask) -> List<Place> {
  // The line has every library that could lend, once each, and no others.
  claim every id: Text {
    could_lend(db, ask, id) == any place in result { place.library_id == id }
  }

  claim has_no_repeats(result)

  // Nobody is asked before a library that has borrowed more than they have, net of lending.
  claim every place in result { place == place_of(db, place.library_id) }
  claim every i in 0..result.size {
    every j in 0..i {
      result[j].borrowed + result[i].lent >= result[i].borrowed + result[j].lent
    }
  }

  // Of two with the same balance, the one that has lent less goes first, and then the one with the
  // lower id, which was added to the group first.
  claim every i in 0..result.size {
    every j in 0..i { settles_any_tie(result[j], result[i]) }
  }

  var line = List<Place>()
  ids = db.libraries.all().keys()
  for done, id in ids {
    invariant every place in line {
      any i in 0..done { ids[i] == place.library_id }
    }

    invariant every i in 0..line.size {
      every j in 0..i { line[j].library_id < line[i].library_id }
    }

    if id != ask.borrower_id and db.is_lending(id) and db.holds(id, ask) {
      line.push(place_of(db, id))
    }
  }

  // The sort is stable, so libraries that tie stay in the order that they were added.
  line.sort_by(place => (-place.balance(), place.lent))
  line
}

spec fn has_no_repeats(line: [Place]) -> Bool {
  every i in 0..line.size {
    every j in 0..i { line[j].library_id != line[i].library_id }
  }
}

spec fn settles_any_tie(ahead: Place, behind: Place) -> Bool {
  ahead.borrowed + behind.lent != behind.borrowed + ahead.lent
    or ahead.lent < behind.lent
    or (ahead.lent == behind.lent and ahead.library_id < behind.library_id)
}

spec fn could_lend(db: State, ask: Ask, id: Text) -> Bool {
  id != ask.borrower_id
    and db.libraries.row(id) is some(library)
    and library.is_lending
    and db.holdings.row((ask.journal_id, id)) is some(holding)
    and holding.volumes.has(ask.volume)
    and db.missing.row((ask.journal_id, id, ask.volume)) is none
}

// Returns a request that's on offer or waiting, or none if there's nobody to ask.
pub fn start(db: State, ask: Ask, person_id: Text?, now: Moment) -> Request? {
  claim every id: Text {
    if could_lend(db, ask, id) { result is not none }
  }

  claim if result is some(made) { made.ask == ask and made.line == line_up(db, ask) }
  claim if result is some(made) { has_started(db, made) and found_it_free(db, made) }
  claim if result is some(made) {
    made.history.first() is some(entry)
      and entry.what is :requested
      and entry.person_id == person_id
      and is_by_the_desk(made, 1)
  }

  line = line_up(db, ask)
  if line.is_empty() { return none }
  made = Entry { at: now, what: :requested, library_id: ask.borrower_id, person_id }
  var request = Request { ask, line, turn: none, stage: :waiting, history: [made] }
  pass_on(db, edit request, now)
  request
}

// A step as someone takes it.
pub data Move {
  step: Step,
  at: Moment,
  person_id: Text? = none,
  remark: Remark = "",
  due: time.Date? = none,
}

// access.stet decides who may make a move, and when.
pub fn advance(db: State, edit request: Request, move: Move) {
  spec was = old request
  claim request.ask == was.ask and request.line == was.line and request.continues(was.history)
  claim request.history.get(was.history.size) is some(entry)
    and entry.what == :took(move.step)
    and entry.person_id == move.person_id
    and entry.remark == move.remark
    and is_by_the_desk(request, was.history.size + 1)
  claim match outcome(move.step, was.stage) {
    :becomes(stage) => request.stage == stage
      and request.turn == was.turn
      and request.parties() == was.parties()
      and (every id: Text { request.is_left(id) == was.is_left(id) })
    :passes_on => has_searched(was, request)
      and went_in_order(db, was, request)
      and found_it_free(db, request)
      and request.due is none
    :not_now => false
  }

  claim if move.step.sets_due_date() and move.due is not none { request.due == move.due }
  claim if move.step is :renew { request.due_date_changes() == was.due_date_changes() + 1 }

  due = if move.step.sets_due_date() { move.due } else { none }
  request.history.push(Entry {
    at: move.at,
    what: :took(move.step),
    library_id: if move.step.party is :borrower {
      request.ask.borrower_id
    } else {
      request.lender_id() else panic("only a borrower's step needs no lender")
    },
    person_id: move.person_id,
    remark: move.remark,
    due,
  })

  if due is not none { request.due = due }
  match outcome(move.step, request.stage) {
    :becomes(stage) => request.stage = stage
    :passes_on => pass_on(db, edit request, move.at)
    :not_now => panic("a step is only taken at its own stage")
  }
}

// For a request that's new, or whose turn has just ended.
fn pass_on(db: State, edit request: Request, now: Moment) {
  // The history already says how the last turn ended.
  proved require if request.lender_id() is some(id) { request.history.last()?.library_id == id }

  claim has_searched(old request, request) and request.due is none
  claim went_in_order(db, old request, request) and found_it_free(db, request)
  claim is_by_the_desk(request, (old request).history.size)

  request = Request { ..request, turn: none, stage: :waiting, due: none }
  find_lender(db, edit request, now)
  if request.stage is :waiting {
    request.add_desk_entry(:began_waiting, request.ask.borrower_id, now)
  }
}

// Offers the request to the highest library that's left in its line and can lend the volume now.
fn find_lender(db: State, edit request: Request, now: Moment) {
  proved require request.stage is :waiting

  claim has_searched(old request, request) and request.due == old request.due
  claim went_in_order(db, old request, request) and found_it_free(db, request)
  claim is_by_the_desk(request, (old request).history.size)

  for turn in 0..request.line.size {
    invariant request.stage is :waiting and has_searched(old request, request)
    invariant is_by_the_desk(request, (old request).history.size)
    invariant every id: Text {
      if (old request).is_left(id) and not request.is_left(id) { is_out_of_it(db, id, request.ask) }
    }

    invariant every i in 0..turn {
      if request.is_left(request.line[i].library_id) {
        is_awaitable(db, request.line[i].library_id, request.ask)
      }
    }

    library_id = copy request.line[turn].library_id
    if not request.is_left(library_id) { continue }
    what = on_reaching(db, library_id, request.ask) else continue
    request.add_desk_entry(what, library_id, now)
    if what is :offered {
      request = Request { ..request, turn, stage: :offered }
      return
    }
  }

  if not request.line.any(place => request.is_left(place.library_id)) {
    request.stage = :unfilled
    request.add_desk_entry(:ran_out, request.ask.borrower_id, now)
  }
}

// Returns none if the library keeps its place.
fn on_reaching(db: State, library_id: Str, ask: Ask) -> Happening? {
  if not db.holds(library_id, ask) { return :no_longer_held }
  if db.is_busy(library_id, ask) { return none }
  if db.is_lending(library_id) { :offered } else { :not_lending }
}

// Saves a library's holdings of a journal, and moves on the requests that it can no longer fill.
pub fn set_holding(
  edit db: State,
  journal_id: Str,
  library_id: Str,
  holding: Holding?,
  now: Moment,
) {
  match holding {
    some(held) => db.holdings.put((journal_id, library_id), held)
    none => db.holdings.remove((journal_id, library_id))
  }

  follow_holdings(edit db, library_id, now)
}

// Saves a request that has just been advanced, and moves on any others that needed its copy. A loss
// marks that copy missing.
pub fn save_step(edit db: State, number: Int, was: Request, request: Request, now: Moment) {
  proved require identical(db.requests.row(number), some(was))
  proved require was_advanced(db, was, request)

  // These are only for the proof of `progress.take_step`, which has what a user is promised.
  claim identical(db.requests.row(number), some(request))
  claim search_still_stands(old db, db, number, was, request)
  claim marks_any_loss(old db, db, was, request)
  claim frees_only_its_copy(old db, db, was, request)
  claim wakes_its_waiters(db, was, request)
  claim begins_no_idle_wait(old db, db, was)
  claim moves_others_in_turn(old db, db, number, was, request)

  spec first = db
  db.requests.put(number, request)
  proof replacing(first, db, number, was, request)
  proof if request.turn != was.turn { saving_a_search(first, db, number, was, request) }
  lender_id = was.lender_id() else return
  if request.stage is :lost {
    db.missing.put(was.ask.copy_at(lender_id), now)
    follow_holdings(edit db, lender_id, now)
  } else if not db.is_busy(lender_id, was.ask) {
    spec saved = db
    wake_waiting(edit db, lender_id, was.ask, now)
    proof if request.turn != was.turn { stays_in_order(saved, db, was, request) }
  }
}

// Any change to a library's holdings has to end with this.
pub fn follow_holdings(edit db: State, library_id: Str, now: Moment) {
  claim only_moved_on(old db, db, library_id) and went_oldest_first(old db, db, library_id)
  claim has_no_idle_waits(db, library_id) and has_no_stranded_offers(db, library_id)

  offers = db.requests.all_with_key(it => it.offered, library_id).keys()
  waiting = db.requests.all_with_key(it => it.awaited, library_id).keys()
  move_on(edit db, (offers + waiting).sorted(), library_id, now)
}

// This has to follow whatever frees one of a library's copies.
fn wake_waiting(edit db: State, library_id: Str, ask: Ask, now: Moment) {
  claim only_moved_on(old db, db, library_id) and went_oldest_first(old db, db, library_id)
  claim is_not_left_idle(db, ask.copy_at(library_id)) and none_kept_a_place(old db, db, library_id)
  claim every number: Int {
    identical(db.requests.row(number), (old db).requests.row(number))
      or (old db).requests.row(number)?.awaits(library_id) == true
  }

  waiting = copies.waiting_for(db.requests, library_id, ask)
  move_on(edit db, waiting.sorted(), library_id, now)
}

// Each of these requests that's stuck at the library looks for a lender, in turn.
fn move_on(edit db: State, numbers: [Int], library_id: Str, now: Moment) {
  proved require every i in 0..numbers.size {
    every j in 0..i { numbers[j] <= numbers[i] }
  }

  // Whoever waits for the same copy as one of these is among them.
  proved require every number in numbers {
    db.requests.row(number) is some(request) and every other: Int {
      if db.waits_for(other, request.ask.copy_at(library_id)) { numbers.has(other) }
    }
  }

  claim only_moved_on(old db, db, library_id) and went_oldest_first(old db, db, library_id)
  claim none_kept_a_place(old db, db, library_id)
  claim every number: Int {
    numbers.has(number) or identical(db.requests.row(number), (old db).requests.row(number))
  }

  claim every number in numbers {
    db.requests.row(number) is some(request) and not is_stuck_at(db, library_id, request)
  }

  for done, number in numbers {
    invariant only_moved_on(old db, db, library_id) and went_oldest_first(old db, db, library_id)
    invariant none_kept_a_place(old db, db, library_id)
    invariant every other: Int {
      numbers.has(other) or identical(db.requests.row(other), (old db).requests.row(other))
    }

    invariant every i in 0..done {
      db.requests.row(numbers[i]) is some(request) and not is_stuck_at(db, library_id, request)
    }

    var request = db.requests.get(number) else panic("the index has just listed it")
    if not is_stuck(db, library_id, request) { continue }
    spec (earlier, was) = (db, request)
    look_again(db, edit request, library_id, now)
    spec moved = request
    db.requests.put(number, request)
    proof one_more_move(old db, earlier, db, library_id, number, was, moved)
    proof one_more_in_turn(old db, earlier, db, library_id, number, was, moved)
  }
}

// Whether it's on offer to a library that can't fill it, or waiting for one with no reason to.
fn is_stuck(db: State, library_id: Str, request: Request) -> Bool {
  claim result == is_stuck_at(db, library_id, request)

  if request.is_offered_to(library_id) { return not db.holds(library_id, request.ask) }
  request.awaits(library_id)
    and not (db.holds(library_id, request.ask) and db.is_busy(library_id, request.ask))
}

// A stuck offer ends, and a waiting request goes down its line again.
fn look_again(db: State, edit request: Request, library_id: Str, now: Moment) {
  proved require is_stuck_at(db, library_id, request)

  claim has_searched(old request, request) and has_got_somewhere(old request, request)
  claim went_in_order(db, old request, request) and found_it_free(db, request)

  if request.stage is :waiting { return find_lender(db, edit request, now) }
  request.add_desk_entry(:no_longer_held, library_id, now)
  pass_on(db, edit request, now)
}
