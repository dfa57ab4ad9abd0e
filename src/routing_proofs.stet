// What routing.stet claims of its searches, from which `State.rules` is proved. None of this runs.
import ./request { Ask, CopyId, Request }
import ./request_rules { gets_somewhere }
import ./state { State }

// Whatever follows the first `size` entries of its history is the desk's own doing.
pub spec fn is_by_the_desk(request: Request, size: Int) -> Bool {
  every i in size..request.history.size {
    request.history[i].what is not :requested | :took(_) and request.history[i].person_id is none
  }
}

// There was no search, so the turn is where it was, and so is everyone in the line.
pub spec fn has_kept_its_line(was: Request, now: Request) -> Bool {
  now.turn == was.turn
    and now.stage is not :unfilled
    and every id: Text { now.is_left(id) == was.is_left(id) }
}

// A search from `was` led to `now`. This is all that can be said without the other requests.
pub spec fn has_searched(was: Request, now: Request) -> Bool {
  now.ask == was.ask
    and now.line == was.line
    and now.continues(was.history)
    and (every id: Text {
      if now.is_left(id) { was.is_left(id) }
    })
    and if now.lender_id() is some(id) {
      now.stage is :offered and was.is_left(id) and now.parties() == was.parties() + [id]
    } else {
      now.stage is :waiting | :unfilled and now.parties() == was.parties()
    }
}

// The search went down the line as it should have, given who holds and lends what in `db`.
pub spec fn went_in_order(db: State, was: Request?, now: Request) -> Bool {
  opaque

  (every place in now.line {
    if was?.is_left(place.library_id) != false and not now.is_left(place.library_id) {
      now.lender_id() == place.library_id or is_out_of_it(db, place.library_id, now.ask)
    }
  })
    and (every i in 0..(now.turn else now.line.size) {
      if now.is_left(now.line[i].library_id) { is_awaitable(db, now.line[i].library_id, now.ask) }
    })
    and if now.lender_id() is some(id) {
      db.holds(id, now.ask) and db.is_lending(id)
    } else {
      (now.stage is :waiting) == any place in now.line { now.is_left(place.library_id) }
    }
}

// The library is to be passed over.
pub spec fn is_out_of_it(db: State, library_id: Text, ask: Ask) -> Bool {
  not db.holds(library_id, ask)
    or not (db.is_lending(library_id) or db.is_taken(ask.copy_at(library_id)))
}

// The library is to keep its place.
pub spec fn is_awaitable(db: State, library_id: Text, ask: Ask) -> Bool {
  db.holds(library_id, ask) and db.is_taken(ask.copy_at(library_id))
}

pub spec fn found_it_free(db: State, now: Request) -> Bool {
  if now.lender_id() is some(id) { not db.is_taken(now.ask.copy_at(id)) }
}

// ## One request among the others

// No other request has its copy.
pub spec fn has_it_alone(db: State, number: Int, now: Request) -> Bool {
  if now.busy_copy() is some(id) {
    every other: Int { other == number or not db.has_copy(other, id) }
  }
}

pub spec fn has_same_catalog(db: State, later: State) -> Bool {
  identical(later.libraries, db.libraries)
    and identical(later.holdings, db.holdings)
    and identical(later.missing, db.missing)
}

// If the library holds the volume, its copy hasn't come free, or been offered during a pause.
pub spec fn is_no_freer(db: State, later: State, library_id: Text, ask: Ask) -> Bool {
  id = ask.copy_at(library_id)
  if db.holds(library_id, ask) {
    if db.is_taken(id) {
      later.is_taken(id)
    } else {
      db.is_lending(library_id) or not later.is_taken(id)
    }
  }
}

pub spec fn frees_nothing(db: State, later: State) -> Bool {
  has_same_catalog(db, later) and every id: Text {
    every ask: Ask { is_no_freer(db, later, id, ask) }
  }
}

// No other copy has come free, and a library that was to be passed over still is.
pub spec fn frees_only(db: State, later: State, freed: CopyId) -> Bool {
  has_same_catalog(db, later) and every id: Text {
    every ask: Ask {
      (ask.copy_at(id) == freed or is_no_freer(db, later, id, ask))
        and (is_out_of_it(later, id, ask) or not is_out_of_it(db, id, ask))
    }
  }
}

// A search stays right while other requests take free copies.
pub proof fn stays_in_order(db: State, later: State, was: Request?, now: Request) {
  require has_same_catalog(db, later) and went_in_order(db, was, now)
  require every id: Text {
    if now.is_left(id) or was?.is_left(id) != false { is_no_freer(db, later, id, now.ask) }
  }

  claim went_in_order(later, was, now)
}

// Whatever the routing has shown of `db` is true of `later` too.
pub spec fn routes_alike(db: State, later: State) -> Bool {
  (every id: Text {
    every ask: Ask { later.holds(id, ask) == db.holds(id, ask) }
  })
    and (every id: Text { later.is_lending(id) == db.is_lending(id) })
    and (every number: Int {
      every id: CopyId {
        later.has_copy(number, id) == db.has_copy(number, id)
          and later.waits_for(number, id) == db.waits_for(number, id)
      }
    })
    and (every id: CopyId { later.is_taken(id) == db.is_taken(id) })
    and every was: Request? {
      every now: Request {
        went_in_order(later, was, now) == went_in_order(db, was, now)
      }
    }
}

// The routing reads no other table.
pub proof fn leaving_the_routing(db: State, later: State) {
  require has_same_catalog(db, later) and identical(later.requests, db.requests)

  claim routes_alike(db, later)
}

// `later` is `db` with one request changed from `was` to `now`.
pub spec fn replaces(db: State, later: State, number: Int, was: Request?, now: Request) -> Bool {
  has_same_catalog(db, later)
    and later.requests.differs_only_at(db.requests, number)
    and identical(db.requests.row(number), was)
    and identical(later.requests.row(number), some(now))
}

pub proof fn replacing(db: State, later: State, number: Int, was: Request?, now: Request) {
  require replaces(db, later, number, was, now)

  claim every other: Int {
    every id: CopyId {
      other == number or later.has_copy(other, id) == db.has_copy(other, id)
    }
  }

  claim every id: CopyId {
    if now.busy_copy() == id { later.is_taken(id) }
  }

  claim every id: CopyId {
    if db.is_taken(id) { later.is_taken(id) or was?.busy_copy() == id }
  }

  claim every id: CopyId {
    if later.is_taken(id) { db.is_taken(id) or now.busy_copy() == id }
  }

  prove every other: Int {
    every id: CopyId {
      other == number or later.has_copy(other, id) == db.has_copy(other, id)
    }
  }

  prove every id: CopyId { db.has_copy(number, id) == (was?.busy_copy() == id) }
  prove every id: CopyId { later.has_copy(number, id) == (now.busy_copy() == id) }
}

pub proof fn saving_a_search(db: State, later: State, number: Int, was: Request, now: Request) {
  require replaces(db, later, number, was, now)
  require has_searched(was, now) and went_in_order(db, was, now) and found_it_free(db, now)

  claim every id: Text {
    every ask: Ask {
      was.busy_copy() == ask.copy_at(id) or is_no_freer(db, later, id, ask)
    }
  }

  claim went_in_order(later, was, now) and has_it_alone(later, number, now)

  replacing(db, later, number, was, now)
  prove every id: Text {
    every ask: Ask {
      was.busy_copy() == ask.copy_at(id) or is_no_freer(db, later, id, ask)
    }
  }

  stays_in_order(db, later, was, now)
}

// A new request has gone down its line, and its history names only its borrower and any lender.
pub spec fn has_started(db: State, made: Request) -> Bool {
  went_in_order(db, none, made)
    and if made.lender_id() is some(id) {
      made.stage is :offered and made.parties() == [made.ask.borrower_id, id]
    } else {
      made.stage is :waiting and made.parties() == [made.ask.borrower_id]
    }
}

pub proof fn saving_a_new_request(db: State, later: State, number: Int, made: Request) {
  require replaces(db, later, number, none, made)
    and has_started(db, made)
    and found_it_free(db, made)

  claim went_in_order(later, none, made) and has_it_alone(later, number, made)
  claim every id: CopyId {
    if db.is_taken(id) { later.is_taken(id) }
  }

  replacing(db, later, number, none, made)
  stays_in_order(db, later, none, made)
}

// ## The requests that were stuck at a library

pub spec fn is_stuck_at(db: State, library_id: Text, request: Request) -> Bool {
  (request.is_offered_to(library_id) and not db.holds(library_id, request.ask))
    or (request.awaits(library_id) and not is_awaitable(db, library_id, request.ask))
}

// The desk moved this request on, because of the library's copy.
pub spec fn was_moved_on(
  db: State,
  number: Int,
  library_id: Text,
  was: Request,
  now: Request,
) -> Bool {
  (was.awaits(library_id) or (was.is_offered_to(library_id) and not db.holds(library_id, was.ask)))
    and has_searched(was, now)
    and has_got_somewhere(was, now)
    and went_in_order(db, was, now)
    and has_it_alone(db, number, now)
}

// The request has gone past this library, and left it in the line.
pub spec fn keeps_a_place_for(request: Request, library_id: Text) -> Bool {
  request.is_left(library_id) and any i in 0..(request.turn else request.line.size) {
    request.line[i].library_id == library_id
  }
}

// None of the requests that have changed is keeping a place for the library.
pub spec fn none_kept_a_place(first: State, db: State, library_id: Text) -> Bool {
  opaque

  every number: Int {
    identical(db.requests.row(number), first.requests.row(number))
      or (db.requests.row(number) is some(now) and not keeps_a_place_for(now, library_id))
  }
}

pub spec fn has_got_somewhere(was: Request, now: Request) -> Bool {
  now.history.size > was.history.size
    and is_by_the_desk(now, was.history.size)
    and gets_somewhere(was, now)
}

pub spec fn only_moved_on(first: State, db: State, library_id: Text) -> Bool {
  frees_nothing(first, db) and every number: Int {
    identical(db.requests.row(number), first.requests.row(number))
      or (first.requests.row(number) is some(was)
        and db.requests.row(number) is some(now)
        and was_moved_on(db, number, library_id, was, now))
  }
}

proof fn is_no_longer_stuck(db: State, library_id: Text, was: Request, now: Request) {
  require has_searched(was, now) and went_in_order(db, was, now)

  claim not is_stuck_at(db, library_id, now)
}

proof fn stays_moved_on(
  db: State,
  later: State,
  number: Int,
  was: Request,
  now: Request,
  library_id: Text,
  other: Int,
  others_was: Request,
  others_now: Request,
) {
  require replaces(db, later, number, was, now)
    and frees_nothing(db, later)
    and found_it_free(db, now)
  require other != number and identical(db.requests.row(other), some(others_now))
  require was_moved_on(db, other, library_id, others_was, others_now)

  claim was_moved_on(later, other, library_id, others_was, others_now)

  replacing(db, later, number, was, now)
  stays_in_order(db, later, others_was, others_now)
  prove if others_now.busy_copy() is some(id) { db.has_copy(other, id) }
}

// One pass of `routing.move_on`, which began at `first`, takes `db` to `later`.
pub proof fn one_more_move(
  first: State,
  db: State,
  later: State,
  library_id: Text,
  number: Int,
  was: Request,
  now: Request,
) {
  require only_moved_on(first, db, library_id) and replaces(db, later, number, was, now)
  require is_stuck_at(db, library_id, was) and has_got_somewhere(was, now)
  require has_searched(was, now) and went_in_order(db, was, now) and found_it_free(db, now)

  claim only_moved_on(first, later, library_id)
  claim not is_stuck_at(later, library_id, now)
  claim every other: Request {
    is_stuck_at(db, library_id, other) or not is_stuck_at(later, library_id, other)
  }

  if first.requests.row(number) is some(original)
      and was_moved_on(db, number, library_id, original, was) {
    is_no_longer_stuck(db, library_id, original, was)
  }

  prove identical(first.requests.row(number), some(was))
  saving_a_search(db, later, number, was, now)
  is_no_longer_stuck(later, library_id, was, now)
  prove frees_nothing(db, later)
  prove frees_nothing(first, later)
  prove was_moved_on(later, number, library_id, was, now)
  prove every other: Int {
    other == number
      or identical(db.requests.row(other), first.requests.row(other))
      or (first.requests.row(other) is some(original)
        and db.requests.row(other) is some(moved)
        and was_moved_on(later, other, library_id, original, moved))
  } by {
    if other != number
        and first.requests.row(other) is some(original)
        and db.requests.row(other) is some(moved)
        and was_moved_on(db, other, library_id, original, moved) {
      stays_moved_on(db, later, number, was, now, library_id, other, original, moved)
    }
  }
}

// Every request that's still waiting for one of the library's copies has to.
pub spec fn has_no_idle_waits(db: State, library_id: Text) -> Bool {
  every number: Int {
    if db.requests.row(number) is some(request) and request.awaits(library_id) {
      is_awaitable(db, library_id, request.ask)
    }
  }
}

// The copy is busy, or nobody is waiting for it.
pub spec fn is_not_left_idle(db: State, id: CopyId) -> Bool {
  db.is_taken(id) or every number: Int { not db.waits_for(number, id) }
}

pub spec fn has_no_stranded_offers(db: State, library_id: Text) -> Bool {
  every number: Int {
    if db.requests.row(number) is some(request) and request.is_offered_to(library_id) {
      db.holds(library_id, request.ask)
    }
  }
}

// ## Oldest first
// The rule is `request_rules.overtakes_nobody`. Proofs reach it in two forms:
// - `kept_its_turn` is what a whole change claims of each request, whichever copies it freed.
// - `went_oldest_first` is the stronger form that `routing.move_on` needs for its loop. That begins
//   after one library's copies have come free, when "free all along" would let anyone have them.

// Its copy was free all along, or no older request is still waiting for it.
pub spec fn kept_its_turn(first: State, db: State, number: Int, now: Request) -> Bool {
  if now.busy_copy() is some(id) { not first.is_taken(id) or no_older_one_waits(db, number, id) }
}

// Whoever got one of the library's copies left no older request waiting for it. Any other copy that
// was taken had been free all along.
pub spec fn went_oldest_first(first: State, db: State, library_id: Text) -> Bool {
  every number: Int {
    if not identical(db.requests.row(number), first.requests.row(number))
        and db.requests.row(number)?.busy_copy() is some(id) {
      if id.1 == library_id { no_older_one_waits(db, number, id) } else { not first.is_taken(id) }
    }
  }
}

spec fn no_older_one_waits(db: State, number: Int, id: CopyId) -> Bool {
  every other: Int { other >= number or not db.waits_for(other, id) }
}

pub proof fn one_more_in_turn(
  first: State,
  db: State,
  later: State,
  library_id: Text,
  number: Int,
  was: Request,
  now: Request,
) {
  require went_oldest_first(first, db, library_id) and frees_nothing(first, db)
  require replaces(db, later, number, was, now) and is_stuck_at(db, library_id, was)
  require has_searched(was, now) and went_in_order(db, was, now) and found_it_free(db, now)
  require every other: Int {
    if other < number and db.waits_for(other, was.ask.copy_at(library_id)) {
      is_awaitable(db, library_id, was.ask)
    }
  }

  claim went_oldest_first(first, later, library_id)

  prove every other: Int {
    every id: CopyId {
      if id.1 == library_id and later.waits_for(other, id) { db.waits_for(other, id) }
    }
  }

  prove if now.lender_id() is some(id) { is_no_freer(first, db, id, now.ask) }
}

// ## After a change to holdings

// A request that was moved on went down its line in order, and was only offered a copy that's held,
// and that it was next in line for.
pub spec fn moves_all_in_turn(first: State, db: State) -> Bool {
  every number: Int {
    identical(db.requests.row(number), first.requests.row(number))
      or (db.requests.row(number) is some(moved)
        and went_in_order(db, first.requests.row(number), moved)
        and (if moved.lender_id() is some(id) {
          db.holds(id, moved.ask) and moved.stage is :offered
        })
        and kept_its_turn(first, db, number, moved))
  }
}
