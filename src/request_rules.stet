// How a saved request may change. `State.rules` holds every change to these. They're written apart
// from routing.stet and the tables in share/steps.stet, so that a slip in one is caught by the
// other. Their claims only join them to what routing_proofs.stet knows of a search.
import ./copies
import ./request { CopyId, Request }
import ./routing_proofs { has_kept_its_line, has_no_stranded_offers, has_searched, went_in_order }
import ./state { State }

// Each change has to add to the history, since its length is how an old screen is recognized.
pub fn keeps_the_record(was: Request, now: Request) -> Bool {
  now.ask == was.ask
    and now.line == was.line
    and now.continues(was.history)
    and now.history.size > was.history.size
}

// This is true of a request and whatever it becomes, after any number of changes.
pub spec fn leads_to(was: Request, now: Request) -> Bool {
  now == was or keeps_the_record(was, now)
}

pub proof fn one_more_change(first: Request, was: Request, now: Request) {
  require leads_to(first, was) and keeps_the_record(was, now)

  claim leads_to(first, now)
}

// What a person does has their name on it, and what the desk does by itself has nobody's.
pub fn names_who_acted(was: Request?, now: Request, person_id: Text) -> Bool {
  kept = min(was?.history.size else 0, now.history.size)
  now.history[kept..].all(entry => match entry.what {
    :requested | :took(_) => entry.person_id == person_id
    :offered | :no_longer_held | :not_lending | :began_waiting | :ran_out => entry.person_id is none
  })
}

// Each library has just one turn, so with this a request can't be changed without end.
pub fn gets_somewhere(was: Request, now: Request) -> Bool {
  if now.turn != was.turn or now.stage != was.stage { return true }
  if now.stage is :waiting {
    return now.line.any(it => was.is_left(it.library_id) and not now.is_left(it.library_id))
  }

  now.due != was.due and was.due_date_changes() < now.due_date_changes() <= 20
}

// The library whose turn begins with this change, if there is one.
fn new_lender(was: Request?, now: Request) -> Text? {
  if was?.turn == now.turn { none } else { now.lender_id() }
}

pub fn gives_no_second_turn(was: Request, now: Request) -> Bool {
  claim if has_searched(was, now) or now.turn == was.turn { result }

  lender_id = new_lender(was, now) else return true
  was.lender_id() != lender_id and not was.parties().has(lender_id)
}

// An offer goes to the highest library that's left in the line and could lend the volume now. A
// request only closes as unfilled once none is left.
pub fn jumps_over_nobody(db: State, was: Request?, now: Request) -> Bool {
  claim if went_in_order(db, was, now)
      and (if was is some(earlier) {
        has_searched(earlier, now)
      } else {
        now.stage is not :unfilled
      }) {
    result
  }

  claim if was is some(earlier) and has_kept_its_line(earlier, now) { result }

  if now.stage is :unfilled {
    return now.line.all(place => not now.is_left(place.library_id))
  }

  (some(lender_id), some(turn)) = (new_lender(was, now), now.turn) else return true
  was?.is_left(lender_id) != false
    and db.is_lending(lender_id)
    and now.line[..turn].all(
      it => not now.is_left(it.library_id) or keeps_place(db, it.library_id, now)
    )
}

fn keeps_place(db: State, library_id: Str, request: Request) -> Bool {
  db.holds(library_id, request.ask) and db.is_busy(library_id, request.ask)
}

// Some library is left in its line, and each that is has a busy copy.
pub fn has_to_wait(db: State, request: Request) -> Bool {
  claim every was: Request? {
    if request.stage is :waiting and went_in_order(db, was, request) { result }
  }

  claim if result {
    every id: Text {
      if request.awaits(id) { db.is_taken(request.ask.copy_at(id)) }
    }
  }

  request.line.any(it => request.is_left(it.library_id))
    and request.line.all(
      it => not request.is_left(it.library_id) or keeps_place(db, it.library_id, request)
    )
}

// A library only leaves a line by getting its turn, or because it can't lend the volume. While its
// copy is busy, a pause doesn't cost it its place.
pub fn passes_over_fairly(db: State, was: Request?, now: Request) -> Bool {
  claim if went_in_order(db, was, now) { result }
  claim if was is some(earlier) and has_kept_its_line(earlier, now) { result }

  now.line.all(place => {
    id = place.library_id
    has_left = was?.is_left(id) != false and not now.is_left(id)
    not has_left
      or now.lender_id() == id
      or not db.holds(id, now.ask)
      or not (db.is_lending(id) or db.is_busy(id, now.ask))
  })
}

// No other request has the copy that this one has just been offered.
pub fn takes_a_free_copy(db: State, number: Int, was: Request?, now: Request) -> Bool {
  claim result
    == if new_lender(was, now) is some(id) {
      every other: Int {
        other == number or not db.has_copy(other, now.ask.copy_at(id))
      }
    }

  lender_id = new_lender(was, now) else return true
  db.requests.all_with_key(it => it.busy, now.ask.copy_at(lender_id)).keys().all(it => it == number)
}

// This also covers the requests that an earlier release let share a copy.
pub fn lends_a_copy_once(db: State, number: Int, was: Request, now: Request) -> Bool {
  claim result
    == if was.stage is :offered and now.stage is :accepted and now.busy_copy() is some(id) {
      every other: Int {
        other == number
          or not db.has_copy(other, id)
          or db.requests.row(other)?.stage is some(:offered)
      }
    }

  (:offered, :accepted, some(id)) = (was.stage, now.stage, now.busy_copy()) else return true
  db.requests
    .all_with_key(it => it.busy, id)
    .keys()
    .all(other => other == number or db.requests.get(other)?.stage is some(:offered))
}

// No older request that was waiting for that copy is waiting for it still.
pub fn overtakes_nobody(
  before: State,
  after: State,
  number: Int,
  was: Request?,
  now: Request,
) -> Bool {
  claim result
    == if new_lender(was, now) is some(id) {
      every other: Int {
        other >= number
          or not before.waits_for(other, now.ask.copy_at(id))
          or not after.waits_for(other, now.ask.copy_at(id))
      }
    }

  lender_id = new_lender(was, now) else return true
  still_waiting = copies.waiting_for(after.requests, lender_id, now.ask)
  copies.waiting_for(before.requests, lender_id, now.ask)
    .all(other => other >= number or not still_waiting.has(other))
}

// `was` had the copy before the change.
pub fn leaves_no_wait_for_a_free_copy(db: State, was: Request) -> Bool {
  claim result
    == if was.busy_copy() is some(id) {
      db.is_taken(id) or every number: Int { not db.waits_for(number, id) }
    }

  (_, lender_id, _) = was.busy_copy() else return true
  db.is_busy(lender_id, was.ask) or copies.waiting_for(db.requests, lender_id, was.ask).is_empty()
}

pub fn holds_all_offered(db: State, library_id: Text) -> Bool {
  claim result == has_no_stranded_offers(db, library_id)

  offers = db.requests.all_with_key(it => it.offered, library_id).values()
  offers.all(offer => db.holds(library_id, offer.ask))
}

pub fn holds_all_awaited(db: State, journal_id: Text, library_id: Text) -> Bool {
  claim if (every number: Int {
    if db.requests.row(number) is some(it) and it.awaits(library_id) {
      db.holds(library_id, it.ask)
    }
  }) {
    result
  }

  waiting = db.requests.all_by(it => it.waiting).under(journal_id).values()
  waiting.all(it => not it.awaits(library_id) or db.holds(library_id, it.ask))
}

// Whether a request that had the copy has been closed as lost in this change.
pub fn has_just_lost(before: State, after: State, id: CopyId) -> Bool {
  claim result == any number: Int {
    before.has_copy(number, id) and after.requests.row(number)?.stage is some(:lost)
  }

  before.requests
    .all_with_key(it => it.busy, id)
    .keys()
    .any(number => after.requests.get(number)?.stage is some(:lost))
}

// A request's history says who may see it, so it mustn't name a library whose turn hasn't come.
pub fn opens_in_turn(was: Request?, now: Request) -> Bool {
  earlier = was?.parties() else [copy now.ask.borrower_id]
  lender_id = new_lender(was, now) else return now.parties() == earlier
  now.parties() == earlier + [lender_id]
}

// So a request is always open to the library whose turn it is.
pub proof fn lender_can_open(was: Request?, now: Request) {
  require opens_in_turn(was, now)
  require if was is some(earlier) {
    keeps_the_record(earlier, now) and earlier.is_open_to_its_lender()
  }

  claim now.is_open_to_its_lender()
}

// `workplace` and `is_coordinator` describe the person who is making the change.
pub fn is_theirs_to_change(
  was: Request,
  now: Request,
  workplace: Text?,
  is_coordinator: Bool,
) -> Bool {
  is_lender = workplace is not none and workplace == was.lender_id()
  is_borrower = workplace == was.ask.borrower_id
  if now.turn != was.turn or now.stage is :unfilled {
    return match (was.stage, now.stage) {
      (:offered | :accepted, :waiting | :offered | :unfilled) => is_lender or is_coordinator
      (:waiting, :offered | :unfilled) => true  // The desk does this, after anyone's change.
      else => false
    }
  }

  match (was.stage, now.stage) {
    (:offered, :accepted) | (:sent_back, :completed) => is_lender
    (:accepted, :accepted) | (:received, :received) => is_lender  // This is a new due date.
    (:waiting, :waiting) => true  // The desk has passed over a library.
    (:waiting | :offered, :canceled) | (:accepted, :received) | (:received, :sent_back) =>
      is_borrower
    (:accepted | :received | :sent_back, :lost) => is_coordinator
    else => false
  }
}
