// How a saved request may change. `State.rules` holds every change to these. They're written apart
// from routing.stet and the tables in share/steps.stet, so that a slip in one is caught by the
// other.
import ./request { CopyId, Request }
import ./state { State }

// Each change has to add to the history, since its length is how an old screen is recognized.
pub fn keeps_the_record(was: Request, now: Request) -> Bool {
  now.ask == was.ask
    and now.line == was.line
    and now.continues(was.history)
    and now.history.size > was.history.size
}

// This is true of a request and whatever it becomes, after any number of changes.
pub spec fn leads_to(was: Request, now: Request) -> Bool {
  now == was or keeps_the_record(was, now)
}

pub proof fn one_more_change(first: Request, was: Request, now: Request) {
  require leads_to(first, was) and keeps_the_record(was, now)

  claim leads_to(first, now)
}

// What a person does has their name on it, and what the desk does by itself has nobody's.
pub fn names_who_acted(was: Request?, now: Request, person_id: Text) -> Bool {
  kept = min(was?.history.size else 0, now.history.size)
  now.history[kept..].all(entry => match entry.what {
    :requested | :took(_) => entry.person_id == person_id
    :offered | :no_longer_held | :not_lending | :began_waiting | :ran_out => entry.person_id is none
  })
}

// Each library has just one turn, so with this a request can't be changed without end.
pub fn gets_somewhere(was: Request, now: Request) -> Bool {
  if now.turn != was.turn or now.stage != was.stage { return true }
  if now.stage is :waiting {
    return now.line.any(it => was.is_left(it.library_id) and not now.is_left(it.library_id))
  }

  now.due != was.due and was.due_date_changes() < now.due_date_changes() <= 20
}

// The library whose turn begins with this change, if there is one.
fn new_lender(was: Request?, now: Request) -> Text? {
  if was?.turn == now.turn { none } else { now.lender_id() }
}

pub fn gives_no_second_turn(was: Request, now: Request) -> Bool {
  lender_id = new_lender(was, now) else return true
  was.lender_id() != lender_id and not was.parties().has(lender_id)
}

// An offer goes to the highest library that's left in the line and could lend the volume now. A
// request only closes as unfilled once none is left.
pub fn jumps_over_nobody(db: State, was: Request?, now: Request) -> Bool {
  if now.stage is :unfilled {
    return now.line.all(place => not now.is_left(place.library_id))
  }

  (some(lender_id), some(turn)) = (new_lender(was, now), now.turn) else return true
  was?.is_left(lender_id) != false
    and db.is_lending(lender_id)
    and now.line[..turn].all(
      it => not now.is_left(it.library_id) or keeps_place(db, it.library_id, now)
    )
}

fn keeps_place(db: State, library_id: Str, request: Request) -> Bool {
  db.holds(library_id, request.ask) and db.is_busy(library_id, request.ask)
}

pub fn has_to_wait(db: State, request: Request) -> Bool {
  request.line.any(it => request.is_left(it.library_id))
    and request.line.all(
      it => not request.is_left(it.library_id) or keeps_place(db, it.library_id, request)
    )
}

// A library only leaves a line by getting its turn, or because it can't lend the volume. While its
// copy is busy, a pause doesn't cost it its place.
pub fn passes_over_fairly(db: State, was: Request?, now: Request) -> Bool {
  now.line.all(place => {
    id = place.library_id
    has_left = was?.is_left(id) != false and not now.is_left(id)
    not has_left
      or now.lender_id() == id
      or not db.holds(id, now.ask)
      or not (db.is_lending(id) or db.is_busy(id, now.ask))
  })
}

pub fn takes_a_free_copy(db: State, number: Int, was: Request?, now: Request) -> Bool {
  lender_id = new_lender(was, now) else return true
  db.requests.all_with_key(it => it.busy, now.ask.copy_at(lender_id)).keys().all(it => it == number)
}

// This also covers the requests that an earlier release let share a copy.
pub fn lends_a_copy_once(db: State, number: Int, was: Request, now: Request) -> Bool {
  (:offered, :accepted, some(id)) = (was.stage, now.stage, now.busy_copy()) else return true
  db.requests.all_with_key(it => it.busy, id).keys()
    .all(other => other == number or db.requests.get(other)?.stage is some(:offered))
}

pub fn overtakes_nobody(db: State, number: Int, was: Request?, now: Request) -> Bool {
  lender_id = new_lender(was, now) else return true
  db.waiting_for(lender_id, now.ask).all(other => other > number)
}

pub fn has_just_lost(before: State, after: State, id: CopyId) -> Bool {
  before.requests
    .all_with_key(it => it.busy, id)
    .keys()
    .any(number => after.requests.get(number)?.stage is some(:lost))
}

// A request's history says who may see it, so it mustn't name a library whose turn hasn't come.
pub fn opens_in_turn(was: Request?, now: Request) -> Bool {
  earlier = was?.parties() else [copy now.ask.borrower_id]
  lender_id = new_lender(was, now) else return now.parties() == earlier
  now.parties() == earlier + [lender_id]
}

// So a request is always open to the library whose turn it is.
pub proof fn lender_can_open(was: Request?, now: Request) {
  require opens_in_turn(was, now)
  require if was is some(earlier) {
    keeps_the_record(earlier, now) and earlier.is_open_to_its_lender()
  }

  claim now.is_open_to_its_lender()
}

// `workplace` and `is_coordinator` describe the person who is making the change.
pub fn is_theirs_to_change(
  was: Request,
  now: Request,
  workplace: Text?,
  is_coordinator: Bool,
) -> Bool {
  is_lender = workplace is not none and workplace == was.lender_id()
  is_borrower = workplace == was.ask.borrower_id
  if now.turn != was.turn or now.stage is :unfilled {
    return match (was.stage, now.stage) {
      (:offered | :accepted, :waiting | :offered | :unfilled) => is_lender or is_coordinator
      (:waiting, :offered | :unfilled) => true  // The desk does this, after anyone's change.
      else => false
    }
  }

  match (was.stage, now.stage) {
    (:offered, :accepted) | (:sent_back, :completed) => is_lender
    (:accepted, :accepted) | (:received, :received) => is_lender  // This is a new due date.
    (:waiting, :waiting) => true  // The desk has passed over a library.
    (:waiting | :offered, :canceled) | (:accepted, :received) | (:received, :sent_back) =>
      is_borrower
    (:accepted | :received | :sent_back, :lost) => is_coordinator
    else => false
  }
}
