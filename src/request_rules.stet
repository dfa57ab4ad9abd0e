// How a saved request may change. `State.rules` holds every change to these. They're written apart
// from the tables in share/steps.stet, so that a slip in one is caught by the other.
import ./request { Request }

// Each change has to add to the history, since its length is how an old screen is recognized.
pub fn keeps_the_record(was: Request, now: Request) -> Bool {
  now.ask == was.ask
    and now.line == was.line
    and now.turn >= was.turn
    and now.continues(was.history)
    and now.history.size > was.history.size
}

// This is true of a request and whatever it becomes, after any number of changes.
pub spec fn leads_to(was: Request, now: Request) -> Bool {
  now == was or keeps_the_record(was, now)
}

pub proof fn one_more_change(first: Request, was: Request, now: Request) {
  require leads_to(first, was) and keeps_the_record(was, now)

  claim leads_to(first, now)
}

// `workplace` and `is_coordinator` describe the person who is making the change.
pub fn is_theirs_to_change(
  was: Request,
  now: Request,
  workplace: Text?,
  is_coordinator: Bool,
) -> Bool {
  is_lender = workplace == was.lender_id()
  is_borrower = workplace == was.ask.borrower_id
  if now.turn != was.turn or now.stage is :unfilled {
    return match (was.stage, now.stage) {
      (:offered, :offered | :unfilled) => is_lender or is_coordinator
      (:accepted, :offered | :unfilled) => is_lender
      else => false
    }
  }

  match (was.stage, now.stage) {
    (:offered, :accepted) | (:sent_back, :completed) => is_lender
    (:accepted, :accepted) | (:received, :received) => is_lender  // This is a new due date.
    (:offered, :canceled) | (:accepted, :received) | (:received, :sent_back) => is_borrower
    (:accepted | :received | :sent_back, :lost) => is_coordinator
    else => false
  }
}
