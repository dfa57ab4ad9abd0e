// The words in which progress.stet makes its promises about a step. None of this runs.
import time
import server/backend { User }
import ../share/steps { Step }
import ./copies
import ./request { Remark, Request }
import ./request_rules { leads_to }
import ./state { State }
import ./summary { Version }

// Whichever earlier state of the request the screen was showing, it was this very one.
pub spec fn is_as_shown(seen: Version, current: Request) -> Bool {
  every shown: Request {
    if seen.is_of(shown) and leads_to(shown, current) { current == shown }
  }
}

// The rules keep every saved offer open to its lender, as `request_rules.lender_can_open` shows.
pub spec fn is_current_offer(seen: Version, saved: Request) -> Bool {
  saved.stage is :offered and saved.is_open_to_its_lender() and seen.is_of(saved)
}

pub spec fn is_their_turn(db: State, user: User, offer: Request) -> Bool {
  db.workplaces.row(user.id) == offer.lender_id()
}

// The copy isn't on another loan, and the date hasn't passed.
pub spec fn can_be_lent(db: State, offer: Request, due: time.Date?, today: time.Date) -> Bool {
  not copies.is_held_up(db.requests, offer) and due is some(day) and day >= today
}

// Accepting makes that library the lender. Declining, withdrawing or being skipped ends its turn,
// and leaves no loan or due date.
pub spec fn had_its_effect(was: Request, now: Request, step: Step, due: time.Date?) -> Bool {
  match step {
    :accept => now.stage is :accepted and now.turn == was.turn and now.due == due
    :decline | :withdraw | :skip => now.due is none
      and (now.stage is :waiting | :unfilled or (now.stage is :offered and now.turn != was.turn))
    else => now.turn == was.turn and now.stage is not :waiting | :offered | :unfilled
  }
}

// The step is the next thing in the history, with its note and the name of whoever took it.
pub spec fn is_recorded(
  was: Request,
  now: Request,
  step: Step,
  person_id: Text,
  remark: Remark,
) -> Bool {
  now.history.get(was.history.size) is some(entry)
    and entry.what == :took(step)
    and entry.person_id == person_id
    and entry.remark == remark
}

pub spec fn was_skipped(was: Request, now: Request, person_id: Text, remark: Remark) -> Bool {
  is_recorded(was, now, :skip, person_id, remark)
    and now.stage is :offered | :waiting | :unfilled
    and now.lender_id() != was.lender_id()
}
