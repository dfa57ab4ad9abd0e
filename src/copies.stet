// Facts about a library's copy of a volume. Those that a request's screen needs take just the table
// of requests, so privacy.stet can tell that they don't depend on any reader's name.
import fields
import time
import ./access
import ./access { Viewer }
import ./request { Ask, CopyId, Request, Requests }
import ./state { State }

// A page sends this back to clear the mark, so that an old screen can't clear a later one.
pub data Loss { volume: Int, at: Moment }

pub Loss is fields.Fields

// A copy that's busy or missing. It can be both, if an earlier release lent it twice.
pub data AbsentCopy {
  library_id: Text,
  library: Text,
  is_mine: Bool,
  volume: Int,
  is_busy: Bool,
  due: time.Date?,
  loss: Loss?,
}

// In order of library, and then of volume.
pub fn off_the_shelf(db: State, viewer: Viewer, journal_id: Str) -> List<AbsentCopy> {
  access.absent_copies(db, viewer, journal_id).map(id => AbsentCopy {
    library_id: id.1,
    library: db.library(id.1).name,
    is_mine: viewer.works_at(id.1),
    volume: id.2,
    is_busy: db.requests.count_by(it => it.busy, id) > 0,
    due: due_date(db.requests, id),
    loss: db.missing.get(id).map(at => Loss { volume: id.2, at }),
  })
}

// This is none if none of these libraries' copies has a due date.
pub fn earliest_due(requests: Requests, ask: Ask, library_ids: [Text]) -> time.Date? {
  library_ids.filter_map(id => due_date(requests, ask.copy_at(id))).min()
}

// An earlier release may have lent a copy twice, and then it's busy until the later date.
fn due_date(requests: Requests, id: CopyId) -> time.Date? {
  requests.all_with_key(it => it.busy, id).map(row => row.value().due).filter_map(it => it).max()
}

// The numbers of the requests that are waiting for the library's copy.
pub fn waiting_for(requests: Requests, library_id: Str, ask: Ask) -> List<Int> {
  claim every number: Int {
    result.has(number)
      == (requests.row(number) is some(it)
        and it.awaits(library_id)
        and it.ask.copy_at(library_id) == ask.copy_at(library_id))
  }

  requests
    .all_with_key(it => it.waiting, (ask.journal_id, ask.volume))
    .keys()
    .filter(number => requests.get(number)?.awaits(library_id) == true)
}

// Whether this is an offer of a copy that's on another loan, which an earlier release may have
// made.
pub fn is_held_up(requests: Requests, offer: Request) -> Bool {
  claim result
    == (offer.stage is :offered and any number: Int {
      requests.row(number) is some(loan)
        and loan.stage is :accepted | :received | :sent_back
        and loan.busy_copy() == offer.busy_copy()
    })

  id = offer.busy_copy() else return false
  offer.stage is :offered
    and requests.all_with_key(it => it.busy, id).values().any(it => it.stage is not :offered)
}
