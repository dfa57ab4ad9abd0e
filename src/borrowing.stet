// Asking for a volume.
import calls
import time
import server/backend { Now, ServerZone, User }
import ../share/volumes { Volume }
import ./access
import ./access { Viewer }
import ./copies
import ./readers
import ./request
import ./request { Ask }
import ./routing
import ./routing_proofs { saving_a_new_request }
import ./state { State }
import ./summary { Present }

pub type Remark = request.Remark
pub type ReaderName = request.ReaderName

pub data Candidate { library: Text, borrowed: Int, lent: Int, is_busy: Bool }

// `earliest_due` is among the copies that the request would wait for.
pub data Prospects {
  line: List<Candidate>,
  would_wait: Bool,
  waiting_count: Int,
  earliest_due: time.Date?,
  is_on_own_shelves: Bool,
  already_asked: Int?,
}

// What would happen if the user's library asked for this volume now.
export query prospects(user: User, db: State, journal_id: Text, volume: Volume) -> Prospects {
  viewer = access.viewer(db, user)
  ask = Ask { borrower_id: viewer.own_library(), journal_id, volume }
  line = routing.line_up(db, ask)
  library_ids = line.map(place => copy place.library_id)
  would_wait = not line.is_empty() and library_ids.all(id => db.is_busy(id, ask))
  Prospects {
    line: line.map(place => Candidate {
      library: db.library(place.library_id).name,
      borrowed: place.borrowed,
      lent: place.lent,
      is_busy: db.is_busy(place.library_id, ask),
    }),
    would_wait,
    waiting_count: db.requests.count_by(it => it.waiting, (journal_id, volume)),
    earliest_due: if would_wait {
      copies.earliest_due(db.requests, ask, library_ids)
    } else {
      none
    },
    is_on_own_shelves: db.holds(ask.borrower_id, ask),
    already_asked: already_asked(db, viewer, ask),
  }
}

pub data Wanted {
  borrower_id: Text,
  journal_id: Text,
  volume: Volume,
  needed_by: time.Date? = none,
  note: Remark = "",
  reader: ReaderName = "",
}

// Returns the new request's number.
export mutation place(
  user: User,
  edit db: State,
  now: Now,
  zone: ServerZone,
  wanted: Wanted,
) -> Int {
  // What's saved is a request for the volume that was asked for, by the library that asked.
  claim if succeeds {
    db.requests.row(result) is some(saved)
      and saved.ask.borrower_id == wanted.borrower_id
      and saved.ask.journal_id == wanted.journal_id
      and saved.ask.volume == wanted.volume
  }

  Wanted { borrower_id, journal_id, volume, needed_by, note, reader } = wanted
  viewer = access.acting_for(db, user, borrower_id)
  ask = Ask { borrower_id, journal_id, volume, needed_by, note }
  title = copy access.journal(db, viewer, journal_id).title

  if needed_by is some(day) and day < Present(now, zone).today {
    fail calls.invalid("That date has already passed.", field: "needed_by")
  }

  if already_asked(db, viewer, ask) is some(number) {
    fail calls.invalid("Your library has already asked for this volume, in request {number}.")
  }

  made = routing.start(db, ask, user.id, now)
    else fail calls.invalid("No other library can lend volume {volume} of {title}.")
  spec (before, saved) = (db, made)
  number = db.add_request(made)
  readers.remember(edit db, number, ask.borrower_id, reader)
  proof saving_a_new_request(before, db, number, saved)
  number
}

// Finds the library's request for the same volume, if it's still waiting for it or has it now.
fn already_asked(db: State, viewer: Viewer, ask: Ask) -> Int? {
  for (number, open) in access.own_open_requests(db, viewer) {
    if open.ask.is_same_volume(ask) and open.stage is not :sent_back { return number }
  }

  none
}
