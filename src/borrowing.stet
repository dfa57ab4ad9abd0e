// Asking for a volume.
import calls
import time
import server/backend { Now, ServerZone, User }
import ../share/volumes { Volume }
import ./access
import ./access { Viewer }
import ./request { Ask, Remark }
import ./routing
import ./state { State }
import ./summary { Present }

pub data Wanted {
  journal_id: Text,
  volume: Volume,
  needed_by: time.Date? = none,
  note: Remark = "",
}

// Returns the new request's number.
export mutation place(
  user: User,
  edit db: State,
  now: Now,
  zone: ServerZone,
  wanted: Wanted,
) -> Int {
  viewer = access.viewer(db, user)
  Wanted { journal_id, volume, needed_by, note } = wanted
  ask = Ask { borrower_id: viewer.own_library(), journal_id, volume, needed_by, note }
  title = copy access.journal(db, viewer, journal_id).title

  if needed_by is some(day) and day < Present(now, zone).today {
    fail calls.invalid("That date has already passed.", field: "needed_by")
  }

  if already_asked(db, viewer, ask) is some(number) {
    fail calls.invalid("Your library has already asked for this volume, in request {number}.")
  }

  request = routing.start(db, ask, user.id, now)
    else fail calls.invalid("No other library can lend volume {volume} of {title}.")
  db.add_request(request)
}

// Finds the library's request for the same volume, if it's still waiting for it or has it now.
fn already_asked(db: State, viewer: Viewer, ask: Ask) -> Int? {
  for (number, request) in access.own_open_requests(db, viewer) {
    if request.ask.is_same_volume(ask) and request.stage is not :sent_back { return number }
  }

  none
}
