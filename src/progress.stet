// Taking a step on a request, such as accepting it or recording that the volume has arrived.
import calls { Seen }
import time
import server/backend { Now, ServerZone, User }
import ../share/steps { Step }
import ./access
import ./readers
import ./request { Remark, Request }
import ./request_rules { leads_to }
import ./routing
import ./routing { Move }
import ./state { State }
import ./summary { Present, Version }

const has_moved_on =
  "This request has moved on since you saw it, so nothing was saved. Take another look at it."

export mutation take_step(
  user: User,
  edit db: State,
  now: Now,
  zone: ServerZone,
  seen: Seen<Version>,
  step: Step,
  remark: Remark = "",
  due: time.Date? = none,
) {
  // However old the screen is, a step is only taken on the request exactly as it was shown there.
  // So a coordinator can't skip a library that they didn't see, or one that has since answered.
  spec saved = (old db).requests.row(seen.value.number)
  claim every shown: Request {
    if succeeds
        and seen.value.is_of(shown)
        and saved is some(current)
        and leads_to(shown, current) {
      current == shown
    }
  }

  claim db.requests.differs_only_at((old db).requests, seen.value.number)

  number = seen.value.number
  var request = access.request_to_advance(db, access.viewer(db, user), number, step)
  seen.check_unchanged(Version(number, request), message: has_moved_on)
  if step.sets_due_date() { check_due_date(due, Present(now, zone).today) }

  routing.advance(db, edit request, Move { step, at: now, person_id: user.id, remark, due })
  readers.forget_if_done(edit db, number, request)
  db.requests.put(number, request)
}

fn check_due_date(due: time.Date?, today: time.Date) {
  day = due else fail calls.invalid("Choose the date that it's due back.", field: "due")
  if day < today {
    fail calls.invalid("That date has already passed.", field: "due")
  }
}
