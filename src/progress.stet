// Taking a step on a request, such as accepting it or recording that the volume has arrived.
import calls { Seen }
import time
import server/backend { Now, ServerZone, User }
import ../share/steps { Step }
import ./access
import ./copies
import ./readers
import ./request { CopyId, Remark, Request }
import ./request_rules { is_theirs_to_change, leads_to, names_who_acted }
import ./roles { Role }
import ./routing
import ./routing { Move }
import ./routing_proofs { has_it_alone, has_kept_its_line, has_searched, went_in_order }
import ./skip_all_proofs {
  are_all_offers, are_listed_one_way, one_after_another, one_skip, only_skipped,
}
import ./state { State }
import ./summary
import ./summary { Present, Version }

const has_moved_on =
  "This request has moved on since you saw it, so nothing was saved. Take another look at it."

export mutation take_step(
  user: User,
  edit db: State,
  now: Now,
  zone: ServerZone,
  seen: Seen<Version>,
  step: Step,
  remark: Remark = "",
  due: time.Date? = none,
) {
  // However old the screen is, a step is only taken on the request exactly as it was shown there.
  // So a coordinator can't skip a library that they didn't see, or one that has since taken a step.
  spec saved = (old db).requests.row(seen.value.number)
  claim every shown: Request {
    if succeeds
        and seen.value.is_of(shown)
        and saved is some(current)
        and leads_to(shown, current) {
      current == shown
    }
  }

  // From a screen that's up to date, the library whose turn it is can always answer an offer. It
  // can accept unless its copy is on another loan.
  claim if saved is some(offer)
      and offer.stage is :offered
      and offer.is_open_to_its_lender()
      and seen.value.is_of(offer) {
    is_its_turn = (old db).workplaces.row(user.id) == offer.lender_id()
    match step {
      :accept => succeeds
        == (is_its_turn
          and not copies.is_held_up((old db).requests, offer)
          and due is some(day)
          and day >= Present(now, zone).today)
      :decline => succeeds == is_its_turn
      else => true
    }
  }

  // No library can hold a request up. Until the volume has arrived, a coordinator can always skip
  // it. Nobody else can, and nobody can afterward.
  claim if step is :skip and saved is some(current) and seen.value.is_of(current) {
    succeeds == (current.stage is :offered | :accepted and user.role >= Role.coordinator.rank())
  }

  // Accepting makes that library the lender. Declining, withdrawing or being skipped ends its turn,
  // and leaves no loan or due date.
  claim if succeeds and saved is some(was) {
    db.requests.row(seen.value.number) is some(changed) and match step {
      :accept => changed.stage is :accepted and changed.turn == was.turn and changed.due == due
      :decline | :withdraw | :skip => changed.due is none
        and (changed.stage is :waiting | :unfilled
          or (changed.stage is :offered and changed.turn != was.turn))
      else => changed.turn == was.turn and changed.stage is not :waiting | :offered | :unfilled
    }
  }

  // The step is the next thing in the history, with its note and the name of whoever took it.
  claim if succeeds and saved is some(was) {
    db.requests.row(seen.value.number)?.history.get(was.history.size) is some(entry)
      and entry.what == :took(step)
      and entry.person_id == user.id
      and entry.remark == remark
  }

  // Nothing else that it adds to any history names anyone.
  claim if succeeds {
    every other: Int {
      if db.requests.row(other) is some(changed) {
        names_who_acted((old db).requests.row(other), changed, user.id)
      }
    }
  }

  // The only other requests that change are those that were waiting for its lender, and after a
  // loss, an offer of a copy that its lender doesn't hold.
  claim every other: Int {
    other == seen.value.number
      or identical(db.requests.row(other), (old db).requests.row(other))
      or (saved?.lender_id() is some(id)
        and (old db).requests.row(other) is some(was)
        and (was.awaits(id)
          or (step is :write_off and was.is_offered_to(id) and not db.holds(id, was.ask))))
  }

  // The only copy that a step can mark is its own, by closing the loan as lost. It clears no mark.
  claim every id: CopyId {
    identical(db.missing.row(id), (old db).missing.row(id))
      or (db.missing.row(id) is not none
        and (old db).has_copy(seen.value.number, id)
        and db.requests.row(seen.value.number)?.stage is some(:lost))
  }

  // Nothing is left on offer or waiting for a copy that it marks.
  claim every id: CopyId {
    identical(db.missing.row(id), (old db).missing.row(id)) or every other: Int {
      not db.waits_for(other, id)
        and not (db.has_copy(other, id) and db.requests.row(other)?.stage is some(:offered))
    }
  }

  // Whatever changes was theirs to change, and any search for a lender went down the line in order,
  // to a copy that no other request has.
  spec workplace = (old db).workplaces.row(user.id)
  spec is_coordinator = user.role >= Role.coordinator.rank()
  claim if succeeds {
    every other: Int {
      identical(db.requests.row(other), (old db).requests.row(other))
        or ((old db).requests.row(other) is some(was)
          and db.requests.row(other) is some(changed)
          and is_theirs_to_change(was, changed, workplace, is_coordinator)
          and (has_kept_its_line(was, changed)
            or (has_searched(was, changed)
              and went_in_order(db, was, changed)
              and has_it_alone(db, other, changed))))
    }
  }

  // This is what `skip_all` needs to know of each of its skips.
  claim if succeeds and step is :skip and saved is some(offer) and offer.stage is :offered {
    identical(db, State { ..old db, requests: db.requests })
      and offer.lender_id() is some(id)
      and only_skipped(old db, db, id, user.id)
  }

  number = seen.value.number
  request = access.request_to_advance(db, access.viewer(db, user), number, step)
  seen.check_unchanged(Version(number, request), message: has_moved_on)
  if step.sets_due_date() { check_due_date(due, Present(now, zone).today) }
  if step is :renew and due == request.due {
    fail calls.invalid("It's already due on that date.", field: "due")
  }

  var advanced = copy request
  routing.advance(db, edit advanced, Move { step, at: now, person_id: user.id, remark, due })
  readers.forget_if_done(edit db, number, advanced)
  routing.save_step(edit db, number, request, advanced, now)
  proof if step is :skip and request.stage is :offered and request.lender_id() is some(id) {
    one_skip(old db, db, id, user.id, number, request, advanced)
  }
}

fn check_due_date(due: time.Date?, today: time.Date) {
  day = due else fail calls.invalid("Choose the date that it's due back.", field: "due")
  if day < today {
    fail calls.invalid("That date has already passed.", field: "due")
  }
}

const offers_have_changed = "This library's offers have changed since you saw them, so nothing was saved. Close this, and take another look."

// Skips a library on all of its unanswered offers, and returns how many that was. A mutation is one
// change to the store, so either every skip is saved or none is.
export mutation skip_all(
  user: User,
  edit db: State,
  now: Now,
  zone: ServerZone,
  library_id: Text,
  seen: Seen<List<Version>>,
  remark: Remark = "",
) -> Int {
  // A coordinator can always do this from a screen that's up to date, and nobody else ever can.
  spec saved = (old db).requests
  spec is_coordinator = user.role >= Role.coordinator.rank()
  claim succeeds == (is_coordinator and are_all_offers(saved, library_id, seen.value))
  claim if succeeds { result == seen.value.size }

  // Each offer has moved on, and the skip is next in its history, with their name and note.
  claim every number: Int {
    if succeeds and saved.row(number) is some(offer) and offer.is_offered_to(library_id) {
      db.requests.row(number) is some(skipped) and was_skipped(offer, skipped, user.id, remark)
    }
  }

  // No loan or other library's offer is touched, and no library's lending is paused.
  claim identical(db, State { ..old db, requests: db.requests })
  claim every number: Int {
    identical(db.requests.row(number), saved.row(number))
      or (saved.row(number) is some(was)
        and (was.is_offered_to(library_id) or was.awaits(library_id)))
  }

  claim if succeeds { only_skipped(old db, db, library_id, user.id) }

  offers = summary.versions_on_offer(db, access.viewer(db, user), library_id)
  proof if are_all_offers(saved, library_id, seen.value) {
    are_listed_one_way(saved, library_id, offers, seen.value, min(offers.size, seen.value.size))
  }

  seen.check_unchanged(offers, message: offers_have_changed)
  for done, offer in offers {
    invariant identical(db, State { ..old db, requests: db.requests })
    invariant only_skipped(old db, db, library_id, user.id)
    invariant every i in 0..offers.size {
      saved.row(offers[i].number) is some(was)
        and db.requests.row(offers[i].number) is some(current)
        and if i < done {
          was_skipped(was, current, user.id, remark)
        } else {
          identical(current, was)
        }
    }

    spec earlier = db
    take_step(user, edit db, now, zone, Seen.of(offer), :skip, remark)
    proof one_after_another(old db, earlier, db, library_id, user.id)
  }

  offers.size
}

spec fn was_skipped(was: Request, now: Request, person_id: Text, remark: Remark) -> Bool {
  now.history.get(was.history.size) is some(entry)
    and entry.what == :took(:skip)
    and entry.person_id == person_id
    and entry.remark == remark
    and now.stage is :offered | :waiting | :unfilled
    and now.lender_id() != was.lender_id()
}
