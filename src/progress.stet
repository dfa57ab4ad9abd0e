// Taking a step on a request, such as accepting it or recording that the volume has arrived.
//
// Each mutation begins with what it promises a user, in the words of step_promises.stet. Then come
// the claims that only other proofs need, and then the code.
import calls { Seen }
import time
import server/backend { Now, ServerZone, User }
import ../share/steps { Step }
import ./access
import ./readers
import ./request { Remark }
import ./roles { Role }
import ./routing
import ./routing { Move }
import ./skip_all_proofs {
  are_all_offers, are_listed_one_way, is_one_of_skip_all, one_after_another, one_skip, only_skipped,
}
import ./state { State }
import ./step_promises {
  can_be_lent, had_its_effect, is_as_shown, is_current_offer, is_recorded, is_their_turn,
  was_skipped,
}
import ./step_proofs {
  changes_fairly, clears_what_it_marks, lends_no_copy_twice, marks_only_its_loss,
  names_only_its_taker, spares_the_rest,
}
import ./summary
import ./summary { Present, Version }

const has_moved_on =
  "This request has moved on since you saw it, so nothing was saved. Take another look at it."

export mutation take_step(
  user: User,
  edit db: State,
  now: Now,
  zone: ServerZone,
  seen: Seen<Version>,
  step: Step,
  remark: Remark = "",
  due: time.Date? = none,
) {
  spec saved = (old db).requests.row(seen.value.number)

  // Promised: however old the screen is, a step is only taken on the request as it was shown there.
  claim if succeeds and saved is some(current) { is_as_shown(seen.value, current) }

  // Promised: the library whose turn it is can always answer an offer, and nobody else can.
  claim if step is :accept | :decline
      and saved is some(offer)
      and is_current_offer(seen.value, offer) {
    succeeds
      == (is_their_turn(old db, user, offer)
        and (step is :decline or can_be_lent(old db, offer, due, Present(now, zone).today)))
  }

  // Promised: only a coordinator can skip a library, and they always can until the volume arrives.
  claim if step is :skip and saved is some(current) and seen.value.is_of(current) {
    succeeds == (current.stage is :offered | :accepted and user.role >= Role.coordinator.rank())
  }

  // Promised: the step does what it says, and the history has it, with their name and note.
  claim if succeeds and saved is some(was) {
    db.requests.row(seen.value.number) is some(changed) and had_its_effect(was, changed, step, due)
  }

  claim if succeeds and saved is some(was) {
    db.requests.row(seen.value.number) is some(changed)
      and is_recorded(was, changed, step, user.id, remark)
  }

  // The rest are only for the proofs of `State.rules` and `skip_all`.
  claim if succeeds { names_only_its_taker(old db, db, user.id) }
  claim spares_the_rest(old db, db, seen.value.number, step)
  claim marks_only_its_loss(old db, db, seen.value.number)
  claim clears_what_it_marks(old db, db)
  claim if succeeds { changes_fairly(old db, db, user) }
  claim if succeeds { lends_no_copy_twice(old db, db) }
  claim if succeeds and step is :skip { is_one_of_skip_all(old db, db, saved, user.id) }

  number = seen.value.number
  request = access.request_to_advance(db, access.viewer(db, user), number, step)
  seen.check_unchanged(Version(number, request), message: has_moved_on)
  if step.sets_due_date() { check_due_date(due, Present(now, zone).today) }
  if step is :renew and due == request.due {
    fail calls.invalid("It's already due on that date.", field: "due")
  }

  var advanced = copy request
  routing.advance(db, edit advanced, Move { step, at: now, person_id: user.id, remark, due })
  readers.forget_if_done(edit db, number, advanced)
  routing.save_step(edit db, number, request, advanced, now)
  proof if step is :skip and request.stage is :offered and request.lender_id() is some(id) {
    one_skip(old db, db, id, user.id, number, request, advanced)
  }
}

fn check_due_date(due: time.Date?, today: time.Date) {
  day = due else fail calls.invalid("Choose the date that it's due back.", field: "due")
  if day < today {
    fail calls.invalid("That date has already passed.", field: "due")
  }
}

const offers_have_changed = "This library's offers have changed since you saw them, so nothing was saved. Close this, and take another look."

// Skips a library on all of its unanswered offers, and returns how many that was. A mutation is one
// change to the store, so either every skip is saved or none is.
export mutation skip_all(
  user: User,
  edit db: State,
  now: Now,
  zone: ServerZone,
  library_id: Text,
  seen: Seen<List<Version>>,
  remark: Remark = "",
) -> Int {
  spec saved = (old db).requests
  spec is_coordinator = user.role >= Role.coordinator.rank()

  // Promised: a coordinator can always do this from an up-to-date screen, and nobody else ever can.
  claim succeeds == (is_coordinator and are_all_offers(saved, library_id, seen.value))
  claim if succeeds { result == seen.value.size }

  // Promised: each offer has moved on, and its history has the skip, with their name and note.
  claim every number: Int {
    if succeeds and saved.row(number) is some(offer) and offer.is_offered_to(library_id) {
      db.requests.row(number) is some(skipped) and was_skipped(offer, skipped, user.id, remark)
    }
  }

  // Promised: no loan or other library's offer is touched, and no library's lending is paused.
  claim identical(db, State { ..old db, requests: db.requests })
  claim every number: Int {
    identical(db.requests.row(number), saved.row(number))
      or (saved.row(number) is some(was)
        and (was.is_offered_to(library_id) or was.awaits(library_id)))
  }

  // This is only for the proof of `State.rules`.
  claim if succeeds { only_skipped(old db, db, library_id, user.id) }

  offers = summary.versions_on_offer(db, access.viewer(db, user), library_id)
  proof if are_all_offers(saved, library_id, seen.value) {
    are_listed_one_way(saved, library_id, offers, seen.value, min(offers.size, seen.value.size))
  }

  seen.check_unchanged(offers, message: offers_have_changed)
  for done, offer in offers {
    invariant identical(db, State { ..old db, requests: db.requests })
    invariant only_skipped(old db, db, library_id, user.id)
    invariant every i in 0..offers.size {
      saved.row(offers[i].number) is some(was)
        and db.requests.row(offers[i].number) is some(current)
        and if i < done {
          was_skipped(was, current, user.id, remark)
        } else {
          identical(current, was)
        }
    }

    spec earlier = db
    take_step(user, edit db, now, zone, Seen.of(offer), :skip, remark)
    proof one_after_another(old db, earlier, db, library_id, user.id)
  }

  offers.size
}
