// Why any number of skips of one library, saved as one change, keep `State.rules`. Those compare
// the start of a change with its end, so a later skip mustn't spoil an earlier one. None of this
// runs.
import ./request { Ask, CopyId, Request, Requests }
import ./request_rules { gets_somewhere, names_who_acted }
import ./routing_proofs {
  found_it_free, frees_only, has_it_alone, has_same_catalog, has_searched, is_no_freer,
  is_not_left_idle, is_out_of_it, keeps_a_place_for, kept_its_turn, none_kept_a_place, was_moved_on,
  went_in_order,
}
import ./state { State }
import ./summary { Version }

// These are all of the library's unanswered offers, as they now are, lowest number first.
pub spec fn are_all_offers(requests: Requests, library_id: Text, versions: [Version]) -> Bool {
  (every number: Int {
    (requests.row(number)?.is_offered_to(library_id) == true)
      == any version in versions { version.number == number }
  })
    and (every version in versions {
      requests.row(version.number) is some(offer) and version.is_of(offer)
    })
    and every i in 0..versions.size {
      every j in 0..i { versions[j].number < versions[i].number }
    }
}

// Two such lists agree on their first `count` offers, and so throughout.
pub proof fn are_listed_one_way(
  requests: Requests,
  library_id: Text,
  these: [Version],
  those: [Version],
  count: Int,
) {
  require are_all_offers(requests, library_id, these)
    and are_all_offers(requests, library_id, those)
  require 0 <= count <= min(these.size, those.size)

  claim every i in 0..count { these[i] == those[i] }
  claim if count == min(these.size, those.size) { these == those }

  if count > 0 {
    are_listed_one_way(requests, library_id, these, those, count - 1)
  }
}

// Only this library's copies have come free, and a library that was to be passed over still is.
spec fn frees_only_at(first: State, db: State, library_id: Text) -> Bool {
  has_same_catalog(first, db) and every id: Text {
    every ask: Ask {
      (id == library_id or is_no_freer(first, db, id, ask))
        and (is_out_of_it(db, id, ask) or not is_out_of_it(first, id, ask))
    }
  }
}

// The request was skipped at the library, or was waiting for a copy that a skip freed.
spec fn was_passed_on(library_id: Text, person_id: Text, was: Request, now: Request) -> Bool {
  (was.is_offered_to(library_id) or was.awaits(library_id))
    and has_searched(was, now)
    and now.history.size > was.history.size
    and gets_somewhere(was, now)
    and names_who_acted(was, now, person_id)
    and not keeps_a_place_for(now, library_id)
}

// This person's skips of the library have taken `first` to `db`.
pub spec fn only_skipped(first: State, db: State, library_id: Text, person_id: Text) -> Bool {
  frees_only_at(first, db, library_id)
    and (every id: CopyId {
      if first.is_taken(id) { is_not_left_idle(db, id) }
    })
    and every number: Int {
      identical(db.requests.row(number), first.requests.row(number))
        or (first.requests.row(number) is some(was)
          and db.requests.row(number) is some(now)
          and was_passed_on(library_id, person_id, was, now)
          and went_in_order(db, was, now)
          and has_it_alone(db, number, now)
          and kept_its_turn(first, db, number, now))
    }
}

// What `skip_all` needs to know of each skip, if `saved` was an unanswered offer.
pub spec fn is_one_of_skip_all(db: State, later: State, saved: Request?, person_id: Text) -> Bool {
  if saved is some(offer) and offer.stage is :offered {
    identical(later, State { ..db, requests: later.requests })
      and offer.lender_id() is some(id)
      and only_skipped(db, later, id, person_id)
  }
}

// What `routing.save_step` claims is enough for a single skip.
pub proof fn one_skip(
  db: State,
  later: State,
  library_id: Text,
  person_id: Text,
  number: Int,
  was: Request,
  now: Request,
) {
  require identical(db.requests.row(number), some(was)) and was.is_offered_to(library_id)
  require identical(later.requests.row(number), some(now))
  require was_passed_on(library_id, person_id, was, now) and went_in_order(later, was, now)
  require has_it_alone(later, number, now) and found_it_free(db, now)
  require frees_only(db, later, was.ask.copy_at(library_id))
    and is_not_left_idle(later, was.ask.copy_at(library_id))
    and none_kept_a_place(db, later, library_id)
  require every other: Int {
    other == number
      or identical(later.requests.row(other), db.requests.row(other))
      or (db.requests.row(other) is some(waiting)
        and later.requests.row(other) is some(moved)
        and waiting.awaits(library_id)
        and was_moved_on(later, other, library_id, waiting, moved)
        and kept_its_turn(db, later, other, moved))
  }

  claim only_skipped(db, later, library_id, person_id)
}

// No request is changed twice, so two runs of skips make one.
pub proof fn one_after_another(
  first: State,
  db: State,
  later: State,
  library_id: Text,
  person_id: Text,
) {
  require only_skipped(first, db, library_id, person_id)
  require only_skipped(db, later, library_id, person_id)
  require every number: Int {
    identical(db.requests.row(number), first.requests.row(number))
      or identical(later.requests.row(number), db.requests.row(number))
  }

  claim only_skipped(first, later, library_id, person_id)
}
