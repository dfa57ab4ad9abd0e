// What `progress.take_step` and `routing.save_step` claim only so that other proofs can use it.
// `db` is the data before the step on request `number`, and `later` is the data after. None of this
// runs.
import server/backend { User }
import ../share/steps { Step }
import ./request { CopyId, Request }
import ./request_rules { is_theirs_to_change, names_who_acted }
import ./roles { Role }
import ./routing_proofs {
  found_it_free, frees_only, has_it_alone, has_kept_its_line, has_no_idle_waits,
  has_no_stranded_offers, has_searched, is_not_left_idle, kept_its_turn, none_kept_a_place,
  was_moved_on, went_in_order,
}
import ./state { State }

// ## What `State.rules` and `skip_all` need to know of `take_step`

// The step names its person, and nothing else that's added to any history names anyone.
pub spec fn names_only_its_taker(db: State, later: State, person_id: Text) -> Bool {
  every number: Int {
    if later.requests.row(number) is some(changed) {
      names_who_acted(db.requests.row(number), changed, person_id)
    }
  }
}

// The only other requests that change are those that were waiting for its lender, and after a loss,
// an offer of a copy that its lender doesn't hold.
pub spec fn spares_the_rest(db: State, later: State, number: Int, step: Step) -> Bool {
  every other: Int {
    other == number
      or identical(later.requests.row(other), db.requests.row(other))
      or (db.requests.row(number)?.lender_id() is some(id)
        and db.requests.row(other) is some(was)
        and (was.awaits(id)
          or (step is :write_off and was.is_offered_to(id) and not later.holds(id, was.ask))))
  }
}

// The only copy that a step can mark is its own, by closing the loan as lost. It clears no mark.
pub spec fn marks_only_its_loss(db: State, later: State, number: Int) -> Bool {
  every id: CopyId {
    identical(later.missing.row(id), db.missing.row(id))
      or (later.missing.row(id) is not none
        and db.has_copy(number, id)
        and later.requests.row(number)?.stage is some(:lost))
  }
}

// Nothing is left on offer or waiting for a copy that it marks.
pub spec fn clears_what_it_marks(db: State, later: State) -> Bool {
  every id: CopyId {
    identical(later.missing.row(id), db.missing.row(id)) or every other: Int {
      not later.waits_for(other, id)
        and not (later.has_copy(other, id) and later.requests.row(other)?.stage is some(:offered))
    }
  }
}

// Whatever changes was theirs to change, and any search for a lender went down the line in order,
// to a copy that no other request has or is ahead for. Only a search leaves a request waiting.
pub spec fn changes_fairly(db: State, later: State, user: User) -> Bool {
  workplace = db.workplaces.row(user.id)
  is_coordinator = user.role >= Role.coordinator.rank()
  every number: Int {
    identical(later.requests.row(number), db.requests.row(number))
      or (db.requests.row(number) is some(was)
        and later.requests.row(number) is some(changed)
        and is_theirs_to_change(was, changed, workplace, is_coordinator)
        and ((has_kept_its_line(was, changed) and changed.stage is not :waiting)
          or (has_searched(was, changed)
            and went_in_order(later, was, changed)
            and has_it_alone(later, number, changed)
            and kept_its_turn(db, later, number, changed))))
  }
}

// An offer that's accepted shares its copy with no loan.
pub spec fn lends_no_copy_twice(db: State, later: State) -> Bool {
  every number: Int {
    if db.requests.row(number)?.stage is some(:offered)
        and later.requests.row(number) is some(changed)
        and changed.stage is :accepted
        and changed.busy_copy() is some(id) {
      every other: Int {
        other == number
          or not later.has_copy(other, id)
          or later.requests.row(other)?.stage is some(:offered)
      }
    }
  }
}

// ## What `take_step` needs to know of `save_step`

// `routing.advance` has taken `was` to `now`. Either the turn has stayed, or a search was made.
pub spec fn was_advanced(db: State, was: Request, now: Request) -> Bool {
  was.stage.is_open()
    and now.ask == was.ask
    and if now.turn == was.turn {
      now.stage is not :waiting | :offered | :unfilled
    } else {
      has_searched(was, now) and went_in_order(db, was, now) and found_it_free(db, now)
    }
}

// If it made a search, that's still right once the other requests have moved on.
pub spec fn search_still_stands(
  db: State,
  later: State,
  number: Int,
  was: Request,
  now: Request,
) -> Bool {
  now.turn == was.turn
    or (went_in_order(later, was, now)
      and has_it_alone(later, number, now)
      and found_it_free(db, now))
}

// A loss marks its copy, and leaves the lender no offer that it can't fill. Nothing else changes a
// mark.
pub spec fn marks_any_loss(db: State, later: State, was: Request, now: Request) -> Bool {
  if now.stage is :lost and was.busy_copy() is some(id) {
    later.missing.row(id) is not none
      and later.missing.differs_only_at(db.missing, id)
      and has_no_stranded_offers(later, id.1)
  } else {
    identical(later.missing, db.missing)
  }
}

// If its turn ended, no other copy has come free, and no request that moved on awaits that lender.
pub spec fn frees_only_its_copy(db: State, later: State, was: Request, now: Request) -> Bool {
  if now.turn != was.turn and was.busy_copy() is some(id) {
    frees_only(db, later, id) and none_kept_a_place(db, later, id.1)
  }
}

// Nobody is left waiting for its copy, if that's now free or lost.
pub spec fn wakes_its_waiters(later: State, was: Request, now: Request) -> Bool {
  if was.busy_copy() is some(id) {
    if now.stage is :lost { has_no_idle_waits(later, id.1) } else { is_not_left_idle(later, id) }
  }
}

// If nobody was waiting for the lender without need, nobody is now.
pub spec fn begins_no_idle_wait(db: State, later: State, was: Request) -> Bool {
  if was.busy_copy() is some(id) and has_no_idle_waits(db, id.1) { has_no_idle_waits(later, id.1) }
}

// Any other request that changes was moved on because of the lender's copy, and in its turn.
pub spec fn moves_others_in_turn(
  db: State,
  later: State,
  number: Int,
  was: Request,
  now: Request,
) -> Bool {
  every other: Int {
    other == number
      or identical(later.requests.row(other), db.requests.row(other))
      or (was.lender_id() is some(id)
        and now.busy_copy() != was.busy_copy()
        and db.requests.row(other) is some(first)
        and later.requests.row(other) is some(moved)
        and (first.awaits(id) or now.stage is :lost)
        and was_moved_on(later, other, id, first, moved)
        and kept_its_turn(db, later, other, moved))
  }
}
