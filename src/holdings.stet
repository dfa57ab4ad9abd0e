// Which volumes of a journal each library holds.
import calls { Edit, Seen }
import server/backend { Now, User }
import ../share/holdings_note { HoldingsNote, read_note }
import ../share/volumes { Volumes }
import ./access
import ./catalog { Holding }
import ./copies
import ./routing
import ./routing_proofs { has_no_stranded_offers, moves_all_in_turn }
import ./state { State }

pub type AbsentCopy = copies.AbsentCopy
pub type Loss = copies.Loss

pub data Holder { key library: Text, volumes: Volumes, is_mine: Bool, is_lending: Bool }

// `own_note` is none for a coordinator who has no library.
pub data JournalHoldings {
  holders: List<Holder>,
  absent: List<AbsentCopy>,
  own_note: HoldingsNote?,
}

export query of_journal(user: User, db: State, journal_id: Text) -> JournalHoldings {
  viewer = access.viewer(db, user)
  holders = access.holdings(db, viewer, journal_id).map((((_, library_id), holding)) => Holder {
    library: db.library(library_id).name,
    volumes: holding.volumes,
    is_mine: viewer.works_at(library_id),
    is_lending: db.library(library_id).is_lending,
  })

  absent = copies.off_the_shelf(db, viewer, journal_id)
  if viewer.library_id is none { return JournalHoldings { holders, absent, own_note: none } }
  JournalHoldings {
    holders,
    absent,
    own_note: access.own_holding(db, viewer, journal_id)?.note else "",
  }
}

export mutation set(
  user: User,
  edit db: State,
  now: Now,
  library_id: Text,
  journal_id: Text,
  change: Edit<HoldingsNote>,
) -> HoldingsNote {
  // Promised: the note that's saved is the one that the form is told of. A blank one leaves no
  // volumes.
  claim if succeeds {
    db.workplaces.row(user.id) == library_id
      and db.holdings.row((journal_id, library_id))?.note
        == if result.is_blank() { none } else { some(result) }
  }

  // Promised: no other note changes, and the library is left with no offer that it can't fill.
  claim db.holdings.differs_only_at((old db).holdings, (journal_id, library_id))
  claim if succeeds { has_no_stranded_offers(db, library_id) }

  // This is only for the proof of `State.rules`.
  claim moves_all_in_turn(old db, db)

  viewer = access.acting_for(db, user, library_id)
  _ = access.journal(db, viewer, journal_id)
  note = change.over(access.own_holding(db, viewer, journal_id)?.note else "")
  routing.set_holding(edit db, journal_id, library_id, holding_from(note), now)
  note
}

// No request waits for a missing copy, so none has to look again.
export mutation put_back(
  user: User,
  edit db: State,
  library_id: Text,
  journal_id: Text,
  seen: Seen<Loss>,
) {
  _ = access.acting_for(db, user, library_id)
  volume = seen.value.volume
  id = (journal_id, library_id, volume)
  at = db.missing.get(id) else fail calls.invalid("That volume isn't marked missing.")
  seen.check_unchanged(
    Loss { volume, at },
    message: "That volume has been lost again since you saw it.",
  )
  db.missing.remove(id)
}

// A blank note says that the library holds nothing.
pub fn holding_from(note: HoldingsNote) -> Holding? {
  if note.is_blank() { return none }
  match read_note(note) {
    :holds(volumes) => Holding { note, volumes }
    :unreadable(advice) => fail calls.invalid(advice)
  }
}
