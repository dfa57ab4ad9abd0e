// Lines up the libraries that could fill a request, and moves the request along that line.
import ./request { Ask, Entry, Place, Request }
import ./state { State }

pub fn place_of(db: State, library_id: Str) -> Place {
  Place {
    library_id,
    borrowed: db.requests.count_by(it => it.borrowed, library_id),
    lent: db.requests.count_by(it => it.lent, library_id),
  }
}

pub fn line_up(db: State, ask: Ask) -> List<Place> {
  // The line has every library that could lend, once each, and no others.
  claim every id: Text {
    could_lend(db, ask, id) == any place in result { place.library_id == id }
  }

  claim has_no_repeats(result)

  // Nobody is asked before a library that has borrowed more than they have, net of lending.
  claim every place in result { place == place_of(db, place.library_id) }
  claim every i in 0..result.size {
    every j in 0..i {
      result[j].borrowed + result[i].lent >= result[i].borrowed + result[j].lent
    }
  }

  var line = List<Place>()
  ids = db.libraries.all().keys()
  for done, id in ids {
    invariant every place in line {
      any i in 0..done { ids[i] == place.library_id }
    }

    invariant every i in 0..done {
      if could_lend(db, ask, ids[i]) {
        any place in line { place.library_id == ids[i] }
      }
    }

    invariant has_no_repeats(line)

    if id != ask.borrower_id and db.is_lending(id) and db.holds(id, ask) {
      line.push(place_of(db, id))
    }
  }

  // The sort is stable, so libraries that tie stay in the order that they were added.
  line.sort_by(place => (-place.balance(), place.lent))
  line
}

spec fn has_no_repeats(line: [Place]) -> Bool {
  every i in 0..line.size {
    every j in 0..i { line[j].library_id != line[i].library_id }
  }
}

spec fn could_lend(db: State, ask: Ask, id: Text) -> Bool {
  id != ask.borrower_id
    and db.libraries.row(id) is some(library)
    and library.is_lending
    and db.holdings.row((ask.journal_id, id)) is some(holding)
    and holding.volumes.has(ask.volume)
}

// Returns a request that's on offer to the first in line, or none if there's nobody to ask.
pub fn start(db: State, ask: Ask, person_id: Text?, now: Moment) -> Request? {
  line = line_up(db, ask)
  first_id = copy (try line.first()).library_id
  Request {
    ask,
    line,
    history: [
      Entry { at: now, what: :requested, library_id: ask.borrower_id, person_id },
      Entry { at: now, what: :offered, library_id: first_id },
    ],
  }
}
