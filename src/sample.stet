// Loads the sample group. Its requests are routed by the same code as real ones.
import calls
import time
import server/backend { Staff, Tx }
import ./catalog { Journal, Library }
import ./holdings { holding_from }
import ./request { Ask, Request }
import ./routing
import ./routing { Move }
import ./sample_data { Member, Serial, Story, note_for, stories }
import ./state { State }

export query may_load(_staff: Staff, db: State) -> Bool { db.is_empty() }

// Whoever loads it is placed at Alder College, so that they have a desk to look at.
export mutation load(staff: Staff, edit db: State, edit tx: Tx) {
  if not db.is_empty() {
    fail calls.invalid("Sample data can only be loaded into an empty desk.")
  }

  library_ids = Member.all.map(_ => tx.new_id())
  journal_ids = Serial.all.map(_ => tx.new_id())
  add_catalog(edit db, library_ids, journal_ids)
  for story in stories {
    invariant every number: Int { db.requests.row(number)?.stage is not some(:waiting) }
    invariant every number: Int {
      if db.requests.row(number) is some(offer) and offer.stage is :offered {
        offer.lender_id() is some(id) and db.holds(id, offer.ask)
      }
    }

    ask = Ask {
      borrower_id: library_ids[Int(story.by)],
      journal_id: journal_ids[Int(story.serial)],
      volume: story.volume,
      note: story.note,
    }

    _ = db.add_request(play_out(db, story, ask, tx.now))
  }

  db.workplaces.put(staff.id, library_ids[Int(Member.alder)])
}

fn add_catalog(edit db: State, library_ids: [Text], journal_ids: [Text]) {
  for i, member in Member.all {
    db.libraries.insert(library_ids[i], Library { name: member.title, address: member.address })
  }

  for j, serial in Serial.all {
    db.journals.insert(journal_ids[j], Journal { title: serial.title, issn: serial.issn })
    for i, member in Member.all {
      holding = holding_from(note_for(serial, member)) else continue
      db.holdings.insert((journal_ids[j], library_ids[i]), holding)
    }
  }
}

fn play_out(db: State, story: Story, ask: Ask, now: Moment) -> Request {
  claim if succeeds { result.stage is not :waiting }
  claim if succeeds and result.stage is :offered {
    result.lender_id() is some(id) and db.holds(id, result.ask)
  }

  var at = now - 24h * story.days_ago
  var request = routing.start(db, ask, none, at) else panic("someone holds each story's volume")
  for step in story.steps {
    at += if step is :send_back { 24h * 14 } else { 22h }
    routing.advance(db, edit request, Move { step, at, due: time.date(at).plus_days(28) })
  }

  if request.stage is :waiting { panic("no two stories share a volume") }
  request
}
