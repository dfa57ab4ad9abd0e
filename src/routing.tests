import ../share/steps { Stage }
import ./catalog { Library }
import ./state { group, up_to }

fn ask_by(borrower_id: Str) -> Ask { Ask { borrower_id, journal_id: "moss", volume: 5 } }

fn line_for(db: State, borrower_id: Str) -> List<Text> {
  line_up(db, ask_by(borrower_id)).map(place => copy place.library_id)
}

fn record_loans(edit db: State, count: Int, from: Str, to: Str, stage: Stage = :completed) {
  for _ in 0..count {
    turn: Size? = if stage is :waiting { none } else { 0 }
    _ = db.add_request(Request { ask: ask_by(to), line: [place_of(db, from)], turn, stage })
  }
}

test "the line leaves out the borrower, and whoever lacks the volume or isn't lending" {
  var db = group()
  expect line_for(db, "ash") == ["birch", "cedar"]
  db.holdings.put(("moss", "birch"), up_to(4))
  db.holdings.put(("moss", "cedar"), up_to(5))
  expect line_for(db, "ash") == ["cedar"]
  db.libraries.put("cedar", Library { name: "cedar", is_lending: false })
  expect start(db, ask_by("ash"), none, Moment.epoch()) is none
}

test "the line goes by the difference between borrowed and lent, and not their ratio" {
  var db = group()
  record_loans(edit db, 3, "elm", "birch")
  record_loans(edit db, 1, "birch", "elm")
  record_loans(edit db, 8, "elm", "cedar")
  record_loans(edit db, 5, "cedar", "elm")
  expect line_for(db, "elm") == ["cedar", "birch", "ash"]
}

test "of two libraries with one balance, the one that has lent less goes first" {
  var db = group()
  record_loans(edit db, 1, "ash", "birch")
  record_loans(edit db, 1, "birch", "ash")
  expect line_for(db, "ash") == ["cedar", "birch"]
}

test "a request only counts once it has been accepted" {
  var db = group()
  for stage in [Stage.waiting, :offered, :unfilled, :canceled] {
    record_loans(edit db, 1, "ash", "birch", stage: stage)
  }

  expect place_of(db, "ash").lent == 0 and place_of(db, "birch").borrowed == 0
  for stage in Stage.all { record_loans(edit db, 1, "ash", "birch", stage: stage) }
  expect place_of(db, "ash").balance() == -5 and place_of(db, "birch").balance() == 5
}

// Elm's request, for which the line is Ash, Birch and Cedar.
fn elms_request(db: State) -> Request {
  start(db, ask_by("elm"), none, Moment.epoch()) else panic("all three hold it")
}

test "a request goes down the line, and is unfilled once everyone has had a turn" {
  db = group()
  var request = elms_request(db), seen = List<Text>()
  for step in [Step.decline, :accept, :withdraw, :skip] {
    advance(db, edit request, Move { step, at: Moment.epoch(), due: time.Date.of(2027, 4, 1) })
    seen.push("{request.stage.name} {request.lender_id() else "nobody"}")
    expect (request.due is not none) == (step is :accept)
  }

  expect seen == ["offered birch", "accepted birch", "offered cedar", "unfilled nobody"]
}

test "a library that has since paused, or lost the volume, is passed over and never offered it" {
  var db = group()
  var request = elms_request(db)
  reason = each(Happening.not_lending, :no_longer_held)
  if reason is :not_lending {
    db.libraries.put("birch", Library { name: "birch", is_lending: false })
  } else {
    db.holdings.put(("moss", "birch"), up_to(4))
  }

  advance(db, edit request, Move { step: :decline, at: Moment.epoch() })
  expect request.is_offered_to("cedar") and request.parties() == ["elm", "ash", "cedar"]
  expect request.history[3].what == reason
}

test "an offer moves on when its library gives up the volume, but a loan stays" {
  var db = group()
  made = elms_request(db)
  offer = db.add_request(made)
  loan = db.add_request(Request { ..made, stage: :accepted })
  set_holding(edit db, "moss", "ash", up_to(5), Moment.epoch())
  expect db.requests.get(offer)?.lender_id() == "ash"
  set_holding(edit db, "moss", "ash", each(none, some(up_to(4))), Moment.epoch())
  expect db.requests.get(offer)?.lender_id() == "birch"
  expect db.requests.get(loan)?.lender_id() == "ash"
}
