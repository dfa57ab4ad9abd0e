import ./request { Ask }
import ./routing

test "a notice that's waiting is dropped if the person or the offer has moved on" {
  var db = state.group()
  ask = Ask { borrower_id: "ash", journal_id: "moss", volume: 5 }
  number = db.add_request(routing.start(db, ask, none, Moment.epoch()) else never)
  notice = Notice { person_id: "bo", library_id: "birch", number, entry: 1 }
  expect is_still_wanted(db, notice)
  if each(true, false) {
    db.workplaces.put("bo", "cedar")
  } else {
    routing.set_holding(edit db, "moss", "birch", none, Moment.epoch())
  }

  expect not is_still_wanted(db, notice)
}
