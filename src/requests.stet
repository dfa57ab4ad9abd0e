// Reading requests.
import server/backend { Now, ServerZone, User }
import ./access
import ./history
import ./state { State }
import ./summary
import ./summary { Present }

pub type Summary = summary.Summary
pub type Event = history.Event
pub type Turn = history.Turn
pub type TurnResult = history.TurnResult

pub data FullRequest {
  summary: Summary,
  journal_id: Text,
  borrower_address: Text,
  lender_address: Text,
  line: List<Turn>,
  history: List<Event>,
}

export query one(user: User, db: State, now: Now, zone: ServerZone, number: Int) -> FullRequest {
  viewer = access.viewer(db, user)
  request = access.request(db, viewer, number)
  FullRequest {
    summary: Summary(db, viewer, Present(now, zone), number, request),
    journal_id: request.ask.journal_id,
    borrower_address: db.library(request.ask.borrower_id).address,
    lender_address: db.library(request.lender_id()).address,
    line: history.turns(db, request),
    history: history.events(db, request),
  }
}
