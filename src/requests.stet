// Reading requests.
import text_search
import extra/data_table { Query, ServerPage }
import extra/text_order
import server/backend { Now, ServerZone, User }
import ./access
import ./history
import ./roles { Role }
import ./state { State }
import ./summary
import ./summary { Present }

pub type Summary = summary.Summary
pub type Event = history.Event
pub type Turn = history.Turn
pub type TurnResult = history.TurnResult

pub data FullRequest {
  summary: Summary,
  journal_id: Text,
  borrower_address: Text,
  lender_address: Text,
  line: List<Turn>,
  history: List<Event>,
}

export query one(user: User, db: State, now: Now, zone: ServerZone, number: Int) -> FullRequest {
  // A coordinator can always open a request, and so can each library that it has come to.
  claim if db.requests.row(number) is some(saved) {
    if user.role >= Role.coordinator.rank()
        or (db.workplaces.row(user.id) is some(id) and saved.was_opened_to(id)) {
      succeeds
    }
  }

  viewer = access.viewer(db, user)
  request = access.request(db, viewer, number)
  FullRequest {
    summary: Summary(db, viewer, Present(now, zone), number, request),
    journal_id: request.ask.journal_id,
    borrower_address: db.library(request.ask.borrower_id).address,
    lender_address: if request.lender_id() is some(id) { db.library(id).address } else { "" },
    line: history.turns(db, request),
    history: history.events(db, request),
  }
}

export query list(
  user: User,
  db: State,
  now: Now,
  zone: ServerZone,
  query: Query,
) -> ServerPage<Summary> {
  viewer = access.viewer(db, user)
  (words, stages) = (query.search_words(), query.filter_values("stage"))
  var found = summary.of_each(db, viewer, Present(now, zone), access.requests(db, viewer))
  found.retain(row => (stages.is_empty() or stages.has(row.stage.name)) and has_words(row, words))

  order = query.order("-number")
  sort_by_field(edit found, order.field)
  if order.is_descending { found.reverse() }
  query.page_of(found)
}

fn has_words(row: Summary, words: [Text]) -> Bool {
  if words.is_empty() { return true }
  names = "{row.borrower} {row.lender else ""} {row.reader else ""}"
  text = text_search.fold("{row.number} {row.journal}, vol. {row.volume} {names}")
  words.all(word => text.contains(word))
}

fn sort_by_field(edit rows: List<Summary>, field: Str) {
  match field {
    "journal" => text_order.sort_by(edit rows, row => "{row.journal} {row.volume}")
    "borrower" => text_order.sort_by(edit rows, row => row.borrower)
    "lender" => text_order.sort_by(edit rows, row => row.lender else "")
    "stage" => rows.sort_by(row => Int(row.stage))
    "changed_at" => rows.sort_by(row => row.changed_at)
    else => rows.sort_by(row => row.number)
  }
}
