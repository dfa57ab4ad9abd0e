// A request as it's listed for one viewer.
import fields
import time
import server/backend { ServerZone }
import ../share/steps { Stage, Step }
import ./access { Viewer }
import ./copies
import ./request { Request, Requests }
import ./skip_all_proofs { are_all_offers }
import ./state { State }

// An offer that has gone unanswered for this long is flagged.
const patience = 72h

// So is a loan that hasn't arrived this long after it was accepted, or sent back.
const delivery_time = 24h * 14

// The libraries are in one region, so they share the server's calendar.
pub data Present { now: Moment, today: time.Date }

pub fn Present.new(now: Moment, zone: ServerZone) -> Present {
  Present { now, today: zone.to_local(now).date }
}

// A page sends this back with a step, so that the server can tell if its screen was out of date.
// Every change to a request adds to its history, so `entries` never has the same value twice.
pub data Version { number: Int, entries: Int }

pub fn Version.new(number: Int, request: Request) -> Version {
  Version { number, entries: request.history.size }
}

pub spec fn Version.is_of(self, request: Request) -> Bool { @entries == request.history.size }

pub fn versions_on_offer(db: State, viewer: Viewer, library_id: Str) -> List<Version> {
  claim if succeeds { are_all_offers(db.requests, library_id, result) }

  access.offers_to(db, viewer, library_id).map(((number, request)) => Version(number, request))
}

// `earliest_due` is among the copies that the request is waiting for.
pub data Wait { since: Moment, earliest_due: time.Date? }

// `lender` is none if nobody has the request, and `steps` are those that the viewer may take now.
// `not_received_since` is when the loan was accepted, if the borrower should have it by now.
// `not_checked_in_since` is when it was sent back, if the lender should have it by now.
// `is_held_up` tells a library that it can't accept this offer, since its copy is on another loan.
// `waiting_count` tells the lender how many requests wait for its copy.
pub data Summary {
  key number: Int,
  version: Version,
  journal: Text,
  volume: Int,
  borrower: Text,
  lender: Text?,
  reader: Text?,
  note: Text,
  needed_by: time.Date?,
  stage: Stage,
  changed_at: Moment,
  due: time.Date?,
  is_slow: Bool,
  is_overdue: Bool,
  not_received_since: Moment?,
  not_checked_in_since: Moment?,
  wait: Wait?,
  is_borrowing: Bool,
  is_lending: Bool,
  is_held_up: Bool,
  waiting_count: Int,
  steps: List<Step>,
}

pub Version is fields.Fields
pub Wait is fields.Fields
pub Summary is fields.Fields

pub fn Summary.new(
  db: State,
  viewer: Viewer,
  present: Present,
  number: Int,
  request: Request,
) -> Summary {
  // Every screen that shows a request has its Summary, so each query has to prove this.
  proved require viewer.may_see(request)

  // The library that a screen names is the one whose turn it was at that screen's version.
  claim result.version.number == number and result.version.is_of(request)
  claim if request.stage is :offered | :accepted {
    request.lender_id() is some(id)
      and db.libraries.row(id) is some(library)
      and result.lender == library.name
  }

  ask = request.ask
  lender_id = if request.stage.has_lender() { request.lender_id() } else { none }
  is_lending = lender_id is some(id) and viewer.works_at(id)
  Summary {
    number,
    version: Version(number, request),
    journal: db.journal(ask.journal_id).title,
    volume: ask.volume,
    borrower: db.library(ask.borrower_id).name,
    lender: if lender_id is some(id) { db.library(id).name } else { none },
    reader: access.reader_name(db, viewer, number),
    note: ask.note,
    needed_by: ask.needed_by,
    stage: request.stage,
    changed_at: request.changed_at(),
    due: request.due,
    is_slow: request.stage is :offered and present.now - request.changed_at() >= patience,
    is_overdue: request.stage is :accepted | :received
      and request.due is some(due)
      and due < present.today,
    not_received_since: late_since(request, :accepted, :accept, present.now),
    not_checked_in_since: late_since(request, :sent_back, :send_back, present.now),
    wait: wait_of(db.requests, request),
    is_borrowing: viewer.works_at(ask.borrower_id),
    is_lending,
    is_held_up: is_lending and copies.is_held_up(db.requests, request),
    waiting_count: if is_lending and lender_id is some(id) {
      copies.waiting_for(db.requests, id, ask).size
    } else {
      0
    },
    steps: steps_for(viewer, db.requests, request),
  }
}

fn steps_for(viewer: Viewer, others: Requests, request: Request) -> List<Step> {
  Step.all.filter(step => viewer.step_refusal(others, request, step) is none)
}

// When `step` sent the volume on its way, if the request has been at `stage` for too long since.
fn late_since(request: Request, stage: Stage, step: Step, now: Moment) -> Moment? {
  if request.stage != stage { return none }
  sent_at = (try request.history.last_where(entry => entry.what == :took(step))).at
  if now - sent_at >= delivery_time { sent_at } else { none }
}

fn wait_of(others: Requests, request: Request) -> Wait? {
  if request.stage is not :waiting { return none }
  Wait {
    since: (try request.history.last_where(entry => entry.what is :began_waiting)).at,
    earliest_due: copies.earliest_due(others, request.ask, request.libraries_left()),
  }
}

pub fn of_each(
  db: State,
  viewer: Viewer,
  present: Present,
  requests: [(Int, Request)],
) -> List<Summary> {
  proved require every (_, request) in requests { viewer.may_see(request) }

  requests.map(((number, request)) => Summary(db, viewer, present, number, request))
}
