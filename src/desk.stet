// What needs attention: at one library, and for a coordinator, across the group.
import extra/text_order
import server/backend { Now, ServerZone, Staff, User }
import ./access
import ./access { Viewer }
import ./request { Request }
import ./routing
import ./state { State }
import ./summary { Present, Summary, Version }

pub data Desk { library: Text, is_lending: Bool, borrowed: Int, lent: Int, requests: List<Summary> }

// This is none for a coordinator who has no library.
export query mine(user: User, db: State, now: Now, zone: ServerZone) -> Desk? {
  viewer = access.viewer(db, user)
  place = routing.place_of(db, try viewer.library_id)
  Desk {
    library: db.library(place.library_id).name,
    is_lending: db.is_lending(place.library_id),
    borrowed: place.borrowed,
    lent: place.lent,
    requests: summary.of_each(db, viewer, Present(now, zone), on_desk(db, viewer, now)),
  }
}

pub fn on_desk(db: State, viewer: Viewer, now: Moment) -> List<(Int, Request)> {
  access.own_open_requests(db, viewer) + recently_unfilled(db, viewer, now)
}

const unfilled_stays_for = 24h * 14

// An unfilled request stays on the desk for a while, unless it's made again, so that it's noticed.
fn recently_unfilled(db: State, viewer: Viewer, now: Moment) -> List<(Int, Request)> {
  recent = access.own_requests_changed_since(db, viewer, now - unfilled_stays_for)
  recent.filter(((number, saved)) => {
    saved.stage is :unfilled
      and not recent.any(((later, again)) => later > number and again.ask.is_same_volume(saved.ask))
  })
}

// The lists of requests in Follow up. A loan can be both overdue and not received.
pub data FollowUp {
  unanswered: List<Summary>,
  not_received: List<Summary>,
  overdue: List<Summary>,
  not_checked_in: List<Summary>,
  waiting: List<Summary>,
  recently_offered: List<Summary>,
}

export query to_follow_up(staff: Staff, db: State, now: Now, zone: ServerZone) -> FollowUp {
  viewer = access.viewer(db, User.of_staff(staff))
  FollowUp(summary.of_each(db, viewer, Present(now, zone), access.all_open_requests(db, viewer)))
}

// What each list holds, and its order, which is the longest wait first. Ties stay as they are in
// `open`: by borrower, in the order that the libraries were added, and then by number.
pub fn FollowUp.new(open: [Summary]) -> FollowUp {
  FollowUp {
    unanswered: open.filter(it => it.is_slow).sorted_by(it => it.changed_at),
    not_received: open
      .filter(it => it.not_received_since is not none)
      .sorted_by(it => (it.not_received_since else never, it.due else never)),
    overdue: open.filter(it => it.is_overdue).sorted_by(it => it.due else never),
    not_checked_in: open
      .filter(it => it.not_checked_in_since is not none)
      .sorted_by(it => (it.not_checked_in_since else never, it.due else never)),
    waiting: open.filter(it => it.stage is :waiting).sorted_by(it => it.wait?.since else never),
    recently_offered: open
      .filter(it => it.stage is :offered and not it.is_slow)
      .sorted_by(it => it.changed_at),
  }
}

// A library's unanswered offers, lowest number first.
pub data Backlog { key library_id: Text, library: Text, offers: List<Version> }

// Each library that has two or more. The most offers go first, and ties go by name.
export query backlogs(staff: Staff, db: State) -> List<Backlog> {
  viewer = access.viewer(db, User.of_staff(staff))
  access.libraries(db, viewer)
    .map(((library_id, library)) => Backlog {
      library_id,
      library: library.name,
      offers: summary.versions_on_offer(db, viewer, library_id),
    })
    .filter(backlog => backlog.offers.size >= 2)
    .sorted_by(backlog => (-backlog.offers.size, text_order.sort_key(backlog.library)))
}
