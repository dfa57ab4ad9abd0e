// Reading requests.
import server/backend { Now, ServerZone, User }
import ./access
import ./state { State }
import ./summary { Present, Summary }

pub data FullRequest { summary: Summary }

export query one(user: User, db: State, now: Now, zone: ServerZone, number: Int) -> FullRequest {
  viewer = access.viewer(db, user)
  request = access.request(db, viewer, number)
  FullRequest { summary: Summary(db, viewer, Present(now, zone), number, request) }
}
