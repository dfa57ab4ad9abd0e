// The reader that a request is for. What someone reads is confidential, so the name is kept in a
// private table, and no longer than it's needed.
import server/backend { User }
import server/private_rows { Private }
import ./access
import ./request { ReaderName, Request }
import ./state { State }

pub fn remember(edit db: State, number: Int, library_id: Str, name: ReaderName) {
  if not name.is_blank() { db.readers.put(number, Private(library_id, name)) }
}

// An unfilled or lost request keeps its name, since the library still has to speak to the reader.
pub fn forget_if_done(edit db: State, number: Int, request: Request) {
  if request.stage is :completed | :canceled { db.readers.remove(number) }
}

export mutation erase(user: User, edit db: State, number: Int) {
  _ = access.own_request(db, access.viewer(db, user), number)
  db.readers.remove(number)
}
