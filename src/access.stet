// Who may see and do what. Queries and mutations get their rows from these functions, and don't
// test the user themselves.
import calls
import server/backend { User }
import ./catalog { Holding, Journal, Library }
import ./roles { Role }
import ./state { State }

// Someone who works at a library, or coordinates the group. Only this module can make one.
pub check Viewer { pub readonly id: Text, pub readonly library_id: Text?, is_coordinator: Bool }

const no_library =
  "You haven't been placed at a library yet. A coordinator can do that under People."

pub fn viewer(db: State, user: User) -> Viewer {
  library_id = db.workplaces.get(user.id)
  is_coordinator = user.role >= Role.coordinator.rank()
  if library_id is none and not is_coordinator { fail calls.forbidden(no_library) }
  Viewer { id: user.id, library_id, is_coordinator }
}

pub fn Viewer.works_at(self, library_id: Str) -> Bool { @library_id == library_id }

// The id of the library that they act for.
pub fn Viewer.own_library(self) -> Text { @library_id else fail calls.forbidden(no_library) }

// ## Libraries

pub fn libraries(db: State, _viewer: Viewer) -> List<(Text, Library)> {
  db.libraries.all().to_list()
}

pub fn Viewer.may_edit_library(self, id: Str) -> Bool { @is_coordinator or @works_at(id) }

pub fn library_to_edit(db: State, editor: Viewer, id: Str) -> Library {
  if not editor.may_edit_library(id) { fail calls.forbidden("You can only edit your own library.") }
  db.libraries.get(id) else fail calls.not_found("There's no such library.")
}

// ## Journals and holdings

pub fn journals(db: State, _viewer: Viewer) -> List<(Text, Journal)> { db.journals.all().to_list() }

pub fn journal(db: State, _viewer: Viewer, id: Str) -> Journal {
  db.journals.get(id) else fail calls.not_found("There's no such journal.")
}

pub fn holdings(db: State, _viewer: Viewer, journal_id: Str) -> List<((Text, Text), Holding)> {
  db.holdings.all().under(journal_id).to_list()
}

pub fn own_holding(db: State, librarian: Viewer, journal_id: Str) -> Holding? {
  db.holdings.get((journal_id, try librarian.library_id))
}
