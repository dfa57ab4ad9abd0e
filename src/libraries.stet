// The libraries in the group.
import calls { Edit }
import fields
import server/backend { Staff, Tx, User }
import ./access
import ./catalog { Address, Library, LibraryName }
import ./routing
import ./state { State }

pub data LibraryDetails { name: LibraryName, address: Address, is_lending: Bool = true }

fn LibraryDetails.new(saved: Library) -> LibraryDetails {
  LibraryDetails { name: saved.name, address: saved.address, is_lending: saved.is_lending }
}

fn LibraryDetails.to_save(self) -> Library {
  Library { name: @name, address: @address, is_lending: @is_lending }
}

pub data ListedLibrary {
  key id: Text,
  details: LibraryDetails,
  borrowed: Int,
  lent: Int,
  balance: Int,
  is_mine: Bool,
  may_edit: Bool,
}

pub LibraryDetails is fields.Fields
pub ListedLibrary is fields.Fields

export query list(user: User, db: State) -> List<ListedLibrary> {
  viewer = access.viewer(db, user)
  access.libraries(db, viewer).map(((id, library)) => {
    place = routing.place_of(db, id)
    ListedLibrary {
      id,
      details: LibraryDetails(library),
      borrowed: place.borrowed,
      lent: place.lent,
      balance: place.balance(),
      is_mine: viewer.works_at(id),
      may_edit: viewer.may_edit_library(id),
    }
  })
}

export mutation add(_staff: Staff, edit db: State, edit tx: Tx, details: LibraryDetails) -> Text {
  id = tx.new_id()
  check_name_is_free(db, id, details.name)
  db.libraries.insert(id, details.to_save())
  id
}

export mutation update(
  user: User,
  edit db: State,
  id: Text,
  change: Edit<LibraryDetails>,
) -> LibraryDetails {
  saved = access.library_to_edit(db, access.viewer(db, user), id)
  details = change.over(LibraryDetails(saved))
  check_name_is_free(db, id, details.name)
  db.libraries.put(id, details.to_save())
  details
}

fn check_name_is_free(db: State, id: Str, name: Str) {
  // A library can keep its name, even if an earlier release saved another that looks the same.
  if db.libraries.get(id)?.name == name { return }
  for (other_id, other) in db.libraries_named(name) {
    if other_id != id {
      fail calls.invalid("{other.name} is already in the group.", field: "name")
    }
  }
}
