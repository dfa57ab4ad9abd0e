// The libraries in the group.
import calls
import fields
import server/backend { Staff, Tx, User }
import ./access
import ./catalog
import ./catalog { Address, Library, LibraryName }
import ./state { State }

pub data LibraryDetails { name: LibraryName, address: Address }

pub data ListedLibrary { key id: Text, name: LibraryName, address: Address }

pub ListedLibrary is fields.Fields

export query list(user: User, db: State) -> List<ListedLibrary> {
  access.libraries(db, user)
    .map(((id, library)) => ListedLibrary { id, name: library.name, address: library.address })
}

export mutation add(_staff: Staff, edit db: State, edit tx: Tx, details: LibraryDetails) -> Text {
  id = tx.new_id()
  check_name_is_free(db, id, details.name)
  db.libraries.insert(id, Library { name: details.name, address: details.address })
  id
}

fn check_name_is_free(db: State, id: Str, name: Str) {
  (other_id, other) = db.libraries.find(it => it.name, catalog.name_key(name)) else return
  if other_id != id {
    fail calls.invalid("{other.name} is already in the group.", field: "name")
  }
}
