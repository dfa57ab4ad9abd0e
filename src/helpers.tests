// A small group of libraries for scenes to start from.
import server/scenarios { TestClient }
import ./account { signed_in }
import ./libraries
import ./libraries { LibraryDetails }
import ./people { invited }

// Adds a library, and returns a librarian who works there.
pub fn librarian_at(library: Str, name: Str) -> TestClient {
  details = LibraryDetails { name: library, address: "1 {library} Street" }
  invited(name, library_id: signed_in("admin").send(Server.libraries.add(details))).0
}
