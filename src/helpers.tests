// A small group of libraries for scenes to start from.
import calls { Edit }
import server/scenarios { TestClient }
import ./account { signed_in }
import ./holdings
import ./libraries
import ./libraries { LibraryDetails }
import ./people { invited }

// Adds a library, and returns a librarian who works there.
pub fn librarian_at(library: Str, name: Str) -> TestClient {
  details = LibraryDetails { name: library, address: "1 {library} Street" }
  invited(name, library_id: signed_in("admin").send(Server.libraries.add(details))).0
}

pub fn set_holdings(librarian: TestClient, journal_id: Str, note: Str) {
  saved = librarian.send(Server.holdings.of_journal(journal_id)).own_note else ""
  _ = librarian.send(Server.holdings.set(journal_id, Edit.of(saved, note)))
}
