// A small group of libraries for scenes to start from.
import calls { Edit, ExportCall, Seen }
import time
import extra/data_table { Query }
import server/scenarios { TestClient }
import ../share/steps { Step }
import ../share/volumes { Volume }
import ./account
import ./account { signed_in }
import ./borrowing
import ./borrowing { Wanted }
import ./desk
import ./holdings
import ./journals
import ./journals { JournalDetails }
import ./libraries
import ./libraries { LibraryDetails }
import ./pasting
import ./pasting { PlannedRow }
import ./people
import ./people { id_of, invited }
import ./progress
import ./request { Remark }
import ./requests
import ./sample
import ./summary { Summary }

// Ann works at Ash, Bo at Birch and Cy at Cedar. Of the journal Moss, Ash holds volumes 30 onward,
// Birch 1 to 12 and 15, and Cedar 1 to 20. The coordinator has no library.
pub type Group {
  pub coordinator: TestClient,
  pub ann: TestClient,
  pub bo: TestClient,
  pub cy: TestClient,
  pub ash: Text,
  pub moss: Text,
}

pub fn Group.new() -> Group {
  ann = librarian_at("Ash", "ann")
  bo = librarian_at("Birch", "bo")
  cy = librarian_at("Cedar", "cy")
  moss = ann.send(Server.journals.add(JournalDetails { title: "Moss" }))
  set_holdings(ann, moss, "30-")
  set_holdings(bo, moss, "volumes 1-12 and 15")
  set_holdings(cy, moss, "1-20")
  Group { coordinator: invited("kim", :coordinator).0, ash: library_of(ann), ann, bo, cy, moss }
}

// Ann asks for a volume of Moss, and this returns the request's number.
pub fn Group.ask_for(self, volume: Volume) -> Int {
  @ann.send(Server.borrowing.place(Wanted { borrower_id: @ash, journal_id: @moss, volume }))
}

// Someone else does, for their own library.
pub fn Group.ask_as(self, librarian: TestClient, volume: Volume) -> Int {
  wanted = Wanted { borrower_id: library_of(librarian), journal_id: @moss, volume }
  librarian.send(Server.borrowing.place(wanted))
}

// Where each request stands, from number 1 on, as in "offered Birch" or "waiting".
pub fn Group.standings(self) -> List<Text> {
  @coordinator.send(Server.requests.list(Query { sort: "number", page_size: 100 })).rows
    .map(row => Text("{row.stage.name} {row.lender else ""}".trim()))
}

pub fn Group.summary(self, number: Int) -> Summary {
  @coordinator.send(Server.requests.one(number)).summary
}

// The call that a screen would send, if it showed the request as it is now.
pub fn Group.step(self, number: Int, step: Step, due: Str = "2027-03-29") -> ExportCall<()> {
  Server.progress.take_step(Seen.of(@summary(number).version), step, "", time.Date.parse(due))
}

// The call that Follow up would send for this library, if it showed its offers as they are now.
pub fn Group.skip_all(self, library: Str, remark: Remark = "") -> ExportCall<Int> {
  listed = @coordinator.send(Server.desk.backlogs())
  backlog = listed.first_where(it => it.library == library) else panic("{library} isn't listed")
  Server.progress.skip_all(backlog.library_id, Seen.of(backlog.offers), remark)
}

// What Follow up lists first, as in "Birch 3".
pub fn Group.backlogs(self) -> List<Text> {
  @coordinator.send(Server.desk.backlogs()).map(it => "{it.library} {it.offers.size}")
}

pub fn Group.move_bo_to_cedar(self) {
  listed = @coordinator.send(Server.libraries.list())
  change = Edit<Text?>.of(listed[1].id, listed[2].id)
  _ = @coordinator.send(Server.people.set_library(id_of(@coordinator, "bo"), change))
}

// Adds Elm, Fir and Gum, which hold nothing, and returns Eve, Fay and Gus, who work there.
pub fn more_borrowers() -> (TestClient, TestClient, TestClient) {
  (librarian_at("Elm", "eve"), librarian_at("Fir", "fay"), librarian_at("Gum", "gus"))
}

// Cedar accepts Ash's request for volume 20, due March 29, and then Elm and Fir ask for it. Those
// are requests 1 to 3. This returns Eve, Fay and Gus.
pub fn Group.queue_for_20(self) -> (TestClient, TestClient, TestClient) {
  (eve, fay, gus) = more_borrowers()
  @cy.send(@step(@ask_for(20), :accept))
  _ = (@ask_as(eve, 20), @ask_as(fay, 20))
  (eve, fay, gus)
}

// Ash borrows the volume, which has to be offered to this lender first, and loses it.
pub fn Group.lose(self, lender: TestClient, volume: Volume) {
  number = @ask_for(volume)
  lender.send(@step(number, :accept))
  @coordinator.send(@step(number, :write_off))
}

// The call that the lender's screen would send for the first missing volume.
pub fn Group.put_back(self, lender: TestClient) -> ExportCall<()> {
  loss = lender.send(Server.holdings.of_journal(@moss)).absent.filter_map(it => it.loss)[0]
  Server.holdings.put_back(library_of(lender), @moss, Seen.of(loss))
}

pub fn set_lending(librarian: TestClient, is_lending: Bool) {
  own = librarian.send(Server.libraries.list()).first_where(it => it.is_mine) else never
  change = Edit.of(own.details, LibraryDetails { ..own.details, is_lending })
  _ = librarian.send(Server.libraries.update(own.id, change))
}

// Adds a library, and returns a librarian who works there.
pub fn librarian_at(library: Str, name: Str) -> TestClient {
  details = LibraryDetails { name: library, address: "1 {library} Street" }
  invited(name, library_id: signed_in("admin").send(Server.libraries.add(details))).0
}

// Returns the library's id, which is empty for someone who has none or isn't signed in.
pub fn library_of(person: TestClient) -> Text {
  own = person.send(Server.account.my_library()) catch _ { none }
  own?.id else ""
}

pub fn set_holdings(librarian: TestClient, journal_id: Str, note: Str) {
  saved = librarian.send(Server.holdings.of_journal(journal_id)).own_note else ""
  _ = librarian.send(Server.holdings.set(library_of(librarian), journal_id, Edit.of(saved, note)))
}

pub fn paste_holdings(librarian: TestClient, pasted: Str) {
  rows = librarian.send(Server.pasting.preview(pasted))
  librarian.send(Server.pasting.save(library_of(librarian), Seen.of(rows)))
}

// Sends the writes that two_worlds can't make up by itself, so that it compares their replies.
// Someone who is refused a preview sends a row of their own.
pub fn try_paste_and_sample(outsider: TestClient, pasted: Str) {
  rows = outsider.send(Server.pasting.preview(pasted)) catch _ {
    [PlannedRow { number: 1, title: "Moss", note: "1-5" }]
  }

  _ = outsider.post_call(Server.pasting.save(library_of(outsider), Seen.of(rows)))
  _ = outsider.post_call(Server.sample.load())
}
