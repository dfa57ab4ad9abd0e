// What scenes share: a small group to start from, ways to act in it, and ways to read back what
// happened. Look here before you write a helper, and move one here once a second file needs it.
import calls { Edit, ExportCall, Seen }
import test_tabs { BrowserTab, css }
import time
import extra/data_table { Query }
import server/scenarios { Checkpoint, TestClient, checkpoint, wait }
import ../share/steps { Stage, Step }
import ../share/volumes { Volume }
import ./account
import ./account { signed_in }
import ./borrowing
import ./borrowing { Wanted }
import ./desk
import ./holdings
import ./journals
import ./journals { JournalDetails }
import ./libraries
import ./libraries { LibraryDetails }
import ./pasting
import ./pasting { PlannedRow }
import ./people
import ./people { id_of, invited }
import ./progress
import ./request { Remark }
import ./requests
import ./sample
import ./summary { Summary }

// ## The group, and what its people do

// Ann works at Ash, Bo at Birch and Cy at Cedar. Of the journal Moss, Ash holds volumes 30 onward,
// Birch 1 to 12 and 15, and Cedar 1 to 20. The coordinator has no library.
pub type Group {
  pub coordinator: TestClient,
  pub ann: TestClient,
  pub bo: TestClient,
  pub cy: TestClient,
  pub ash: Text,
  pub moss: Text,
}

pub fn Group.new() -> Group {
  ann = librarian_at("Ash", "ann")
  bo = librarian_at("Birch", "bo")
  cy = librarian_at("Cedar", "cy")
  moss = ann.send(Server.journals.add(JournalDetails { title: "Moss" }))
  set_holdings(ann, moss, "30-")
  set_holdings(bo, moss, "volumes 1-12 and 15")
  set_holdings(cy, moss, "1-20")
  Group { coordinator: invited("kim", :coordinator).0, ash: library_of(ann), ann, bo, cy, moss }
}

// Ann asks for a volume of Moss, and this returns the request's number.
pub fn Group.ask_for(self, volume: Volume) -> Int {
  @ann.send(Server.borrowing.place(Wanted { borrower_id: @ash, journal_id: @moss, volume }))
}

// Someone else does, for their own library.
pub fn Group.ask_as(self, librarian: TestClient, volume: Volume) -> Int {
  wanted = Wanted { borrower_id: library_of(librarian), journal_id: @moss, volume }
  librarian.send(Server.borrowing.place(wanted))
}

// The call that a screen would send, if it showed the request as it is now.
pub fn Group.step(self, number: Int, step: Step, due: Str = "2027-03-29") -> ExportCall<()> {
  Server.progress.take_step(Seen.of(@summary(number).version), step, "", time.Date.parse(due))
}

// Who takes this step on one of Ash's requests.
pub fn Group.taker_of(self, step: Step, lender: TestClient) -> TestClient {
  match step.party {
    :borrower => @ann
    :lender => lender
    :coordinator => @coordinator
  }
}

// Takes Ash's request, which is on offer to this lender, on to a later stage.
pub fn Group.bring_to(self, stage: Stage, number: Int, lender: TestClient) {
  for step in way_to(stage) { @taker_of(step, lender).send(@step(number, step)) }
}

// A new stage won't compile until it's here.
table way_to(stage: Stage) -> List<Step> {
  :waiting or :offered => []
  :accepted            => [:accept]
  :received            => [:accept, :receive]
  :sent_back           => [:accept, :receive, :send_back]
  :completed           => [:accept, :receive, :send_back, :check_in]
  :unfilled            => [:decline]
  :canceled            => [:cancel]
  :lost                => [:accept, :write_off]
}

// Takes a step on the page. The waits let each page catch up with what the other has done.
pub fn confirm(tab: BrowserTab, step: Str, number: Int = 1) {
  wait(5s)
  tab.click("{step}: request {number}")
  tab.click(step)
  wait(5s)
}

// The call that Follow up would send for this library, if it showed its offers as they are now.
pub fn Group.skip_all(self, library: Str, remark: Remark = "") -> ExportCall<Int> {
  listed = @coordinator.send(Server.desk.backlogs())
  backlog = listed.first_where(it => it.library == library) else panic("{library} isn't listed")
  Server.progress.skip_all(backlog.library_id, Seen.of(backlog.offers), remark)
}

pub fn Group.move_bo_to_cedar(self) {
  listed = @coordinator.send(Server.libraries.list())
  change = Edit<Text?>.of(listed[1].id, listed[2].id)
  _ = @coordinator.send(Server.people.set_library(id_of(@coordinator, "bo"), change))
}

// Adds Elm, Fir and Gum, which hold nothing, and returns Eve, Fay and Gus, who work there.
pub fn more_borrowers() -> (TestClient, TestClient, TestClient) {
  (librarian_at("Elm", "eve"), librarian_at("Fir", "fay"), librarian_at("Gum", "gus"))
}

// Cedar accepts Ash's request for volume 20, due March 29, and then Elm and Fir ask for it. Those
// are requests 1 to 3. This returns Eve, Fay and Gus.
pub fn Group.queue_for_20(self) -> (TestClient, TestClient, TestClient) {
  (eve, fay, gus) = more_borrowers()
  @cy.send(@step(@ask_for(20), :accept))
  _ = (@ask_as(eve, 20), @ask_as(fay, 20))
  (eve, fay, gus)
}

// Ash borrows the volume, which has to be offered to this lender first, and loses it.
pub fn Group.lose(self, lender: TestClient, volume: Volume) {
  @bring_to(:lost, @ask_for(volume), lender)
}

// The call that the lender's screen would send for the first missing volume.
pub fn Group.put_back(self, lender: TestClient) -> ExportCall<()> {
  loss = lender.send(Server.holdings.of_journal(@moss)).absent.filter_map(it => it.loss)[0]
  Server.holdings.put_back(library_of(lender), @moss, Seen.of(loss))
}

pub fn set_lending(librarian: TestClient, is_lending: Bool) {
  own = librarian.send(Server.libraries.list()).first_where(it => it.is_mine) else never
  change = Edit.of(own.details, LibraryDetails { ..own.details, is_lending })
  _ = librarian.send(Server.libraries.update(own.id, change))
}

// Adds a library, and returns a librarian who works there.
pub fn librarian_at(library: Str, name: Str) -> TestClient {
  details = LibraryDetails { name: library, address: "1 {library} Street" }
  invited(name, library_id: signed_in("admin").send(Server.libraries.add(details))).0
}

// Returns the library's id, which is empty for someone who has none or isn't signed in.
pub fn library_of(person: TestClient) -> Text {
  own = person.send(Server.account.my_library()) catch _ { none }
  own?.id else ""
}

pub fn set_holdings(librarian: TestClient, journal_id: Str, note: Str) {
  saved = librarian.send(Server.holdings.of_journal(journal_id)).own_note else ""
  _ = librarian.send(Server.holdings.set(library_of(librarian), journal_id, Edit.of(saved, note)))
}

pub fn paste_holdings(librarian: TestClient, pasted: Str) {
  rows = librarian.send(Server.pasting.preview(pasted))
  librarian.send(Server.pasting.save(library_of(librarian), Seen.of(rows)))
}

// Sends the writes that two_worlds can't make up by itself, so that it compares their replies.
// Someone who is refused a preview sends a row of their own.
pub fn try_paste_and_sample(outsider: TestClient, pasted: Str) {
  rows = outsider.send(Server.pasting.preview(pasted)) catch _ {
    [PlannedRow { number: 1, title: "Moss", note: "1-5" }]
  }

  _ = outsider.post_call(Server.pasting.save(library_of(outsider), Seen.of(rows)))
  _ = outsider.post_call(Server.sample.load())
}

// ## Reading requests and screens

// Where each request stands, from number 1 on, as in "offered Birch" or "waiting".
pub fn Group.standings(self) -> List<Text> {
  @coordinator.send(Server.requests.list(Query { sort: "number", page_size: 100 })).rows
    .map(row => Text("{row.stage.name} {row.lender else ""}".trim()))
}

pub fn Group.summary(self, number: Int) -> Summary {
  @coordinator.send(Server.requests.one(number)).summary
}

// What Follow up lists first, as in "Birch 3".
pub fn Group.backlogs(self) -> List<Text> {
  @coordinator.send(Server.desk.backlogs()).map(it => "{it.library} {it.offers.size}")
}

// A request's history as this person is shown it, as in "Birch declined: bo “At the bindery”".
pub fn history_of(viewer: TestClient, number: Int) -> List<Text> {
  viewer.send(Server.requests.one(number)).history.map(event => {
    remark: Text = if event.remark.is_empty() { "" } else { " “{event.remark}”" }
    "{event.text}: {event.person else "nobody"}{remark}"
  })
}

// The texts of one part of each row in a titled list. After someone else's change, wait a few
// seconds first, so that the page can catch up.
pub fn tray(tab: BrowserTab, title: Str, part: Str = "a") -> List<Text> {
  tab.texts(css("section[aria-label='{title}'] {part}"))
}

// ## Reading mail

// The whole text of each email that the relay has taken for this person, in order.
pub fn inbox(since: Checkpoint, name: Str) -> List<Text> {
  since.outgoing_calls("MAIL {name}@example.com").map(sent => copy sent.body)
}

// For who is told what: each email that `act` causes, as its person's name and its first line.
pub fn mail_after(act: fn()) -> List<Text> {
  wait(30s)
  since = checkpoint()
  act()
  wait(30s)
  ["ann", "bo", "cy", "eve", "fay", "gus", "kim"].flat_map(
    name => inbox(since, name).map(mail => "{name}: {mail.lines()[0]}")
  )
}

// For the order of emails: what one person has been told about a volume of Moss, with any due date.
pub fn news_of(since: Checkpoint, name: Str, volume: Int) -> List<Text> {
  inbox(since, name).filter_map(mail => {
    lines = mail.lines()
    news = try lines[0].strip_prefix("Moss, vol. {volume}: ")
    if lines[2].strip_prefix("It's due back on ") is some(day) {
      "{news} {day}"
    } else {
      Text(news)
    }
  })
}
