// Who may see and do what. Queries and mutations get their rows from these functions, and don't
// test the user themselves.
import calls
import server/backend { User }
import server/private_rows
import ../share/steps { Party, Stage, Step, on_another_loan, outcome }
import ./catalog { Holding, Journal, Library }
import ./copies
import ./request { CopyId, Request, Requests }
import ./roles { Role }
import ./state { State }

// Someone who works at a library, or coordinates the group. Only this module can make one.
pub check Viewer { pub readonly id: Text, pub readonly library_id: Text?, is_coordinator: Bool }

const no_library =
  "You haven't been placed at a library yet. A coordinator can do that under People."

pub fn viewer(db: State, user: User) -> Viewer {
  claim if succeeds {
    result.library_id == db.workplaces.row(user.id)
      and result.is_coordinator == (user.role >= Role.coordinator.rank())
  }

  library_id = db.workplaces.get(user.id)
  is_coordinator = user.role >= Role.coordinator.rank()
  if library_id is none and not is_coordinator { fail calls.forbidden(no_library) }
  Viewer { id: user.id, library_id, is_coordinator }
}

pub fn Viewer.works_at(self, library_id: Str) -> Bool { @library_id == library_id }

// The id of the library that they act for.
pub fn Viewer.own_library(self) -> Text { @library_id else fail calls.forbidden(no_library) }

const has_been_moved =
  "You've been moved to another library since you began this, so nothing was saved."

// A form names the library that it was filled in for, since its user can be moved while it's open.
pub fn acting_for(db: State, user: User, library_id: Str) -> Viewer {
  claim if succeeds {
    db.workplaces.row(user.id) == library_id and result.library_id == library_id
  }

  librarian = viewer(db, user)
  if librarian.own_library() != library_id { fail calls.forbidden(has_been_moved) }
  librarian
}

// ## Libraries

pub fn libraries(db: State, _viewer: Viewer) -> List<(Text, Library)> {
  db.libraries.all().to_list()
}

pub fn Viewer.may_edit_library(self, id: Str) -> Bool { @is_coordinator or @works_at(id) }

pub fn library_to_edit(db: State, editor: Viewer, id: Str) -> Library {
  if not editor.may_edit_library(id) { fail calls.forbidden("You can only edit your own library.") }
  db.libraries.get(id) else fail calls.not_found("There's no such library.")
}

// ## Journals and holdings

pub fn journals(db: State, _viewer: Viewer) -> List<(Text, Journal)> { db.journals.all().to_list() }

pub fn journal(db: State, _viewer: Viewer, id: Str) -> Journal {
  db.journals.get(id) else fail calls.not_found("There's no such journal.")
}

pub fn holdings(db: State, _viewer: Viewer, journal_id: Str) -> List<((Text, Text), Holding)> {
  db.holdings.all().under(journal_id).to_list()
}

pub fn own_holding(db: State, librarian: Viewer, journal_id: Str) -> Holding? {
  db.holdings.get((journal_id, try librarian.library_id))
}

// The journal's busy and missing copies, once each, and without the requests that have them.
pub fn absent_copies(db: State, _viewer: Viewer, journal_id: Str) -> List<CopyId> {
  busy =
    db.requests.all_by(it => it.busy).under(journal_id).values().filter_map(it => it.busy_copy())
  Set.of(busy + db.missing.all().under(journal_id).keys()).keys().sorted()
}

// ## Requests

pub spec fn Viewer.may_see(self, saved: Request) -> Bool {
  @is_coordinator or (@library_id is some(id) and saved.concerns(id))
}

// A library that's still waiting its turn is told no more than a stranger would be.
pub fn request(db: State, asker: Viewer, number: Int) -> Request {
  if db.requests.get(number) is some(saved) and (asker.is_coordinator or asker.is_party_to(saved)) {
    return saved
  }

  fail calls.not_found("There's no such request, or it hasn't come to your library.")
}

pub fn own_request(db: State, librarian: Viewer, number: Int) -> Request {
  saved = request(db, librarian, number)
  if librarian.works_at(saved.ask.borrower_id) { return saved }
  fail calls.forbidden(wrong_party(:borrower, had_a_turn: false))
}

// This is the only way to a reader's name, as main.stet claims.
pub fn reader_name(db: State, librarian: Viewer, number: Int) -> Text? {
  claim if result is not none {
    db.readers.row(number) is some(stored) and librarian.library_id == stored.owner
  }

  name = try db.readers.get(number)
  Text(try name.read(private_rows.read_as(try librarian.library_id)))
}

pub fn requests(db: State, asker: Viewer) -> List<(Int, Request)> {
  // Nothing that has come to their library is left out.
  claim every number: Int {
    if succeeds and db.requests.row(number) is some(saved) {
      (asker.is_coordinator or (asker.library_id is some(id) and saved.was_opened_to(id)))
        == any (listed, _) in result { listed == number }
    }
  }

  if asker.is_coordinator { return db.requests.all().to_list() }
  db.requests.all_with_key(it => it.party, asker.own_library()).to_list()
}

fn Viewer.is_party_to(self, saved: Request) -> Bool { saved.parties().any(id => @works_at(id)) }

// What the librarian's library is borrowing, lending or being asked for, oldest first.
pub fn own_open_requests(db: State, librarian: Viewer) -> List<(Int, Request)> {
  claim every (_, saved) in result { librarian.may_see(saved) }

  id = librarian.library_id else return []
  borrowing = db.requests.all_with_key(it => it.open_borrowing, id).to_list()
  lending = db.requests.all_with_key(it => it.open_lending, id).to_list()
  (borrowing + lending).sorted_by(((number, _)) => number)
}

// The requests that the librarian's library has made, and that have changed since then.
pub fn own_requests_changed_since(
  db: State,
  librarian: Viewer,
  since: Moment,
) -> List<(Int, Request)> {
  claim every (_, saved) in result { librarian.may_see(saved) }

  id = librarian.library_id else return []
  var found = db.requests.all_by(it => it.changed).under(id).from((id, since)).to_list()

  // A proof doesn't know which rows this kind of walk finds, so each is tested.
  found.retain(((_, saved)) => saved.ask.borrower_id == id)
  found
}

// Someone who has no library yet can still open their account, whose header shows this.
pub fn own_offer_count(db: State, user: User) -> Int {
  id = db.workplaces.get(user.id) else return 0
  db.requests.count_by(it => it.offered, id)
}

pub fn all_open_requests(db: State, asker: Viewer) -> List<(Int, Request)> {
  asker.check_is_coordinator()
  db.requests.all_by(it => it.open_borrowing).to_list()
}

// The offers that a library hasn't answered, lowest number first.
pub fn offers_to(db: State, asker: Viewer, library_id: Str) -> List<(Int, Request)> {
  asker.check_is_coordinator()
  db.requests.all_with_key(it => it.offered, library_id).to_list()
}

fn Viewer.check_is_coordinator(self) {
  if not @is_coordinator {
    fail calls.forbidden(wrong_party(:coordinator, had_a_turn: false))
  }
}

pub fn request_to_advance(db: State, mover: Viewer, number: Int, step: Step) -> Request {
  saved = request(db, mover, number)
  if mover.step_refusal(db.requests, saved, step) is some(reason) { fail calls.forbidden(reason) }
  saved
}

// Each change of date sends mail and adds to the history, which is saved whole.
const max_due_date_changes = 20

const no_more_changes = "A loan's due date can only be changed {max_due_date_changes} times."

// Returns why they may not take this step now, or none if they may. The page's buttons come from
// this too, so it offers only what the server would allow.
pub fn Viewer.step_refusal(self, others: Requests, saved: Request, step: Step) -> Str? {
  // The library whose turn it is can always answer, and nobody else can, even a coordinator. It
  // can't accept while its copy is on another loan.
  claim if step is :accept | :decline {
    (result is none)
      == (saved.stage is :offered
        and @library_id == saved.lender_id()
        and (step is :decline or not copies.is_held_up(others, saved)))
  }

  claim if step is :skip {
    (result is none) == (saved.stage is :offered | :accepted and @is_coordinator)
  }

  claim if step is :renew {
    (result is none)
      == (saved.stage is :accepted | :received
        and @library_id == saved.lender_id()
        and saved.due_date_changes() < 20)
  }

  if not @acts_as(step.party, saved) {
    had_a_turn = @is_party_to(saved) and not @works_at(saved.ask.borrower_id)
    return wrong_party(step.party, had_a_turn)
  }

  if outcome(step, saved.stage) is :not_now { return wrong_time(saved.stage) }
  if step is :accept and copies.is_held_up(others, saved) { return on_another_loan }
  if step is :renew and saved.due_date_changes() >= max_due_date_changes { return no_more_changes }
  none
}

fn Viewer.acts_as(self, party: Party, saved: Request) -> Bool {
  match party {
    :borrower => @works_at(saved.ask.borrower_id)
    :lender => saved.lender_id() is some(id) and @works_at(id) and saved.stage is not :unfilled
    :coordinator => @is_coordinator
  }
}

table wrong_party(party: Party, had_a_turn: Bool) -> Str {
  :lender      | true  => "Your library's turn has passed, so this request is no longer with you."
  :lender      | false => "Only the lending library can do that."
  :borrower    | _     => "Only the borrowing library can do that."
  :coordinator | _     => "Only a coordinator can do that."
}

table wrong_time(stage: Stage) -> Str {
  :waiting   => "This request is waiting for a copy, so no library has it."
  :offered   => "That can't be done yet, since nobody has accepted this request."
  :accepted  => "This request has been accepted, and the volume is on its way."
  :received  => "That can't be done now, since the borrower has the volume."
  :sent_back => "The volume has already been sent back."
  :completed => "The volume has already been checked in."
  :unfilled  => "This request has closed, since every library has had its turn."
  :canceled  => "The borrower has canceled this request."
  :lost      => "A coordinator has closed this loan as lost."
}
