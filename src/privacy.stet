// Proves that replies don't depend on what their caller may not see. Each proof makes a reply,
// changes a secret, and makes the reply again. Nothing calls them.
import calls { Seen }
import time
import extra/data_table { Query }
import server/backend { Now, ServerZone, Staff, User }
import server/private_rows { Private }
import ../share/steps { Step }
import ./access
import ./desk
import ./history
import ./progress
import ./readers
import ./request { ReaderName, Remark, Request }
import ./requests
import ./roles { Role }
import ./state { State }
import ./summary
import ./summary { Present, Summary, Version }

type Outcome<T, E> = replied(T) | refused(E)

fn outcome<T, E>(call: fn() -> T fails E) -> Outcome<T, E> {
  :replied(call() catch refusal { return :refused(refusal) })
}

// ## Requests

// This doesn't ask access.stet, or a slip there would change the rule along with the code.
spec fn is_hidden(db: State, user: User, saved: Request) -> Bool {
  user.role < Role.coordinator.rank()
    and not (db.workplaces.row(user.id) is some(id) and saved.concerns(id))
}

// Every export that takes one request's number. Add a case for each new one.
pub type NumberedCall =
  | open(Int)
  | erase_reader(Int)
  | take_step(Seen<Version>, Step, Remark, time.Date?)

fn NumberedCall.number(self) -> Int {
  match self {
    :open(number) | :erase_reader(number) => number
    :take_step(seen, _, _, _) => seen.value.number
  }
}

fn make_call(edit db: State, user: User, now: Now, zone: ServerZone, call: NumberedCall) {
  match call {
    :open(number) => _ = requests.one(user, db, now, zone, number)
    :erase_reader(number) => readers.erase(user, edit db, number)
    :take_step(seen, step, remark, due) => {
      progress.take_step(user, edit db, now, zone, seen, step, remark, due)
    }
  }
}

// A call about a hidden request is refused, in just the way that it would be if there were no such
// request.
pub fn hidden_request_seems_missing(
  edit db: State,
  user: User,
  now: Now,
  zone: ServerZone,
  call: NumberedCall,
) -> ProofOnly<Bool> fails nothing {
  claim result

  spec was_hidden = db.requests.row(call.number()) is some(saved) and is_hidden(db, user, saved)
  var other_db = copy db

  // allow(lost-edit): this copy is only for comparing.
  other_db.requests.remove(call.number())
  with_it = outcome(() => make_call(edit db, user, now, zone, call))
  without_it = outcome(() => make_call(edit other_db, user, now, zone, call))
  proof_only(if was_hidden { with_it is :refused(_) and identical(with_it, without_it) })
}

// A librarian who tries to skip all of a library's offers gets one refusal, whatever requests there
// are.
pub fn skip_all_hides_requests(
  edit db: State,
  user: User,
  now: Now,
  zone: ServerZone,
  library_id: Text,
  seen: Seen<List<Version>>,
  remark: Remark,
  number: Int,
) -> ProofOnly<Bool> fails nothing {
  proved require user.role < Role.coordinator.rank()

  claim result

  var other_db = copy db

  // allow(lost-edit): this copy is only for comparing.
  other_db.requests.remove(number)
  with_it = outcome(() => progress.skip_all(user, edit db, now, zone, library_id, seen, remark))
  without_it =
    outcome(() => progress.skip_all(user, edit other_db, now, zone, library_id, seen, remark))
  proof_only(with_it is :refused(_) and identical(with_it, without_it))
}

// ## Readers' names
// There's a proof for each query that shows requests, and they cover coordinators and admins too.
// Each first makes the parts of the reply that are given the tables, and proves that those agree.

// A `name` of none erases it.
pub data ReaderChange { number: Int, name: Private<ReaderName>? }

// Makes the change in a copy, unless the old name or the new one is the user's own library's.
fn with_others_reader(db: State, user: User, change: ReaderChange) -> State {
  ReaderChange { number, name } = change
  var other = copy db
  if db.workplaces.get(user.id) is some(own)
      and (db.readers.get(number)?.owner == own or name?.owner == own) {
    return other
  }

  if name is some(given) { other.readers.put(number, given) } else { other.readers.remove(number) }
  other
}

pub fn request_hides_reader(
  db: State,
  user: User,
  now: Now,
  zone: ServerZone,
  number: Int,
  change: ReaderChange,
) -> ProofOnly<Bool> fails nothing {
  claim result

  other = with_others_reader(db, user, change)
  {
    viewer = access.viewer(db, user)
    saved = access.request(db, viewer, number)
    parts = (
      Summary(db, viewer, Present(now, zone), number, saved),
      history.events(db, saved),
      history.turns(db, saved),
    )
    other_parts = (
      Summary(other, viewer, Present(now, zone), number, saved),
      history.events(other, saved),
      history.turns(other, saved),
    )
    prove identical(parts, other_parts)
  } catch _ {}

  reply = outcome(() => requests.one(user, db, now, zone, number))
  other_reply = outcome(() => requests.one(user, other, now, zone, number))
  proof_only(identical(reply, other_reply))
}

// This includes a search for the name, and the count of what's found.
pub fn list_hides_reader(
  db: State,
  user: User,
  now: Now,
  zone: ServerZone,
  query: Query,
  change: ReaderChange,
) -> ProofOnly<Bool> fails nothing {
  claim result

  other = with_others_reader(db, user, change)
  {
    viewer = access.viewer(db, user)
    listed = access.requests(db, viewer)
    rows = summary.of_each(db, viewer, Present(now, zone), listed)
    other_rows = summary.of_each(other, viewer, Present(now, zone), listed)
    prove identical(rows, other_rows)
  } catch _ {}

  reply = outcome(() => requests.list(user, db, now, zone, query))
  other_reply = outcome(() => requests.list(user, other, now, zone, query))
  proof_only(identical(reply, other_reply))
}

pub fn desk_hides_reader(
  db: State,
  user: User,
  now: Now,
  zone: ServerZone,
  change: ReaderChange,
) -> ProofOnly<Bool> fails nothing {
  claim result

  other = with_others_reader(db, user, change)
  {
    viewer = access.viewer(db, user)
    (listed, other_listed) = (desk.on_desk(db, viewer, now), desk.on_desk(other, viewer, now))
    prove identical(listed, other_listed)
    rows = summary.of_each(db, viewer, Present(now, zone), listed)
    other_rows = summary.of_each(other, viewer, Present(now, zone), listed)
    prove identical(rows, other_rows)
  } catch _ {}

  reply = outcome(() => desk.mine(user, db, now, zone))
  other_reply = outcome(() => desk.mine(user, other, now, zone))
  proof_only(identical(reply, other_reply))
}

pub fn follow_up_hides_reader(
  db: State,
  staff: Staff,
  now: Now,
  zone: ServerZone,
  change: ReaderChange,
) -> ProofOnly<Bool> fails nothing {
  claim result

  other = with_others_reader(db, User.of_staff(staff), change)
  {
    viewer = access.viewer(db, User.of_staff(staff))
    listed = access.all_open_requests(db, viewer)
    rows = summary.of_each(db, viewer, Present(now, zone), listed)
    other_rows = summary.of_each(other, viewer, Present(now, zone), listed)
    prove identical(rows, other_rows)
  } catch _ {}

  reply = outcome(() => desk.to_follow_up(staff, db, now, zone))
  other_reply = outcome(() => desk.to_follow_up(staff, other, now, zone))
  proof_only(identical(reply, other_reply))
}

pub fn backlogs_hide_reader(db: State, staff: Staff, change: ReaderChange) -> ProofOnly<Bool>
    fails nothing {
  claim result

  other = with_others_reader(db, User.of_staff(staff), change)
  reply = outcome(() => desk.backlogs(staff, db))
  other_reply = outcome(() => desk.backlogs(staff, other))
  proof_only(identical(reply, other_reply))
}
