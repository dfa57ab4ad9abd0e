// These tests break each rule in `State.rules` on purpose. The mutations never do, so nothing else
// would notice if a rule were weakened or removed.
import time
import ../share/volumes { Run, Volume, Volumes }
import ../share/steps { Stage, Step }
import ./request { Entry, Happening, Place }
import ./routing

const coordinator = Role.coordinator.rank()

// Ann works at Ash, Bo at Birch and Cy at Cedar. Each library holds volumes 1 to 9 of Moss.
pub fn group() -> State {
  var db = State {}
  db.journals.put("moss", Journal { title: "Moss" })
  for (person, library) in [("ann", "ash"), ("bo", "birch"), ("cy", "cedar")] {
    db.libraries.put(library, Library { name: library })
    db.workplaces.put(person, library)
    db.holdings.put(("moss", library), up_to(9))
  }

  db
}

pub fn up_to(last: Volume) -> Holding {
  Holding { note: "1-{last}", volumes: Volumes { runs: [Run { first: 1, last }] } }
}

// Ash asks for volume 5, and the line is Birch and then Cedar.
fn ashs_request(stage: Stage) -> Request {
  Request {
    ask: Ask { borrower_id: "ash", journal_id: "moss", volume: 5 },
    line: ["birch", "cedar"].map(library_id => Place { library_id, borrowed: 0, lent: 0 }),
    stage,
    history: [entry_for(:requested, "ash"), entry_for(:offered, "birch")],
  }
}

fn entry_for(what: Happening, library_id: Str) -> Entry {
  Entry { at: Moment.epoch(), what, library_id }
}

// The request at another stage and turn, with one more entry in its history. If it stays where it
// is, it gets a new due date.
fn moved(saved: Request, stage: Stage, turn: Size? = 0) -> Request {
  if stage == saved.stage and turn == saved.turn { return renewed(saved) }
  what: Happening = if turn == saved.turn { :took(:accept) } else { :offered }
  entry = if turn is some(at) {
    entry_for(what, saved.line[at].library_id)
  } else {
    entry_for(if stage is :waiting { :began_waiting } else { :ran_out }, "ash")
  }

  Request { ..saved, stage, turn, history: saved.history + [entry] }
}

fn renewed(saved: Request) -> Request {
  due = (saved.due else time.date(Moment.epoch())).plus_days(1)
  Request {
    ..saved,
    due,
    history: saved.history + [entry_for(:took(:renew), saved.lender_id() else "ash")],
  }
}

// Returns whether the rules let `user_id` make this edit. `saved` is request 1 beforehand.
fn is_allowed(
  user_id: Str,
  role: Int = 0,
  saved: Request? = none,
  make_edit: fn(edit State),
) -> Bool {
  var before = group()
  if saved is some(first) { before.requests.put(1, first) }
  is_allowed_from(before, user_id, role, make_edit)
}

// Any new steps in request 1 get the user's name, so that an edit isn't refused for lack of it.
fn is_allowed_from(before: State, user_id: Str, role: Int, make_edit: fn(edit State)) -> Bool {
  var after = copy before
  make_edit(edit after)
  _ = after.requests.update(1, changed => {
    for i in (before.requests.get(1)?.history.size else 0)..changed.history.size {
      edit entry = changed.history[i]
      if entry.what is :requested | :took(_) { entry.person_id = user_id }
    }
  })

  passes_rules(before, after, user_id, role)
}

fn passes_rules(before: State, after: State, user_id: Str, role: Int = 0) -> Bool {
  var tx = saved_state.fake_tx(user_id, Moment.epoch(), role)
  saved_state.run_rules(before, after, edit tx)
  tx.broken_rule is none  // It's an Error, whose text() is the rule's message, or else its name.
}

test "only a coordinator can set someone else's name" {
  expect is_allowed("ann", current => current.names.put("ann", "Ann"))
  expect not is_allowed("bo", current => current.names.put("ann", "Ann"))
  expect is_allowed("bo", coordinator, current => current.names.put("ann", "Ann"))
}

test "nobody can turn off someone else's email" {
  expect is_allowed("ann", db => db.mail_choices.put("ann", false))
  expect not is_allowed("bo", coordinator, db => db.mail_choices.put("ann", false))
}

test "only a coordinator can say where someone works" {
  expect is_allowed("ann", coordinator, db => db.workplaces.put("bo", "ash"))
  expect not is_allowed("bo", db => db.workplaces.put("bo", "ash"))
}

test "a library is added by a coordinator, edited by them or its own people, and never removed" {
  elm = Library { name: "Elm" }
  expect is_allowed("bo", coordinator, db => db.libraries.put(each("ash", "elm"), elm))
  expect is_allowed("ann", db => db.libraries.put("ash", elm))
  expect not is_allowed("bo", db => db.libraries.put(each("ash", "elm"), elm))
  expect not is_allowed("ann", coordinator, db => db.libraries.remove("ash"))
}

test "a journal is added by someone in the group, corrected by a coordinator, and never removed" {
  fern = Journal { title: "Fern" }
  expect is_allowed("ann", db => db.journals.put("fern", fern))
  expect is_allowed("ann", coordinator, db => db.journals.put("moss", fern))
  expect not is_allowed("stranger", db => db.journals.put("fern", fern))
  expect not is_allowed("ann", db => db.journals.put("moss", fern))
  expect not is_allowed("ann", coordinator, db => db.journals.remove("moss"))
}

test "two libraries can't share a name, and two journals can't share a title" {
  id: Text = each("ash", "elm")
  expect not is_allowed("kim", coordinator, db => db.libraries.put(id, Library {
    name: "BIRCH\u{a0}",
  }))

  expect not is_allowed("kim", coordinator, db => db.journals.put("fern", Journal {
    title: "Mo\u{ad}ss",
  }))
}

test "twin journals that an earlier release saved can still be used, and renamed" {
  var before = group()
  before.journals.put("twin", Journal { title: "Mo\u{ad}ss" })
  expect is_allowed_from(before, "ann", 0, db => db.holdings.put(("twin", "ash"), up_to(5)))

  title: Text = each("Moss (old)", "Moss")
  is_renamed =
    is_allowed_from(before, "kim", coordinator, db => db.journals.put("twin", Journal { title }))
  expect is_renamed == (title != "Moss")
}

test "only a library's own people can change its holdings" {
  expect is_allowed("ann", db => db.holdings.put(("moss", "ash"), up_to(20)))
  expect not is_allowed("bo", each(0, coordinator), db => db.holdings.remove(("moss", "ash")))
}

test "a library's volumes are saved just as its note reads" {
  nine = up_to(9)
  expect is_allowed("ann", db => db.holdings.put(("moss", "ash"), Holding {
    ..nine,
    note: "v.1 to v.9",
  }))

  note: Text = each("1-8", "1-10", "1-9 except 5", "most of 1-9", "")
  expect not is_allowed("ann", db => db.holdings.put(("moss", "ash"), Holding { ..nine, note }))
  expect not is_allowed("ann", db => db.holdings.put(("moss", "ash"), Holding {
    ..nine,
    volumes: up_to(10).volumes,
  }))
}

test "a saved note that would now be refused keeps its reading until it's saved again" {
  var before = group()
  before.holdings.put(("moss", "birch"), up_to(1850))
  expect before.holds("birch", Ask { borrower_id: "ash", journal_id: "moss", volume: 1850 })
  expect is_allowed_from(before, "ann", 0, db => db.requests.put(1, ashs_request(:offered)))
  expect is_allowed_from(before, "bo", 0, db => db.holdings.put(("fern", "birch"), up_to(5)))
  expect not is_allowed_from(before, "bo", 0, db => db.holdings.put(("moss", "birch"), up_to(1851)))
}

test "a request is made by the borrower's own people, and starts on offer or waiting" {
  expect is_allowed("ann", db => db.requests.put(1, ashs_request(:offered)))
  expect not is_allowed("bo", coordinator, db => db.requests.put(1, ashs_request(:offered)))
  expect not is_allowed("ann", db => db.requests.put(1, ashs_request(:accepted)))
  expect not is_allowed("ann", db => db.requests.put(1, Request {
    ..ashs_request(:offered),
    turn: 1,
    history: [entry_for(:requested, "ash"), entry_for(:offered, "cedar")],
  }))
}

test "a new request gets the line that the holdings and balances call for" {
  fair = ashs_request(:offered)
  line = each(fair.line.reversed(), [copy fair.line[0]], fair.line + fair.line)
  history = [entry_for(:requested, "ash"), entry_for(:offered, line[0].library_id)]
  expect not is_allowed("ann", db => db.requests.put(1, Request { ..fair, line, history }))
}

test "a request is only offered to a library that holds the volume" {
  var saved = ashs_request(:accepted)
  saved.ask.volume = each(9, 10)
  expect who_may_move(saved, :offered, turn: 1).is_empty() == (saved.ask.volume == 10)
}

// The rules about lines and turns excuse the sample, so this is the only one that can refuse it.
test "even a sample request is only offered to a library that holds the volume" {
  holder: Text = each("birch", "cedar")
  is_loaded = is_allowed_from(State {}, "kim", coordinator, db => {
    db.holdings.put(("moss", holder), up_to(9))
    db.requests.put(1, ashs_request(:offered))
  })

  expect is_loaded == (holder == "birch")
}

test "a library that gives up a volume isn't left with an offer for it" {
  saved = ashs_request(:offered)
  expect is_allowed("bo", saved: saved, db => db.holdings.put(("moss", "birch"), up_to(5)))
  expect not is_allowed("bo", saved: saved, db => db.holdings.put(("moss", "birch"), up_to(4)))
  expect not is_allowed("bo", saved: saved, db => db.holdings.remove(("moss", "birch")))
}

test "a request is never removed or rewritten, and no library gets a second turn" {
  saved = moved(ashs_request(:offered), :offered, turn: 1)
  accepted = moved(saved, :accepted, turn: 1)
  expect who_may(saved, accepted) == ["cy"]
  expect who_may(saved, Request { ..accepted, history: [] }).is_empty()
  expect who_may(saved, Request { ..accepted, history: accepted.history.reversed() }).is_empty()
  var reworded = copy accepted
  reworded.history[0].remark = "We never said that."
  expect who_may(saved, reworded).is_empty()
  expect who_may(saved, Request { ..accepted, ask: Ask { ..saved.ask, volume: 6 } }).is_empty()
  expect who_may(saved, Request { ..accepted, line: saved.line.reversed() }).is_empty()
  turned_back = moved(saved, :offered, turn: 0)
  expect who_may(saved, turned_back).is_empty()
  expect not request_rules.gives_no_second_turn(saved, turned_back)
  expect not is_allowed("ann", coordinator, saved: saved, db => db.requests.remove(1))
}

test "each change to a request adds to its history" {
  saved = ashs_request(:offered)
  changed = each(moved(saved, :offered, turn: 1), moved(saved, :accepted), moved(saved, :canceled))
  expect not who_may(saved, changed).is_empty()
  expect who_may(saved, Request { ..changed, history: saved.history }).is_empty()
}

const signatures: List<Text?> = [none, "ann", "bo"]

test "each step in a history names the person who took it" {
  var before = group()
  saved = ashs_request(:offered)
  before.requests.put(1, saved)
  (step, by_hand, by_desk) =
    (Step.all[each(0..Step.all.size)], signatures[each(0..3)], signatures[each(0..3)])
  added = [
    Entry { ..entry_for(:took(step), "birch"), person_id: by_hand },
    Entry { ..entry_for(:offered, "cedar"), person_id: by_desk },
  ]

  var after = copy before
  after.requests.put(1, Request { ..saved, turn: 1, history: saved.history + added })
  expect passes_rules(before, after, "bo") == (by_hand == "bo" and by_desk is none)
}

test "a new request names the person who made it" {
  var after = group(), made = ashs_request(:offered)
  made.history[0].person_id = signatures[each(0..3)]
  after.requests.put(1, made)
  expect passes_rules(group(), after, "ann") == (made.history[0].person_id == "ann")
}

const birchs_copy: CopyId = ("moss", "birch", 5)

fn who_may(saved: Request, changed: Request) -> List<Text> {
  everyone: List<Text> = ["ann", "bo", "cy", "coordinator", "stranger"]
  everyone.filter(id => {
    role = if id == "coordinator" { coordinator } else { 0 }
    is_allowed(id, role, saved: saved, db => {
      db.requests.put(1, changed)
      if changed.stage is :lost { db.missing.put(birchs_copy, Moment.epoch()) }
    })
  })
}

fn who_may_move(saved: Request, stage: Stage, turn: Size = 0) -> List<Text> {
  who_may(saved, moved(saved, stage, turn: turn))
}

test "each step is taken by the right party, and in order" {
  stages = Stage.all.filter(it => it is not :waiting)  // Waiting has tests of its own, below.
  (from, to) = (stages[each(0..8)], stages[each(0..8)])
  expected: List<Text> = match (from, to) {
    (:offered, :accepted) | (:sent_back, :completed) => ["bo"]
    (:accepted, :accepted) | (:received, :received) => ["bo"]
    (:offered, :canceled) | (:accepted, :received) | (:received, :sent_back) => ["ann"]
    (:offered | :accepted, :unfilled) => ["bo", "coordinator"]
    (:accepted | :received | :sent_back, :lost) => ["coordinator"]
    else => []
  }

  var saved = ashs_request(from)
  saved.line.truncate(1)  // It can only be unfilled if nobody is left in line.
  expect who_may_move(saved, to) == expected
}

test "a turn is only ended by its library, or by a coordinator, before the volume arrives" {
  expect who_may_move(ashs_request(:offered), :offered, turn: 1) == ["bo", "coordinator"]
  expect who_may_move(ashs_request(:accepted), :offered, turn: 1) == ["bo", "coordinator"]
  too_late = ashs_request(each(:received, :unfilled, :canceled))
  expect who_may_move(too_late, :offered, turn: 1).is_empty()
  expect who_may_move(ashs_request(:offered), :accepted, turn: 1).is_empty()
}

test "a change moves a request along, or is one of its lender's 20 new due dates" {
  var saved = ashs_request(each(:accepted, :received))
  for _ in 0..20 {
    changed = renewed(saved)
    expect who_may(saved, changed) == ["bo"]
    expect who_may(saved, Request { ..changed, due: saved.due }).is_empty()
    uncounted = saved.history + [entry_for(:took(:accept), "birch")]
    expect who_may(saved, Request { ..changed, history: uncounted }).is_empty()
    saved = changed
  }

  expect who_may(saved, renewed(saved)).is_empty()
}

test "a loan whose date an earlier release let be changed 300 times can still move along" {
  var saved = ashs_request(:accepted)
  for _ in 0..300 { saved = renewed(saved) }
  expect who_may(saved, renewed(saved)).is_empty()
  expect who_may_move(saved, :received) == ["ann"]
  expect who_may_move(saved, :offered, turn: 1) == ["bo", "coordinator"]
}

type Standing = ready | paused | lacks_the_volume | busy | busy_and_paused | busy_and_lacking

// Ash's request is with Birch, and then Cedar, Elm and Fir are in line.
test "no library that could lend a request loses its turn" {
  var before = group(), saved = ashs_request(each(:offered, :accepted))
  saved.line += ["elm", "fir"].map(library_id => Place { library_id, borrowed: 0, lent: 0 })
  before.requests.put(1, saved)
  (standings, expected) = each(
    ([Standing.ready, :ready, :ready], "offered cedar"),
    ([Standing.paused, :ready, :ready], "offered elm"),
    ([Standing.lacks_the_volume, :ready, :paused], "offered elm"),
    ([Standing.paused, :lacks_the_volume, :ready], "offered fir"),
    ([Standing.lacks_the_volume, :paused, :paused], "unfilled nobody"),
    ([Standing.busy, :ready, :ready], "offered elm"),
    ([Standing.busy_and_paused, :paused, :ready], "offered fir"),
    ([Standing.paused, :busy, :lacks_the_volume], "waiting nobody"),
    ([Standing.busy_and_paused, :paused, :paused], "waiting nobody"),
    ([Standing.busy_and_lacking, :paused, :paused], "unfilled nobody"),
  )
  for i, standing in standings {
    id = saved.line[i + 1].library_id
    before.libraries.put(id, Library {
      name: id,
      is_lending: standing is not :paused | :busy_and_paused,
    })

    before.holdings.put(
      ("moss", id),
      up_to(if standing is :lacks_the_volume | :busy_and_lacking { 4 } else { 5 }),
    )
    if standing is :busy | :busy_and_paused | :busy_and_lacking {
      before.requests.put(i + 2, loan_from(id))
    }
  }

  expect allowed_moves(before, saved) == [expected]
}

// Tries every way to end Birch's turn: passing over any of the others, and then offering it to any
// library or none. Returns the endings that the rules allow.
fn allowed_moves(before: State, saved: Request) -> List<Text> {
  var allowed = List<Text>()
  for passed_over in 0..8 {
    var looked = copy saved
    for i in 0..3 {
      if (passed_over >> i) & 1 == 1 {
        looked.history.push(entry_for(:not_lending, saved.line[i + 1].library_id))
      }
    }

    var moves = [0, 1, 2, 3].map(turn => moved(looked, :offered, turn: Size(turn)))
    for stage in [Stage.waiting, :unfilled] { moves.push(moved(looked, stage, turn: none)) }
    for changed in moves {
      if not is_allowed_from(before, "bo", 0, db => db.requests.put(1, changed)) { continue }
      ending = "{changed.stage.name} {changed.lender_id() else "nobody"}"
      if not allowed.has(ending) { allowed.push(ending) }
    }
  }

  allowed
}

// Gum has this library's volume 5.
fn loan_from(library_id: Str, stage: Stage = :received) -> Request {
  Request {
    ask: Ask { borrower_id: "gum", journal_id: "moss", volume: 5 },
    line: [Place { library_id, borrowed: 0, lent: 0 }],
    stage,
    history: [entry_for(:requested, "gum"), entry_for(:offered, library_id)],
  }
}

// Ash is waiting for Birch's copy or Cedar's.
fn waiting_request() -> Request {
  history = [entry_for(:requested, "ash"), entry_for(:began_waiting, "ash")]
  Request { ..ashs_request(:offered), turn: none, stage: :waiting, history }
}

// Request 2 has Birch's copy, request 3 has Cedar's, and those with these numbers are waiting.
fn with_both_out(waiting: [Int]) -> State {
  var db = group()
  db.requests.put(2, loan_from("birch", stage: :sent_back))
  db.requests.put(3, loan_from("cedar"))
  for number in waiting { db.requests.put(number, waiting_request()) }
  db
}

fn check_in_birchs(edit db: State) {
  _ = db.requests.update(2, loan => {
    loan.stage = :completed
    loan.history.push(Entry { ..entry_for(:took(:check_in), "birch"), person_id: "bo" })
  })
}

test "a copy is only offered while no other request has it" {
  stage = Stage.all.filter(it => it is not :waiting)[each(0..8)]
  var before = group()
  before.requests.put(1, ashs_request(:offered))
  before.requests.put(2, loan_from("cedar", stage: stage))
  offered = moved(ashs_request(:offered), :offered, turn: 1)
  expect is_allowed_from(before, "bo", 0, db => db.requests.put(1, offered))
    == (stage is :completed | :unfilled | :canceled | :lost)
}

test "an offer isn't accepted while its copy is on another loan" {
  stage = Stage.all.filter(it => it is not :waiting)[each(0..8)]
  var before = group()
  before.requests.put(1, ashs_request(:offered))
  before.requests.put(2, loan_from("birch", stage: stage))
  accepted = moved(ashs_request(:offered), :accepted)
  expect is_allowed_from(before, "bo", 0, db => db.requests.put(1, accepted))
    == (stage is not :accepted | :received | :sent_back)
}

test "a new request only waits if every copy in its line is busy" {
  var before = with_both_out([])
  freed = each(2, 3, 4)
  before.requests.remove(freed)
  made = Request { ..waiting_request(), line: routing.line_up(before, waiting_request().ask) }
  expect is_allowed_from(before, "ann", 0, db => db.requests.put(1, made)) == (freed == 4)
}

test "a copy that comes free goes to the oldest request that's waiting for it" {
  offered = moved(waiting_request(), :offered)
  takers: List<Int> = each([], [4], [5], [4, 5])
  is_saved = is_allowed_from(with_both_out([4, 5]), "bo", 0, db => {
    check_in_birchs(edit db)
    for number in takers { db.requests.put(number, offered) }
  })

  expect is_saved == (takers == [4])
}

test "no request is left waiting for a volume that its library has given up" {
  var looked = waiting_request()
  looked.history.push(entry_for(:no_longer_held, "birch"))
  (last, has_looked) = (each(4, 5), each(true, false))
  is_saved = is_allowed_from(with_both_out([1]), "bo", 0, db => {
    db.holdings.put(("moss", "birch"), up_to(last))
    if has_looked { db.requests.put(1, looked) }
  })

  expect is_saved == (has_looked == (last == 4))
}

test "while its copies are busy, all that can happen to a request is that its borrower cancels" {
  saved = waiting_request()
  (stage, turn) = (Stage.all[each(0..9)], each(none, some(Size(0))))
  if stage.has_lender() and turn is none or stage is :waiting and turn is not none { return }
  changed = moved(saved, stage, turn: turn)
  for (id, role) in [("ann", 0), ("bo", 0), ("kim", coordinator)] {
    expect is_allowed_from(with_both_out([1]), id, role, db => db.requests.put(1, changed))
      == (id == "ann" and stage is :canceled and turn is none)
  }
}

test "a copy is marked missing just when its loan is closed as lost" {
  saved = ashs_request(:received)
  (is_lost, marked) = (each(true, false), each(0, 5, 6))
  is_saved = is_allowed("kim", coordinator, saved: saved, db => {
    if is_lost { db.requests.put(1, moved(saved, :lost)) }
    if marked != 0 { db.missing.put(("moss", "birch", marked), Moment.epoch()) }
  })

  expect is_saved == (marked == if is_lost { 5 } else { 0 })
}

test "only a library's own people can put its copy back" {
  var before = group()
  before.missing.put(birchs_copy, Moment.epoch())
  expect is_allowed_from(before, "bo", 0, db => db.missing.remove(birchs_copy))
  expect not is_allowed_from(
    before,
    "ann",
    each(0, coordinator),
    db => db.missing.remove(birchs_copy),
  )
}

test "a missing copy is never offered" {
  var before = group()
  before.requests.put(1, ashs_request(:offered))
  before.missing.put(("moss", "cedar", 5), Moment.epoch())
  offered = moved(ashs_request(:offered), :offered, turn: 1)
  expect not is_allowed_from(before, "bo", 0, db => db.requests.put(1, offered))
}

// Requests 2 and 4 both have Birch's copy, as an earlier release allowed, so it stays busy.
test "no request is left on offer or waiting for a missing copy" {
  var before = with_both_out([])
  before.requests.put(4, loan_from("birch"))
  other = each(none, some(waiting_request()), some(ashs_request(:offered)))
  if other is some(saved) { before.requests.put(5, saved) }
  is_saved = is_allowed_from(before, "kim", coordinator, db => {
    db.missing.put(birchs_copy, Moment.epoch())
    _ = db.requests.update(2, loan => {
      loan.stage = :lost
      loan.history.push(Entry { ..entry_for(:took(:write_off), "birch"), person_id: "kim" })
    })
  })

  expect is_saved == (other is none)
}

test "a request is opened to its borrower, and to each other library only when it's offered it" {
  saved = ashs_request(:offered)
  lets_in = entry_for(each(:requested, :offered), each("cedar", "elm"))
  for history in [saved.history + [lets_in], [copy saved.history[0]], [copy saved.history[1]]] {
    expect not is_allowed("ann", db => db.requests.put(1, Request { ..saved, history }))
  }

  for changed in [moved(saved, :accepted), moved(saved, :offered, turn: 1)] {
    expect who_may(saved, Request { ..changed, history: changed.history + [lets_in] }).is_empty()
  }

  kept_from_cedar = Request { ..moved(saved, :offered), turn: 1 }
  expect who_may(saved, kept_from_cedar).is_empty()
}

test "a reader's name belongs to the library that gave it" {
  name: ReaderName = "Okafor"
  expect is_allowed("ann", db => db.readers.put(1, Private("ash", name)))
  expect not is_allowed("ann", db => db.readers.put(1, Private("birch", name)))
}
