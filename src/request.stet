// A request as it's saved. routing.stet makes one, and moves it along.
import time
import server/store
import ../share/steps { Stage, Step }
import ../share/volumes { Volume }

pub type Remark = Text where it.char_count() <= 500, "Keep the note to 500 characters."
pub type ReaderName = Text where it.char_count() <= 100, "Keep the name to 100 characters."

// What a library has asked for.
pub data Ask {
  borrower_id: Text,
  journal_id: Text,
  volume: Volume,
  needed_by: time.Date? = none,
  note: Remark = "",
}

// Whether the same library is asking for the same volume.
pub fn Ask.is_same_volume(self, other: Ask) -> Bool {
  @borrower_id == other.borrower_id and @journal_id == other.journal_id and @volume == other.volume
}

// A library has one copy of each volume. This is the journal's id, the library's, and the volume.
pub type CopyId = (Text, Text, Int)

pub fn Ask.copy_at(self, library_id: Str) -> CopyId { (@journal_id, library_id, @volume) }

// A library's place in a line, with the counts that earned it that place.
pub data Place { library_id: Text, borrowed: Size, lent: Size }

pub fn Place.balance(self) -> Int { Int(@borrowed) - @lent }

pub type Happening =
  | requested
  | offered
  | took(Step)
  | no_longer_held  // The library was passed over, since its holdings had changed.
  | not_lending     // The library was passed over, since it had paused lending.
  | began_waiting
  | ran_out

// `library_id` is the library that the entry is about. `person_id` is none for what the desk did
// by itself.
pub data Entry {
  at: Moment,
  what: Happening,
  library_id: Text,
  person_id: Text? = none,
  remark: Remark = "",
  due: time.Date? = none,
}

// `turn` is the position in the line of the library that has the request, or had it as it closed.
// That's the only record of who has it, so there's no way to save a request with two lenders.
pub data Request {
  ask: Ask,
  line: List<Place>,
  turn: Size? = 0,
  stage: Stage = :offered,
  due: time.Date? = none,
  history: List<Entry> = [],
}
  where if turn is some(at) {
    at < line.size and stage is not :waiting
  } else {
    not stage.has_lender()
  }

pub fn Request.lender_id(self) -> Text? { @line[try @turn].library_id }

// Whether a library in the line has neither had its turn nor been passed over.
pub fn Request.is_left(self, library_id: Str) -> Bool {
  library_id != @ask.borrower_id
    and @lender_id() != library_id
    and not @history.any(entry => entry.library_id == library_id)
}

// The ids of those libraries, in order.
pub fn Request.libraries_left(self) -> List<Text> {
  claim every id: Text {
    result.has(id) == (@line.any(place => place.library_id == id) and @is_left(id))
  }

  @line.map(place => copy place.library_id).filter(id => @is_left(id))
}

// Whether the request is waiting for this library's copy, among others.
pub fn Request.awaits(self, library_id: Str) -> Bool {
  @stage is :waiting and @line.any(place => place.library_id == library_id) and @is_left(library_id)
}

// The copy that's on offer or on loan for this request.
pub fn Request.busy_copy(self) -> CopyId? {
  // The rules use this just as the routing does, so it has a claim of its own.
  claim result
    == if @stage is :offered | :accepted | :received | :sent_back and @turn is some(turn) {
      some((@ask.journal_id, @line[turn].library_id, Int(@ask.volume)))
    } else {
      none
    }

  if @stage.is_open() { @ask.copy_at(try @lender_id()) } else { none }
}

pub fn Request.is_offered_to(self, library_id: Str) -> Bool {
  @stage is :offered and @lender_id() == library_id
}

// Adds something that the desk did by itself to the history.
pub fn Request.add_desk_entry(edit self, what: Happening, take library_id: Text, now: Moment) {
  claim @ask == old @ask and @line == old @line and @turn == old @turn and @stage == old @stage
  claim @due == old @due and @history == old @history + [Entry { at: now, what, library_id }]
  claim every id: Text {
    @is_left(id) == ((old self).is_left(id) and id != library_id)
  }

  claim @parties()
    == if what is :requested | :offered {
      (old self).parties() + [library_id]
    } else {
      (old self).parties()
    }

  @history.push(Entry { at: now, what, library_id })
}

pub fn Request.changed_at(self) -> Moment {
  @history.last()?.at else panic("a request is made with a history")
}

// A library has just one turn at a request, so the next lender starts from 0.
pub fn Request.due_date_changes(self) -> Int {
  lender_id = @lender_id()
  @history.count(entry => entry.what is :took(:renew) and entry.library_id == lender_id)
}

// Whether its history begins with all of `earlier`.
pub fn Request.continues(self, earlier: [Entry]) -> Bool {
  earlier.size <= @history.size and @history[..earlier.size] == earlier
}

// The library that asked, and each one that has been offered the request.
pub fn Request.parties(self) -> List<Text> {
  claim every id: Text { result.has(id) == @was_opened_to(id) }

  @history.filter(entry => entry.what is :requested | :offered).map(entry => copy entry.library_id)
}

pub spec fn Request.was_opened_to(self, library_id: Str) -> Bool {
  any entry in @history {
    entry.what is :requested | :offered and entry.library_id == library_id
  }
}

pub spec fn Request.is_open_to_its_lender(self) -> Bool {
  if @lender_id() is some(id) { @was_opened_to(id) }
}

// Whether the library made the request, has it now, or has had a turn at it.
pub spec fn Request.concerns(self, library_id: Str) -> Bool {
  @ask.borrower_id == library_id or @lender_id() == library_id or @was_opened_to(library_id)
}

// A loan counts from the moment that it's accepted, and for good, even if the volume is lost.
spec fn Request.counts_as_loan(self) -> Bool {
  @stage is :accepted | :received | :sent_back | :completed | :lost
}

pub spec fn Request.is_loan_to(self, library_id: Str) -> Bool {
  @counts_as_loan() and @ask.borrower_id == library_id
}

pub spec fn Request.is_loan_from(self, library_id: Str) -> Bool {
  @counts_as_loan() and @turn is some(turn) and @line[turn].library_id == library_id
}

// `waiting` is by a journal's id and a volume. Each other Text is a library's id.
pub data RequestIndexes {
  party: store.Index<Text>,
  offered: store.Index<Text>,
  open_borrowing: store.Index<Text>,
  open_lending: store.Index<Text>,
  changed: store.Index<(Text, Moment)>,
  borrowed: store.Index<Text>,
  lent: store.Index<Text>,
  busy: store.Index<CopyId>,
  waiting: store.Index<(Text, Int)>,
  awaited: store.Index<Text>,
}

pub type Requests = store.Table<Int, Request, store.InMemory, RequestIndexes>

pub RequestIndexes is store.Indexes<Int, Request> {
  fn add_keys(edit self, _number: Int, request: Request) {
    claim every id: Text {
      @offered.has(id) == ((old @offered).has(id) or request.is_offered_to(id))
    }

    claim every id: Text {
      @borrowed.has(id) == ((old @borrowed).has(id) or request.is_loan_to(id))
    }

    claim every id: Text {
      @lent.has(id) == ((old @lent).has(id) or request.is_loan_from(id))
    }

    claim every id: Text {
      @party.has(id) == ((old @party).has(id) or request.parties().has(id))
    }

    claim every id: Text {
      @open_borrowing.has(id)
        == ((old @open_borrowing).has(id)
          or (request.stage.is_open() and request.ask.borrower_id == id))
    }

    claim every id: Text {
      @open_lending.has(id)
        == ((old @open_lending).has(id) or (request.stage.is_open() and request.lender_id() == id))
    }

    claim every id: CopyId {
      @busy.has(id) == ((old @busy).has(id) or request.busy_copy() == id)
    }

    claim every key: (Text, Int) {
      @waiting.has(key)
        == ((old @waiting).has(key)
          or (request.stage is :waiting and key == (request.ask.journal_id, request.ask.volume)))
    }

    claim every id: Text {
      @awaited.has(id) == ((old @awaited).has(id) or request.awaits(id))
    }

    add_each(edit @party, request.parties())
    if request.history.last() is some(latest) { @changed.add((request.ask.borrower_id, latest.at)) }
    if request.stage.is_open() { @open_borrowing.add(request.ask.borrower_id) }
    if request.busy_copy() is some(id) { @busy.add(id) }
    if request.stage is :waiting {
      @waiting.add((request.ask.journal_id, request.ask.volume))
      add_each(edit @awaited, request.libraries_left())
    }

    lender_id = request.lender_id() else return
    if request.stage is :offered { @offered.add(lender_id) }
    if request.stage.is_open() { @open_lending.add(lender_id) }
    if request.stage.is_loan() {
      @borrowed.add(request.ask.borrower_id)
      @lent.add(lender_id)
    }
  }
}

fn add_each(edit index: store.Index<Text>, ids: [Text]) {
  claim every id: Text { index.has(id) == ((old index).has(id) or ids.has(id)) }

  for id in ids { index.add(id) }
}
