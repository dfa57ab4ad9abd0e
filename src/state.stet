// What the server saves, and the rules that it follows. Rows are held in memory, and each change is
// synced to a log on disk before the reply is sent.
import server/members
import server/private_rows { Private }
import server/saved_state
import server/store
import ./catalog { Holding, Journal, JournalIndexes, Library, LibraryIndexes, name_key }
import ./notices
import ./request { Ask, CopyId, ReaderName, Request, RequestIndexes }
import ./request_rules
import ./roles { Role }
import ./routing
import ./routing_proofs

// A form shows the message that follows each `where`.
pub type UserName = Text
  where not it.is_blank() and it.char_count() <= 100, "Enter a name of up to 100 characters."

pub type State {
  // By user id. Show these to others, and not email addresses.
  pub names: store.Table<Text, UserName> = store.Table(),
  // Whether each person wants notices by email, if they've said.
  pub mail_choices: store.Table<Text, Bool> = store.Table(),
  pub mailing: notices.Mailing = store.Table(),
  pub libraries: store.Table<Text, Library, store.InMemory, LibraryIndexes> = store.Table(),
  // The id of the library that each person works at, by user id.
  pub workplaces: store.Table<Text, Text> = store.Table(),
  pub journals: store.Table<Text, Journal, store.InMemory, JournalIndexes> = store.Table(),
  // By the journal's id, and then the library's.
  pub holdings: store.Table<(Text, Text), Holding> = store.Table(),
  // When each copy that's marked missing was lost. It's apart from the holdings, so that no change
  // to a note can clear it.
  pub missing: store.Table<CopyId, Moment> = store.Table(),
  // By the number that people know a request by.
  pub requests: store.Table<Int, Request, store.InMemory, RequestIndexes> = store.Table(),
  // By the request's number. Each is owned by the borrowing library.
  pub readers: store.Table<Int, Private<ReaderName>> = store.Table(),
}

pub State is store.Tables

// Libraries and journals are never removed, so an id that's in a saved row always finds one.
pub fn State.library(self, id: Str) -> Library {
  @libraries.get(id) else panic("a library is never removed")
}

pub fn State.journal(self, id: Str) -> Journal {
  @journals.get(id) else panic("a journal is never removed")
}

pub fn State.libraries_named(self, name: Str) -> List<(Text, Library)> {
  @libraries.all_with_key(it => it.name, name_key(name)).to_list()
}

pub fn State.journals_titled(self, title: Str) -> List<(Text, Journal)> {
  @journals.all_with_key(it => it.title, name_key(title)).to_list()
}

pub fn State.is_empty(self) -> Bool {
  @libraries.size() == 0 and @journals.size() == 0 and @requests.size() == 0
}

pub fn State.people_at(self, library_id: Str) -> List<Text> {
  @workplaces.all().keys().filter(id => @workplaces.get(id) == library_id)
}

pub fn State.wants_mail(self, person_id: Str) -> Bool { @mail_choices.get(person_id) else true }

// The rules use this and `holds` just as the routing does, so each has a claim of its own.
pub fn State.is_lending(self, library_id: Str) -> Bool {
  claim result == (@libraries.row(library_id) is some(library) and library.is_lending)

  @libraries.get(library_id)?.is_lending == true
}

pub fn State.holds(self, library_id: Str, ask: Ask) -> Bool {
  claim result
    == (@missing.row((ask.journal_id, library_id, ask.volume)) is none
      and @holdings.row((ask.journal_id, library_id)) is some(held)
      and any run in held.volumes.runs { run.first <= ask.volume <= run.last })

  @holdings.get((ask.journal_id, library_id)) is some(holding)
    and holding.volumes.has(ask.volume)
    and not @missing.has(ask.copy_at(library_id))
}

pub spec fn State.has_copy(self, number: Int, id: CopyId) -> Bool {
  @requests.row(number) is some(request) and request.busy_copy() == id
}

pub spec fn State.is_taken(self, id: CopyId) -> Bool {
  any number: Int { @has_copy(number, id) }
}

// Whether the library's copy is on offer or on loan.
pub fn State.is_busy(self, library_id: Str, ask: Ask) -> Bool {
  claim result == @is_taken(ask.copy_at(library_id))

  @requests.count_by(it => it.busy, ask.copy_at(library_id)) > 0
}

pub spec fn State.waits_for(self, number: Int, id: CopyId) -> Bool {
  @requests.row(number) is some(request)
    and request.awaits(id.1)
    and request.ask.copy_at(id.1) == id
}

// No request is waiting for a copy that's free.
spec fn State.is_valid(self) -> Bool {
  every number: Int {
    every id: CopyId {
      if @waits_for(number, id) { @is_taken(id) }
    }
  }
}

fn State.has_valid_waits(self) -> Bool {
  claim if result { @is_valid() }

  for request in @requests.all().values() {
    if request.stage is :waiting and not request_rules.has_to_wait(self, request) { return false }
  }

  true
}

pub proof fn new_state_is_valid() { claim State {}.is_valid() }

// Returns the request's number. Requests are never removed, so no number is given out twice.
pub fn State.add_request(edit self, take made: Request) -> Int {
  number = @requests.size() + 1
  @requests.insert(number, made)
  number
}

pub const database = saved_state.Database<State>.new()

// Users sign in with an email address that they've shown is theirs. Their session is in a cookie.
pub const store_options: saved_state.Options = saved_state.Options {
  members: members.Options {
    token_transport: :cookie,
    names: :confirmed_emails,
    // So that an admin who leaves can be removed by another. Any admin can then demote or disable
    // the rest, so say that in your README.
    top_role: Role.admin.rank(),
  },
}

pub State is saved_state.Stored {
  keeps_members = true
  keeps_jobs = true
  staff_role = Role.coordinator.rank()  // The lowest rank for an export that takes `Staff`.

  fn add_to_change(before: State, edit after: State, edit tx: saved_state.Tx) {
    claim routing_proofs.routes_alike(old after, after)

    spec routed = after
    notices.queue_for_change(before, after.requests, edit after.mailing, edit tx)
    proof routing_proofs.leaving_the_routing(routed, after)
  }

  // This runs after every change, whichever mutation, job or sign-up made it. If a rule is broken,
  // nothing is saved. `stet prove` shows that no mutation breaks one that has a `proved require`.
  fn rules(before: State, after: State, edit tx: saved_state.Tx) {
    State {
      names,
      mail_choices,
      mailing: _,
      libraries,
      workplaces,
      journals,
      holdings,
      missing,
      requests,
      readers,
    } = after

    is_coordinator = tx.role >= Role.coordinator.rank()
    workplace = before.workplaces.get(tx.user_id)
    may_load_sample = is_coordinator and before.is_empty()

    only_own_name = names.all_changes(before.names, (id, _, _) => id == tx.user_id)
    tx.guard_rule("only a coordinator can set someone else's name", is_coordinator or only_own_name)

    only_own_choice = mail_choices.all_changes(before.mail_choices, (id, _, _) => id == tx.user_id)
    tx.guard_rule("nobody can turn off someone else's email", only_own_choice)

    has_own_name = libraries.all_new_values(
      before.libraries,
      library => library.name,
      name => after.libraries_named(name).size == 1,
    )
    tx.guard_rule("two libraries can't share a name", has_own_name)

    has_own_title = journals.all_new_values(
      before.journals,
      journal => journal.title,
      title => after.journals_titled(title).size == 1,
    )
    tx.guard_rule("two journals can't share a title", has_own_title)

    kept_workplaces = tx.keeps_rule(
      "only a coordinator can say where someone works",
      workplaces.all_changes(before.workplaces, (_, _, _) => is_coordinator),
    )
    proved require kept_workplaces

    kept_libraries = tx.keeps_rule(
      "a library is added by a coordinator, edited by them or its own people, and never removed",
      libraries.all_changes(before.libraries, (id, was, now) => {
        now is not none and (is_coordinator or (was is not none and workplace == id))
      }),
    )
    proved require kept_libraries

    kept_journals = tx.keeps_rule(
      "a journal is added by someone in the group, corrected by a coordinator, and never removed",
      journals.all_changes(before.journals, (_, was, now) => {
        now is not none and (is_coordinator or (was is none and workplace is not none))
      }),
    )
    proved require kept_journals

    kept_holdings = tx.keeps_rule(
      "only a library's own people can change its holdings",
      holdings.all_changes(before.holdings, (key, _, _) => workplace == key.1 or may_load_sample),
    )
    proved require kept_holdings

    kept_notes = tx.keeps_rule(
      "a library's volumes are saved just as its note reads",
      holdings.all_changes(before.holdings, (_, _, now) => now?.matches_its_note() else true),
    )
    proved require kept_notes

    kept_marks = tx.keeps_rule(
      "a copy is only marked missing as its loan is lost, and only its own library can put it back",
      missing.all_changes(before.missing, (id, _, now) => {
        if now is none { workplace == id.1 } else { request_rules.has_just_lost(before, after, id) }
      }),
    )
    proved require kept_marks

    kept_losses = tx.keeps_rule(
      "a loan that's closed as lost leaves its copy marked missing",
      requests.all_changes(before.requests, (_, was, now) => {
        (some(earlier), some(later)) = (was, now) else return true
        later.stage is not :lost or (earlier.busy_copy() is some(id) and missing.has(id))
      }),
    )
    proved require kept_losses

    kept_borrowers = tx.keeps_rule(
      "a request is made by the borrower's own people, and starts on offer or waiting",
      requests.all_changes(before.requests, (_, was, now) => {
        (none, some(made)) = (was, now) else return true
        may_load_sample or (workplace == made.ask.borrower_id and made.stage is :offered | :waiting)
      }),
    )
    proved require kept_borrowers

    kept_lines = tx.keeps_rule(
      "a new request gets the line that the holdings and balances call for",
      requests.all_changes(before.requests, (_, was, now) => {
        (none, some(made)) = (was, now) else return true
        may_load_sample or made.line == routing.line_up(before, made.ask)
      }),
    )
    proved require kept_lines

    kept_records = tx.keeps_rule(
      "a request is never removed or rewritten, and each change adds to its history",
      requests.all_changes(before.requests, (_, was, now) => {
        earlier = was else return true
        now is some(later) and request_rules.keeps_the_record(earlier, later)
      }),
    )
    proved require kept_records

    kept_names = tx.keeps_rule(
      "each step in a history names the person who took it",
      requests.all_changes(before.requests, (_, was, now) => {
        changed = now else return true
        may_load_sample or request_rules.names_who_acted(was, changed, tx.user_id)
      }),
    )
    proved require kept_names

    kept_steps = tx.keeps_rule(
      "each step is taken by the right party, and in order",
      requests.all_changes(before.requests, (_, was, now) => {
        (some(earlier), some(later)) = (was, now) else return true
        request_rules.is_theirs_to_change(earlier, later, workplace, is_coordinator)
      }),
    )
    proved require kept_steps

    kept_limit = tx.keeps_rule(
      "a change moves a request along, or is one of its lender's 20 new due dates",
      requests.all_changes(before.requests, (_, was, now) => {
        (some(earlier), some(later)) = (was, now) else return true
        request_rules.gets_somewhere(earlier, later)
      }),
    )
    proved require kept_limit

    kept_single_turns = tx.keeps_rule(
      "a library gets at most one turn at a request",
      requests.all_changes(before.requests, (_, was, now) => {
        (some(earlier), some(later)) = (was, now) else return true
        request_rules.gives_no_second_turn(earlier, later)
      }),
    )
    proved require kept_single_turns

    kept_turns = tx.keeps_rule(
      "no library that could lend a request loses its turn",
      requests.all_changes(before.requests, (_, was, now) => {
        changed = now else return true
        may_load_sample or request_rules.jumps_over_nobody(after, was, changed)
      }),
    )
    proved require kept_turns

    kept_places = tx.keeps_rule(
      "a library is only passed over if it can't lend the volume",
      requests.all_changes(before.requests, (_, was, now) => {
        changed = now else return true
        may_load_sample or request_rules.passes_over_fairly(after, was, changed)
      }),
    )
    proved require kept_places

    kept_copies = tx.keeps_rule(
      "a copy is only offered while no other request has it",
      requests.all_changes(before.requests, (number, was, now) => {
        changed = now else return true
        may_load_sample or request_rules.takes_a_free_copy(after, number, was, changed)
      }),
    )
    proved require kept_copies

    kept_loans = tx.keeps_rule(
      "an offer isn't accepted while its copy is on another loan",
      requests.all_changes(before.requests, (number, was, now) => {
        (some(earlier), some(later)) = (was, now) else return true
        request_rules.lends_a_copy_once(after, number, earlier, later)
      }),
    )
    proved require kept_loans

    is_oldest_first = requests.all_changes(before.requests, (number, was, now) => {
      changed = now else return true
      may_load_sample or request_rules.overtakes_nobody(before, after, number, was, changed)
    })

    tx.guard_rule(
      "no request gets a copy ahead of an older one that's waiting for it",
      is_oldest_first,
    )
    if not tx.skips_proof {
      proved require if before.is_valid() { is_oldest_first }
    }

    kept_parties = tx.keeps_rule(
      "a request is opened to its borrower, and to each other library only when it's offered it",
      requests.all_changes(before.requests, (_, was, now) => {
        changed = now else return true
        may_load_sample or request_rules.opens_in_turn(was, changed)
      }),
    )
    proved require kept_parties

    kept_readers = tx.keeps_rule(
      "a reader's name belongs to the library that gave it",
      readers.all_new_values(before.readers, name => name.owner, owner => workplace == owner),
    )
    proved require kept_readers
  }

  fn invariants(before: State, after: State, edit checks: saved_state.Checks) {
    kept_offers = checks.keeps_rule(
      "a request is only offered to a library that holds the volume",
      after.requests.all_changes(before.requests, (_, _, now) => {
        changed = now else return true
        changed.stage is not :offered
          or (changed.lender_id() is some(lender_id) and after.holds(lender_id, changed.ask))
      }),
    )
    proved require kept_offers

    kept_waiting_offers = checks.keeps_rule(
      "a library that gives up a volume isn't left with an offer for it",
      after.holdings.all_changes(before.holdings, (key, _, _) => {
        offers = after.requests.all_with_key(it => it.offered, key.1).values()
        offers.all(offer => after.holds(key.1, offer.ask))
      }),
    )
    proved require kept_waiting_offers

    kept_waits = checks.keeps_rule(
      "a request only waits while every library left in its line has a busy copy",
      after.requests.all_changes(before.requests, (_, _, now) => {
        changed = now else return true
        changed.stage is not :waiting or request_rules.has_to_wait(after, changed)
      }),
    )
    proved require kept_waits

    kept_freed_copies = checks.keeps_rule(
      "no request is left waiting for a copy that has come free",
      after.requests.all_changes(before.requests, (_, was, _) => {
        earlier = was else return true
        request_rules.leaves_no_wait_for_a_free_copy(after, earlier)
      }),
    )
    proved require kept_freed_copies

    kept_awaited_holdings = checks.keeps_rule(
      "no request is left waiting for a volume that its library has given up",
      after.holdings.all_changes(before.holdings, ((journal_id, library_id), _, _) => {
        request_rules.holds_all_awaited(after, journal_id, library_id)
      }),
    )
    proved require kept_awaited_holdings

    kept_missing_copies = checks.keeps_rule(
      "no request is left on offer or waiting for a missing copy",
      after.missing.all_changes(before.missing, (id, _, now) => {
        sharing = after.requests.all_with_key(it => it.busy, id).values()
        waiting = after.requests.all_with_key(it => it.waiting, (id.0, id.2)).values()
        now is none
          or (sharing.all(it => it.stage is not :offered)
            and waiting.all(it => not it.awaits(id.1)))
      }),
    )
    proved require kept_missing_copies

    // This says again what's tested above, in the form that the proof of a start needs.
    checks.guard_rule(
      "no saved request waits for a free copy",
      before.requests.size() > 0 or after.has_valid_waits(),
    )
    proved require if before.is_valid() and checks.have_passed() { after.is_valid() }
  }
}
