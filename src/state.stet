// What the server saves, and the rules that it follows. Rows are held in memory, and each change is
// synced to a log on disk before the reply is sent.
import server/members
import server/private_rows { Private }
import server/saved_state
import server/store
import ./catalog { Holding, Journal, JournalIndexes, Library, LibraryIndexes, name_key }
import ./notices
import ./request { Ask, CopyId, ReaderName, Request, RequestIndexes }
import ./request_rules
import ./roles { Role }
import ./routing_proofs
import ./state_rules

// A form shows the message that follows each `where`.
pub type UserName = Text
  where not it.is_blank() and it.char_count() <= 100, "Enter a name of up to 100 characters."

pub type State {
  // By user id. Show these to others, and not email addresses.
  pub names: store.Table<Text, UserName> = store.Table(),
  // Whether each person wants notices by email, if they've said.
  pub mail_choices: store.Table<Text, Bool> = store.Table(),
  pub mailing: notices.Mailing = store.Table(),
  pub libraries: store.Table<Text, Library, store.InMemory, LibraryIndexes> = store.Table(),
  // The id of the library that each person works at, by user id.
  pub workplaces: store.Table<Text, Text> = store.Table(),
  pub journals: store.Table<Text, Journal, store.InMemory, JournalIndexes> = store.Table(),
  // By the journal's id, and then the library's.
  pub holdings: store.Table<(Text, Text), Holding> = store.Table(),
  // When each copy that's marked missing was lost. It's apart from the holdings, so that no change
  // to a note can clear it.
  pub missing: store.Table<CopyId, Moment> = store.Table(),
  // By the number that people know a request by.
  pub requests: store.Table<Int, Request, store.InMemory, RequestIndexes> = store.Table(),
  // By the request's number. Each is owned by the borrowing library.
  pub readers: store.Table<Int, Private<ReaderName>> = store.Table(),
}

pub State is store.Tables

// Libraries and journals are never removed, so an id that's in a saved row always finds one.
pub fn State.library(self, id: Str) -> Library {
  @libraries.get(id) else panic("a library is never removed")
}

pub fn State.journal(self, id: Str) -> Journal {
  @journals.get(id) else panic("a journal is never removed")
}

pub fn State.libraries_named(self, name: Str) -> List<(Text, Library)> {
  @libraries.all_with_key(it => it.name, name_key(name)).to_list()
}

pub fn State.journals_titled(self, title: Str) -> List<(Text, Journal)> {
  @journals.all_with_key(it => it.title, name_key(title)).to_list()
}

pub fn State.is_empty(self) -> Bool {
  @libraries.size() == 0 and @journals.size() == 0 and @requests.size() == 0
}

pub fn State.people_at(self, library_id: Str) -> List<Text> {
  @workplaces.all().keys().filter(id => @workplaces.get(id) == library_id)
}

pub fn State.wants_mail(self, person_id: Str) -> Bool { @mail_choices.get(person_id) else true }

// The rules use this and `holds` just as the routing does, so each has a claim of its own.
pub fn State.is_lending(self, library_id: Str) -> Bool {
  claim result == (@libraries.row(library_id) is some(library) and library.is_lending)

  @libraries.get(library_id)?.is_lending == true
}

pub fn State.holds(self, library_id: Str, ask: Ask) -> Bool {
  claim result
    == (@missing.row((ask.journal_id, library_id, ask.volume)) is none
      and @holdings.row((ask.journal_id, library_id)) is some(held)
      and any run in held.volumes.runs { run.first <= ask.volume <= run.last })

  @holdings.get((ask.journal_id, library_id)) is some(holding)
    and holding.volumes.has(ask.volume)
    and not @missing.has(ask.copy_at(library_id))
}

pub spec fn State.has_copy(self, number: Int, id: CopyId) -> Bool {
  @requests.row(number) is some(request) and request.busy_copy() == id
}

pub spec fn State.is_taken(self, id: CopyId) -> Bool {
  any number: Int { @has_copy(number, id) }
}

// Whether the library's copy is on offer or on loan.
pub fn State.is_busy(self, library_id: Str, ask: Ask) -> Bool {
  claim result == @is_taken(ask.copy_at(library_id))

  @requests.count_by(it => it.busy, ask.copy_at(library_id)) > 0
}

pub spec fn State.waits_for(self, number: Int, id: CopyId) -> Bool {
  @requests.row(number) is some(request)
    and request.awaits(id.1)
    and request.ask.copy_at(id.1) == id
}

// No request is waiting for a copy that's free.
spec fn State.is_valid(self) -> Bool {
  every number: Int {
    every id: CopyId {
      if @waits_for(number, id) { @is_taken(id) }
    }
  }
}

fn State.has_valid_waits(self) -> Bool {
  claim if result { @is_valid() }

  for request in @requests.all().values() {
    if request.stage is :waiting and not request_rules.has_to_wait(self, request) { return false }
  }

  true
}

pub proof fn new_state_is_valid() { claim State {}.is_valid() }

// Returns the request's number. Requests are never removed, so no number is given out twice.
pub fn State.add_request(edit self, take made: Request) -> Int {
  number = @requests.size() + 1
  @requests.insert(number, made)
  number
}

pub const database = saved_state.Database<State>.new()

// Users sign in with an email address that they've shown is theirs. Their session is in a cookie.
pub const store_options: saved_state.Options = saved_state.Options {
  members: members.Options {
    token_transport: :cookie,
    names: :confirmed_emails,
    // So that an admin who leaves can be removed by another. Any admin can then demote or disable
    // the rest, so say that in your README.
    top_role: Role.admin.rank(),
  },
}

pub State is saved_state.Stored {
  keeps_members = true
  keeps_jobs = true
  staff_role = Role.coordinator.rank()  // The lowest rank for an export that takes `Staff`.

  fn add_to_change(before: State, edit after: State, edit tx: saved_state.Tx) {
    claim routing_proofs.routes_alike(old after, after)

    spec routed = after
    notices.queue_for_change(before, after.requests, edit after.mailing, edit tx)
    proof routing_proofs.leaving_the_routing(routed, after)
  }

  // This runs after every change, whichever mutation, job or sign-up made it. If a rule is broken,
  // nothing is saved. `stet prove` shows that no mutation breaks one that has a `proved require`.
  fn rules(before: State, after: State, edit tx: saved_state.Tx) {
    // A new table won't compile until it's listed here, so give it its rules then.
    State {
      names: _,
      mail_choices: _,
      mailing: _,
      libraries: _,
      workplaces: _,
      journals: _,
      holdings: _,
      missing: _,
      requests: _,
      readers: _,
    } = after

    state_rules.guard_people(before, after, edit tx)
    state_rules.guard_catalog(before, after, edit tx)
    state_rules.guard_steps(before, after, edit tx)
    state_rules.guard_loans(before, after, edit tx)
    if state_rules.is_loading_sample(before, tx) { return }

    state_rules.guard_own_name(before, after, edit tx)
    state_rules.guard_routing(before, after, edit tx)

    // This rule stays here, since the groups' `proved require` lines only pass on to each mutation
    // through a function that has one of its own.
    is_oldest_first = after.requests.all_changes(before.requests, (number, was, now) => {
      changed = now else return true
      request_rules.overtakes_nobody(before, after, number, was, changed)
    })

    tx.guard_rule(
      "no request gets a copy ahead of an older one that's waiting for it",
      is_oldest_first,
    )

    // Its proof needs `is_valid`, which `keeps_rule` can't be told. So this does by hand what that
    // would, and leaves out a change that skips its proof. Only the tests that break rules on
    // purpose make one, and the guard above still refuses it.
    if not tx.skips_proof {
      proved require if before.is_valid() { is_oldest_first }
    }
  }

  // These say which offers and waits may be saved at all. So they also hold for the sample, and a
  // start tests them on whatever an earlier release saved.
  fn invariants(before: State, after: State, edit checks: saved_state.Checks) {
    offers_are_held = checks.keeps_rule(
      "a request is only offered to a library that holds the volume",
      after.requests.all_changes(before.requests, (_, _, now) => {
        changed = now else return true
        changed.stage is not :offered
          or (changed.lender_id() is some(lender_id) and after.holds(lender_id, changed.ask))
      }),
    )
    proved require offers_are_held

    no_offer_is_stranded = checks.keeps_rule(
      "a library that gives up a volume isn't left with an offer for it",
      after.holdings.all_changes(before.holdings, ((_, library_id), _, _) => {
        request_rules.holds_all_offered(after, library_id)
      }),
    )
    proved require no_offer_is_stranded

    waits_are_needed = checks.keeps_rule(
      "a request only waits while every library left in its line has a busy copy",
      after.requests.all_changes(before.requests, (_, _, now) => {
        changed = now else return true
        changed.stage is not :waiting or request_rules.has_to_wait(after, changed)
      }),
    )
    proved require waits_are_needed

    no_wait_for_a_free_copy = checks.keeps_rule(
      "no request is left waiting for a copy that has come free",
      after.requests.all_changes(before.requests, (_, was, _) => {
        earlier = was else return true
        request_rules.leaves_no_wait_for_a_free_copy(after, earlier)
      }),
    )
    proved require no_wait_for_a_free_copy

    no_wait_is_stranded = checks.keeps_rule(
      "no request is left waiting for a volume that its library has given up",
      after.holdings.all_changes(before.holdings, ((journal_id, library_id), _, _) => {
        request_rules.holds_all_awaited(after, journal_id, library_id)
      }),
    )
    proved require no_wait_is_stranded

    nobody_needs_a_missing_copy = checks.keeps_rule(
      "no request is left on offer or waiting for a missing copy",
      after.missing.all_changes(before.missing, (id, _, now) => {
        sharing = after.requests.all_with_key(it => it.busy, id).values()
        waiting = after.requests.all_with_key(it => it.waiting, (id.0, id.2)).values()
        now is none
          or (sharing.all(it => it.stage is not :offered)
            and waiting.all(it => not it.awaits(id.1)))
      }),
    )
    proved require nobody_needs_a_missing_copy

    // This says again what's tested above, in the form that the proof of a start needs.
    checks.guard_rule(
      "no saved request waits for a free copy",
      before.requests.size() > 0 or after.has_valid_waits(),
    )
    proved require if before.is_valid() and checks.have_passed() { after.is_valid() }
  }
}
