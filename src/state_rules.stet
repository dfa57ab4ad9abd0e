// The rules that `State.rules` holds every change to, in groups. One that's followed by a `proved
// require` is also proved of every mutation. The longer tests of a request are in
// request_rules.stet, and state.tests shows that each rule refuses a bad change.
import server/saved_state { Tx }
import ./request_rules
import ./roles { Role }
import ./routing
import ./state { State }

// ## Rules for every change

// Librarians' own settings and workplaces, and their readers.
pub fn guard_people(before: State, after: State, edit tx: Tx) {
  is_coordinator = tx.role >= Role.coordinator.rank()
  workplace = before.workplaces.get(tx.user_id)

  only_own_name = after.names.all_changes(before.names, (id, _, _) => id == tx.user_id)
  tx.guard_rule("only a coordinator can set someone else's name", is_coordinator or only_own_name)

  only_own_choice =
    after.mail_choices.all_changes(before.mail_choices, (id, _, _) => id == tx.user_id)
  tx.guard_rule("nobody can turn off someone else's email", only_own_choice)

  placed_by_a_coordinator = tx.keeps_rule(
    "only a coordinator can say where someone works",
    after.workplaces.all_changes(before.workplaces, (_, _, _) => is_coordinator),
  )
  proved require placed_by_a_coordinator

  only_own_readers = tx.keeps_rule(
    "a reader's name belongs to the library that gave it",
    after.readers.all_new_values(before.readers, name => name.owner, owner => workplace == owner),
  )
  proved require only_own_readers
}

// Libraries, journals and holdings notes.
pub fn guard_catalog(before: State, after: State, edit tx: Tx) {
  is_coordinator = tx.role >= Role.coordinator.rank()
  workplace = before.workplaces.get(tx.user_id)

  names_are_unique = after.libraries.all_new_values(
    before.libraries,
    library => library.name,
    name => after.libraries_named(name).size == 1,
  )
  tx.guard_rule("two libraries can't share a name", names_are_unique)

  titles_are_unique = after.journals.all_new_values(
    before.journals,
    journal => journal.title,
    title => after.journals_titled(title).size == 1,
  )
  tx.guard_rule("two journals can't share a title", titles_are_unique)

  may_edit_libraries = tx.keeps_rule(
    "a library is added by a coordinator, edited by them or its own people, and never removed",
    after.libraries.all_changes(before.libraries, (id, was, now) => {
      now is not none and (is_coordinator or (was is not none and workplace == id))
    }),
  )
  proved require may_edit_libraries

  may_edit_journals = tx.keeps_rule(
    "a journal is added by someone in the group, corrected by a coordinator, and never removed",
    after.journals.all_changes(before.journals, (_, was, now) => {
      now is not none and (is_coordinator or (was is none and workplace is not none))
    }),
  )
  proved require may_edit_journals

  volumes_match_notes = tx.keeps_rule(
    "a library's volumes are saved just as its note reads",
    after.holdings.all_changes(before.holdings, (_, _, now) => now?.matches_its_note() else true),
  )
  proved require volumes_match_notes
}

// What may become of a request once it's saved.
pub fn guard_steps(before: State, after: State, edit tx: Tx) {
  is_coordinator = tx.role >= Role.coordinator.rank()
  workplace = before.workplaces.get(tx.user_id)

  record_is_kept = tx.keeps_rule(
    "a request is never removed or rewritten, and each change adds to its history",
    after.requests.all_changes(before.requests, (_, was, now) => {
      earlier = was else return true
      now is some(later) and request_rules.keeps_the_record(earlier, later)
    }),
  )
  proved require record_is_kept

  right_party_acted = tx.keeps_rule(
    "each step is taken by the right party, and in order",
    after.requests.all_changes(before.requests, (_, was, now) => {
      (some(earlier), some(later)) = (was, now) else return true
      request_rules.is_theirs_to_change(earlier, later, workplace, is_coordinator)
    }),
  )
  proved require right_party_acted

  gets_somewhere = tx.keeps_rule(
    "a change moves a request along, or is one of its lender's 20 new due dates",
    after.requests.all_changes(before.requests, (_, was, now) => {
      (some(earlier), some(later)) = (was, now) else return true
      request_rules.gets_somewhere(earlier, later)
    }),
  )
  proved require gets_somewhere

  one_turn_each = tx.keeps_rule(
    "a library gets at most one turn at a request",
    after.requests.all_changes(before.requests, (_, was, now) => {
      (some(earlier), some(later)) = (was, now) else return true
      request_rules.gives_no_second_turn(earlier, later)
    }),
  )
  proved require one_turn_each
}

// Copies that are lent or lost.
pub fn guard_loans(before: State, after: State, edit tx: Tx) {
  workplace = before.workplaces.get(tx.user_id)

  lent_only_once = tx.keeps_rule(
    "an offer isn't accepted while its copy is on another loan",
    after.requests.all_changes(before.requests, (number, was, now) => {
      (some(earlier), some(later)) = (was, now) else return true
      request_rules.lends_a_copy_once(after, number, earlier, later)
    }),
  )
  proved require lent_only_once

  losses_are_marked = tx.keeps_rule(
    "a loan that's closed as lost leaves its copy marked missing",
    after.requests.all_changes(before.requests, (_, was, now) => {
      (some(earlier), some(later)) = (was, now) else return true
      later.stage is not :lost or (earlier.busy_copy() is some(id) and after.missing.has(id))
    }),
  )
  proved require losses_are_marked

  may_change_marks = tx.keeps_rule(
    "a copy is only marked missing as its loan is lost, and only its own library can put it back",
    after.missing.all_changes(before.missing, (id, _, now) => {
      if now is none { workplace == id.1 } else { request_rules.has_just_lost(before, after, id) }
    }),
  )
  proved require may_change_marks
}

// ## Rules that the sample is let off

// The sample is whatever a coordinator saves in an empty desk, where there's no real library's data
// to harm.
pub fn is_loading_sample(before: State, tx: Tx) -> Bool {
  tx.role >= Role.coordinator.rank() and before.is_empty()
}

// People act in their own name, and their own library's. The sample can't keep these, since one
// coordinator saves six libraries' holdings and requests, with steps that nobody took.
pub fn guard_own_name(before: State, after: State, edit tx: Tx) {
  workplace = before.workplaces.get(tx.user_id)

  only_own_holdings = tx.keeps_rule(
    "only a library's own people can change its holdings",
    after.holdings.all_changes(before.holdings, (key, _, _) => workplace == key.1),
  )
  proved require only_own_holdings

  only_own_requests = tx.keeps_rule(
    "a request is made by the borrower's own people, and starts on offer or waiting",
    after.requests.all_changes(before.requests, (_, was, now) => {
      (none, some(made)) = (was, now) else return true
      workplace == made.ask.borrower_id and made.stage is :offered | :waiting
    }),
  )
  proved require only_own_requests

  steps_name_who_acted = tx.keeps_rule(
    "each step in a history names the person who took it",
    after.requests.all_changes(before.requests, (_, was, now) => {
      changed = now else return true
      request_rules.names_who_acted(was, changed, tx.user_id)
    }),
  )
  proved require steps_name_who_acted
}

// A request goes down its line fairly. These judge one search for a lender by the tables as they
// were just before or after it. They can't judge the sample, which saves three months of searches
// in one change, along with the libraries and holdings that they were made among. The last of
// the group, that the oldest request goes first, is in `State.rules` itself.
pub fn guard_routing(before: State, after: State, edit tx: Tx) {
  lines_are_fair = tx.keeps_rule(
    "a new request gets the line that the holdings and balances call for",
    after.requests.all_changes(before.requests, (_, was, now) => {
      (none, some(made)) = (was, now) else return true
      made.line == routing.line_up(before, made.ask)
    }),
  )
  proved require lines_are_fair

  nobody_is_jumped = tx.keeps_rule(
    "no library that could lend a request loses its turn",
    after.requests.all_changes(before.requests, (_, was, now) => {
      changed = now else return true
      request_rules.jumps_over_nobody(after, was, changed)
    }),
  )
  proved require nobody_is_jumped

  passed_over_fairly = tx.keeps_rule(
    "a library is only passed over if it can't lend the volume",
    after.requests.all_changes(before.requests, (_, was, now) => {
      changed = now else return true
      request_rules.passes_over_fairly(after, was, changed)
    }),
  )
  proved require passed_over_fairly

  offered_a_free_copy = tx.keeps_rule(
    "a copy is only offered while no other request has it",
    after.requests.all_changes(before.requests, (number, was, now) => {
      changed = now else return true
      request_rules.takes_a_free_copy(after, number, was, changed)
    }),
  )
  proved require offered_a_free_copy

  opened_in_turn = tx.keeps_rule(
    "a request is opened to its borrower, and to each other library only when it's offered it",
    after.requests.all_changes(before.requests, (_, was, now) => {
      changed = now else return true
      request_rules.opens_in_turn(was, changed)
    }),
  )
  proved require opened_in_turn
}
