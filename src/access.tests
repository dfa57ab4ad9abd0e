import calls { Edit, Seen }
import time
import server/access_test { Customer }
import server/scenarios
import server/scenarios { TestClient, anonymous }
import server/two_worlds
import ../share/steps { Step }
import ../share/volumes { Volume }
import ./account { joined, signed_in }
import ./borrowing
import ./borrowing { Wanted }
import ./helpers {
  Group, librarian_at, library_of, more_borrowers, paste_holdings, set_holdings,
  try_paste_and_sample,
}
import ./holdings
import ./journals
import ./journals { JournalDetails }
import ./libraries
import ./libraries { LibraryDetails }
import ./main { play }
import ./people { invited }
import ./progress
import ./requests
import ./summary { Version }

// This fails if a librarian can see or change what's another library's, or use what's only for
// coordinators. It finds each export by itself, and those that are meant to be shared are listed.
test "each route keeps users apart" with scenarios {
  set_time_limit(5m)
  access_test.run(play, set_up_users, [
    :shared("/_calls/account/join"),
    :shared("/_calls/reset/*"),
    :shared("/_calls/libraries/list"),
    :shared("/_calls/borrowing/prospects"),
    :shared("/_calls/journals/*"),
    :shared("/_calls/holdings/of_journal"),
    :shared_input("/_calls/holdings/set", "journal_id"),
    :shared_input("/_calls/borrowing/place", "journal_id"),
    :untested("/_calls/sample/load"),  // It needs an empty desk, which sample.tests gives it.
  ])
}

// The test above lets a `:shared` route send anything. Those below play a scene twice, changing
// only a secret, and fail if any route then sends an outsider something different.
test "only staff can tell what a member's email address is" with scenarios {
  set_time_limit(5m)
  two_worlds.run(play, worlds => {
    (admin, (bo, _)) = (signed_in("admin"), invited("bo"))
    _ = worlds.secretly_either(
      owner: admin,
      outsiders: [bo, anonymous()],
      () => admin.post_call(Server.people.invite("Ann", "ann@example.com", :librarian)),
      () => admin.post_call(Server.people.invite("Ann", "amy@example.com", :librarian)),
    )
    for outsider in [bo, anonymous()] {
      try_paste_and_sample(outsider, "ann@example.com\t1")
      _ = outsider.post_call(Server.progress.skip_all("ann@example.com", Seen.of([])))
    }
  })
}

test "a library can't read a request before its turn" with scenarios {
  set_time_limit(5m)
  two_worlds.run(play, worlds => {
    group = Group()
    wanted = Wanted { borrower_id: group.ash, journal_id: group.moss, volume: 5, note: "plates" }
    outsiders = [copy group.cy, joined("mal"), anonymous()]
    _ = worlds.secretly_either(
      owner: group.ann,
      outsiders: outsiders,
      () => group.ann.post_call(Server.borrowing.place(wanted)),
      () => group.ann.post_call(Server.borrowing.place(Wanted {
        ..wanted,
        needed_by: time.Date.of(2027, 4, 1),
        note: "tables",
      })),
    )

    group.lose(group.cy, 20)
    group.cy.send(group.put_back(group.cy))

    // Cedar gives up the volume that's wanted.
    for outsider in outsiders {
      for step in Step.all { _ = outsider.post_call(group.step(1, step)) }
      offers = Seen.of<List<Version>>([group.summary(1).version])
      _ = outsider.post_call(Server.progress.skip_all(library_of(group.bo), offers))
      try_paste_and_sample(outsider, "Moss\t1-4\nplates\t1")
    }

    expect group.cy.send(Server.holdings.of_journal(group.moss)).own_note == "1-4"
  })
}

// Loans count in the public balances, so the two worlds swap the volumes of two of them.
test "nobody can tell who has a copy, or who else is waiting for it" with scenarios {
  set_time_limit(5m)
  two_worlds.run(play, worlds => {
    group = Group()
    (eve, fay, _) = more_borrowers()
    _ = worlds.secretly_either(
      owner: group.ann,
      outsiders: [copy eve],
      () => borrow_and_wait(group, fay, 20, 19),
      () => borrow_and_wait(group, fay, 19, 20),
    )

    expect group.summary(group.ask_as(eve, 20)).wait?.earliest_due == time.Date.of(2027, 3, 29)
    try_paste_and_sample(eve, "Moss\t25")
    group.lose(eve, 25)
    eve.send(group.put_back(eve))
  })
}

// Ash and Fir each borrow one of Cedar's volumes, and wait for the other's.
fn borrow_and_wait(group: Group, fay: TestClient, ashs: Volume, firs: Volume) -> scenarios.Reply {
  for number in [group.ask_for(ashs), group.ask_as(fay, firs)] {
    group.cy.send(group.step(number, :accept))
  }

  _ = group.ask_as(fay, ashs)
  group.ann.post_call(Server.borrowing.place(Wanted {
    borrower_id: group.ash,
    journal_id: group.moss,
    volume: firs,
  }))
}

// List what a lower role may use after `except`, so that a route that's added later is refused too.
const only_for_admins = """
  /_calls/people/* except /_calls/people/list /_calls/people/invite /_calls/people/withdraw
  /_calls/people/set_disabled /_calls/people/set_library
  """

const only_for_the_group = """
  /_calls/* except /_calls/account/* /_calls/notices/* /_calls/reset/*
  /_calls/session /_calls/sign_out
  """

// This is called for each of two pairs of libraries. If the test can't make an export work, it
// prints a line to add here, and a release waits for that.
fn set_up_users(name: Str) -> Customer {
  (user, signed_out, admin) =
    (librarian_at(public_name(name, "library"), name), joined("old-{name}"), signed_in("admin"))
  expect signed_out.post("/_calls/sign_out", "").status() == 204
  ((clerk, _), (leaver, leaver_id)) =
    (invited("clerk-{name}", :coordinator), invited("left-{name}", :coordinator))
  unplaced = joined("new-{name}")
  neighbor = librarian_at(public_name(name, "annex"), "neighbor-{name}")
  trade(user, neighbor, admin, name)
  Customer {
    people: [user, neighbor],
    staff: [copy admin, copy clerk],  // They may see every user's data.
    staff_only: [
      "/_calls/people/*", "/_calls/libraries/add", "/_calls/journals/update", "/_calls/sample/*",
      "/_calls/desk/to_follow_up", "/_calls/desk/backlogs", "/_calls/progress/skip_all",
    ],
    refused: [
      (signed_out, "/_calls/account/my_name"),
      (clerk, only_for_admins),
      (unplaced, only_for_the_group),
    ],
    leavers: [(leaver, admin.new_call(Server.people.set_disabled(leaver_id, true)))],
  }
}

// Sends the calls that the test couldn't make up by itself, including each kind of step. It leaves
// a request open in each direction.
fn trade(user: TestClient, neighbor: TestClient, admin: TestClient, name: Str) {
  own = user.send(Server.libraries.list()).first_where(library => library.is_mine) else never
  _ = user.send(Server.libraries.update(own.id, Edit.of(own.details, own.details)))
  paused = LibraryDetails { name: public_name(name, "store"), address: "", is_lending: false }
  _ = admin.send(Server.libraries.add(paused))

  journal_id =
    user.send(Server.journals.add(JournalDetails { title: public_name(name, "studies") }))
  set_holdings(user, journal_id, "1-9")
  paste_holdings(user, "{public_name(name, "studies")}\t1-9")
  set_holdings(neighbor, journal_id, "1-")
  skipped = user.send(Server.borrowing.place(Wanted { borrower_id: own.id, journal_id, volume: 1 }))
  offer = user.send(Server.requests.one(skipped)).summary.version
  _ = admin.send(Server.progress.skip_all(library_of(neighbor), Seen.of([offer])))
  for borrower in [copy user, copy neighbor] {
    _ = borrower.send(Server.borrowing.place(Wanted {
      borrower_id: library_of(borrower),
      journal_id,
      volume: 2,
      note: "for {name}",
      reader: "Dr {name}",
    }))
  }

  ours = Server.borrowing.place(Wanted { borrower_id: own.id, journal_id, volume: 3 })
  theirs =
    Server.borrowing.place(Wanted { borrower_id: library_of(neighbor), journal_id, volume: 3 })
  take_steps(user, user.send(ours), [:cancel])
  take_steps(user, neighbor.send(theirs), [:decline])
  take_steps(user, neighbor.send(theirs), [:accept, :renew, :withdraw])
  take_steps(admin, user.send(ours), [:skip])

  lent = neighbor.send(theirs)
  take_steps(user, lent, [:accept])
  take_steps(neighbor, lent, [:receive, :send_back])
  take_steps(user, lent, [:check_in])

  borrowed = user.send(ours)
  take_steps(neighbor, borrowed, [:accept])
  take_steps(user, borrowed, [:receive, :send_back])
  take_steps(admin, borrowed, [:write_off])

  absent = neighbor.send(Server.holdings.of_journal(journal_id)).absent
  loss = absent.filter_map(it => it.loss)[0]
  neighbor.send(Server.holdings.put_back(library_of(neighbor), journal_id, Seen.of(loss)))
}

fn take_steps(person: TestClient, number: Int, steps: [Step]) {
  for step in steps {
    version = person.send(Server.requests.one(number)).summary.version
    due = match step {
      :accept => time.Date.of(2027, 3, 29)
      :renew => time.Date.of(2027, 4, 5)
      else => none
    }

    person.send(Server.progress.take_step(Seen.of(version), step, "", due))
  }
}

// The test knows a leak by a user's name, so that stays out of what the whole group may read.
fn public_name(name: Str, noun: Str) -> Text {
  if name == access_test.names[0] { "North {noun}" } else { "South {noun}" }
}
