// Requests that an earlier release let share a copy. Today's rules refuse to save those, so these
// scenes start from a store that was written through a State with no rules.
import test_tabs
import time
import server/rules
import server/saved_state
import server/scenarios
import server/scenarios { TestClient }
import server/store
import ../share/steps { Stage, on_another_loan }
import ./catalog { Holding, Journal, Library }
import ./helpers { Group, set_lending }
import ./holdings
import ./main
import ./people { invited }
import ./request { Ask, Entry, Place, Request }
import ./state { up_to }

with scenarios

type EarlierState {
  libraries: store.Table<Text, Library> = store.Table(),
  journals: store.Table<Text, Journal> = store.Table(),
  holdings: store.Table<(Text, Text), Holding> = store.Table(),
  requests: store.Table<Int, Request> = store.Table(),
}

EarlierState is store.Tables

EarlierState is saved_state.Stored {
  fn rules(_before: EarlierState, _after: EarlierState, edit _tx: saved_state.Tx) {}
}

const earlier_database = saved_state.Database<EarlierState>.new()

// Cedar is first in its line, and alone there unless another library is `next`.
fn EarlierState.add(
  edit self,
  borrower_id: Text,
  volume: Int,
  stage: Stage,
  due: Str,
  next: Text? = none,
) {
  var line: List<Place> = [Place { library_id: "Cedar", borrowed: 0, lent: 0 }]
  if next is some(library_id) { line.push(Place { library_id, borrowed: 0, lent: 0 }) }
  @requests.insert(@requests.size() + 1, Request {
    ask: Ask { borrower_id, journal_id: "moss", volume },
    line,
    stage,
    due: time.Date.parse(due),
    history: [
      Entry { at: Clock.now(), what: :requested, library_id: borrower_id },
      Entry { at: Clock.now(), what: :offered, library_id: "Cedar" },
    ],
  })
}

// Each library's id is its name, and Cedar holds volumes 1 to 20.
fn save_earlier_data(add_requests: fn(edit EarlierState)) {
  with saved_state.Store = earlier_database.open() {
    earlier_database.change(rules.no_caller(), (db, _) => {
      for name in ["Ash", "Birch", "Cedar", "Elm", "Fir", "Gum"] {
        db.libraries.put(name, Library { name })
      }

      db.journals.put("moss", Journal { title: "Moss" })
      db.holdings.put(("moss", "Cedar"), up_to(20))
      add_requests(edit db)
    })
  }
}

// Cedar has lent volume 20 to Ash and to Elm, has Fir's request for it on offer, and has lost
// volume 19. Those are requests 1 to 4.
fn upgraded_main() -> u8 {
  save_earlier_data(db => {
    db.add("Ash", 20, :received, "2027-03-29")
    db.add("Elm", 20, :received, "2027-04-12")
    db.add("Fir", 20, :offered, "")
    db.add("Ash", 19, :lost, "2027-03-08")
  }) catch e {
    panic("{e}")
  }

  main.main()
}

fn play_upgraded(scene: fn(Group, TestClient, TestClient)) { play_from(upgraded_main, scene) }

// The scene is also given Eve, of Elm, and Gus, of Gum.
fn play_from(program: fn() -> u8, scene: fn(Group, TestClient, TestClient)) {
  scenarios.run(program, settings: main.settings_in("UTC0"), () => {
    group = Group {
      coordinator: invited("kim", :coordinator).0,
      ann: invited("ann", library_id: "Ash").0,
      bo: invited("bo", library_id: "Birch").0,
      cy: invited("cy", library_id: "Cedar").0,
      ash: "Ash",
      moss: "moss",
    }

    scene(group, invited("eve", library_id: "Elm").0, invited("gus", library_id: "Gum").0)
  })
}

test "a shared copy is busy until the last lets go, and can't be lent again meanwhile" {
  play_upgraded((group, eve, gus) => {
    absent = gus.send(Server.holdings.of_journal(group.moss)).absent
    expect absent.map(it => (it.volume, it.due)) == [(20, time.Date.of(2027, 4, 12))]
    _ = (group.ask_as(gus, 20), group.ask_as(gus, 19))
    expect group.standings()[4..] == ["waiting", "offered Cedar"]

    for (number, borrower) in [(1, copy group.ann), (2, copy eve)] {
      borrower.send(group.step(number, :send_back))
      expect group.cy.send(group.step(3, :accept)) fails e and e.message == on_another_loan
      group.cy.send(group.step(number, :check_in))
    }

    group.cy.send(group.step(3, :accept))
    expect group.standings()[2] == "accepted Cedar" and group.standings()[4] == "waiting"
    group.cy.send(group.step(3, :withdraw))
    expect group.standings()[4] == "offered Cedar"
  })
}

test "a library is told why it can't accept an offer of a shared copy, and can decline it"
    with test_tabs {
  play_upgraded((group, _, gus) => {
    _ = group.ask_as(gus, 20)
    tab = group.cy.open_tab(each("/", "/requests/3"))
    expect tab.is_visible(on_another_loan) and not tab.is_visible("Accept: request 3")
    tab.click("Decline: request 3")
    tab.click("Decline")
    expect group.standings()[2..] == ["unfilled", "lost Cedar", "waiting"]
  })
}

test "losing a shared copy ends its offer and its waits, and leaves its other loan" {
  play_upgraded((group, _, gus) => {
    _ = group.ask_as(gus, 20)
    group.coordinator.send(group.step(1, :write_off))
    expect group.standings()
      == ["lost Cedar", "received Cedar", "unfilled", "lost Cedar", "unfilled"]
    group.cy.send(group.put_back(group.cy))
    expect group.summary(group.ask_as(gus, 20)).stage is :waiting
  })
}

// Ash's and Elm's requests for volume 20 are both on offer to Cedar, with Birch next in line.
fn main_with_shared_offers() -> u8 {
  save_earlier_data(db => {
    db.holdings.put(("moss", "Birch"), up_to(20))
    for borrower in ["Ash", "Elm"] { db.add(borrower, 20, :offered, "", next: "Birch") }
  }) catch e {
    panic("{e}")
  }

  main.main()
}

test "skipping all the offers of a shared copy serves the oldest first, and then frees it" {
  play_from(main_with_shared_offers, (group, _, gus) => {
    set_lending(group.bo, false)
    expect group.summary(group.ask_as(gus, 20)).stage is :waiting
    set_lending(group.bo, true)
    expect group.coordinator.send(group.skip_all("Cedar")) == 2
    expect group.standings() == ["offered Birch", "waiting", "offered Cedar"]
  })
}
