// Requests that an earlier release let share a copy.
import test_tabs
import time
import server/scenarios
import ../share/steps { on_another_loan }
import ./earlier_release { EarlierState, play_from }
import ./helpers { set_lending }
import ./holdings
import ./state { up_to }

with scenarios

// Cedar has lent volume 20 to Ash and to Elm, has Fir's request for it on offer, and has lost
// volume 19. Those are requests 1 to 4.
fn add_shared_loans(edit db: EarlierState) {
  db.add("Ash", 20, :received, "2027-03-29")
  db.add("Elm", 20, :received, "2027-04-12")
  db.add("Fir", 20, :offered, "")
  db.add("Ash", 19, :lost, "2027-03-08")
}

test "a shared copy is busy until the last lets go, and can't be lent again meanwhile" {
  play_from(add_shared_loans, (group, eve, gus) => {
    absent = gus.send(Server.holdings.of_journal(group.moss)).absent
    expect absent.map(it => (it.volume, it.due)) == [(20, time.Date.of(2027, 4, 12))]
    _ = (group.ask_as(gus, 20), group.ask_as(gus, 19))
    expect group.standings()[4..] == ["waiting", "offered Cedar"]

    for (number, borrower) in [(1, copy group.ann), (2, copy eve)] {
      borrower.send(group.step(number, :send_back))
      expect group.cy.send(group.step(3, :accept)) fails e and e.message == on_another_loan
      group.cy.send(group.step(number, :check_in))
    }

    group.cy.send(group.step(3, :accept))
    expect group.standings()[2] == "accepted Cedar" and group.standings()[4] == "waiting"
    group.cy.send(group.step(3, :withdraw))
    expect group.standings()[4] == "offered Cedar"
  })
}

test "a library is told why it can't accept an offer of a shared copy, and can decline it"
    with test_tabs {
  play_from(add_shared_loans, (group, _, gus) => {
    _ = group.ask_as(gus, 20)
    tab = group.cy.open_tab(each("/", "/requests/3"))
    expect tab.is_visible(on_another_loan) and not tab.is_visible("Accept: request 3")
    tab.click("Decline: request 3")
    tab.click("Decline")
    expect group.standings()[2..] == ["unfilled", "lost Cedar", "waiting"]
  })
}

test "losing a shared copy ends its offer and its waits, and leaves its other loan" {
  play_from(add_shared_loans, (group, _, gus) => {
    _ = group.ask_as(gus, 20)
    group.coordinator.send(group.step(1, :write_off))
    expect group.standings()
      == ["lost Cedar", "received Cedar", "unfilled", "lost Cedar", "unfilled"]
    group.cy.send(group.put_back(group.cy))
    expect group.summary(group.ask_as(gus, 20)).stage is :waiting
  })
}

// Ash's and Elm's requests for volume 20 are both on offer to Cedar, with Birch next in line.
fn add_shared_offers(edit db: EarlierState) {
  db.holdings.put(("moss", "Birch"), up_to(20))
  for borrower in ["Ash", "Elm"] { db.add(borrower, 20, :offered, "", next: "Birch") }
}

test "skipping all the offers of a shared copy serves the oldest first, and then frees it" {
  play_from(add_shared_offers, (group, _, gus) => {
    set_lending(group.bo, false)
    expect group.summary(group.ask_as(gus, 20)).stage is :waiting
    set_lending(group.bo, true)
    expect group.coordinator.send(group.skip_all("Cedar")) == 2
    expect group.standings() == ["offered Birch", "waiting", "offered Cedar"]
  })
}
