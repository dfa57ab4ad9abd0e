import test_tabs { css }
import time
import server/scenarios { checkpoint, wait }
import ../share/steps { Stage, Step }
import ./account { signed_in }
import ./helpers { Group, confirm, librarian_at, more_borrowers, set_holdings, tray }
import ./holdings
import ./main { play, play_in_zone }

with scenarios, test_tabs

test "the sample desk has each request in its tray" {
  play(() => {
    tab = signed_in("admin").open_tab("/")
    tab.click("Load sample data")
    expect tab.texts(css(".stats dd")) == ["2", "6", "2", "+4"]
      and tab.texts(css("nav .badge")) == ["2"]
    expect tray(tab, "Your turn to answer") == ["Journal of Ecology, vol. 57", "Speculum, vol. 48"]
    expect tray(tab, "On the way to you") == ["The Auk, vol. 75", "Music & Letters, vol. 22"]
    expect tray(tab, "To send back", "small") == ["From Fenwick Seminary · due Feb 22"]
    expect tray(tab, "Waiting on others", "small")
      == ["Offered to Brookfield Public Library · 2 days ago"]
    expect tray(tab, "Lent out", "small") == ["With Brookfield Public Library · due Mar 18"]

    tab.click("Follow up")
    expect tray(tab, "Unanswered for three days")
      == ["Antiquity, vol. 11", "Journal of Ecology, vol. 57"]
    expect tab.is_visible("Nothing is late to arrive.")
    expect tray(tab, "Overdue loans") == ["Mind, vol. 14"]
    expect tray(tab, "Overdue loans", "small")
      == ["Lent to Alder College by Fenwick Seminary · due Feb 22"]
    expect tray(tab, "Recently offered") == ["The Library Quarterly, vol. 31", "Speculum, vol. 48"]
  })
}

test "two libraries see a loan through from their desks" {
  play(() => {
    group = Group()
    (ann, bo) = (group.ann.open_tab("/"), group.bo.open_tab("/"))
    expect bo.is_visible("Nobody is waiting on you.")
    _ = group.ask_for(5)
    confirm(bo, "Accept")
    expect tray(ann, "On the way to you", "small") == ["From Birch · due Mar 29"]
    confirm(ann, "Mark received")
    confirm(ann, "Mark sent back")
    confirm(bo, "Check in")
    expect ann.texts(css(".stats dd")) == ["0", "1", "0", "+1"] and ann.count(css("main li")) == 0
    expect bo.texts(css(".stats dd")) == ["0", "0", "1", "−1"] and bo.count(css("main li")) == 0

    // Birch has done its share, so Cedar is asked first next time.
    expect group.summary(group.ask_for(5)).lender == "Cedar"
  })
}

test "each row on a desk says where the volume is, or that nobody could lend it" {
  play(() => {
    group = Group()
    group.bring_to(:accepted, group.ask_for(20), group.cy)
    (ann, cy) = (group.ann.open_tab("/"), group.cy.open_tab("/"))
    expect tray(cy, "Lent out", "small") == ["On its way to Ash · due Mar 29"]

    for step in [Step.receive, :send_back] { group.ann.send(group.step(1, step)) }
    group.bring_to(:unfilled, group.ask_for(19), group.cy)
    wait(5s)
    expect tray(ann, "Waiting on others", "small")[0].starts_with("Going back to Cedar · ")
    expect tray(cy, "On the way to you", "small")[0].starts_with("Coming back from Ash · ")
    expect tray(ann, "Unfilled", "small")[0].starts_with("No library could lend it · ")
  })
}

test "an offer is flagged after three days, and the coordinator skips it" {
  play(() => {
    group = Group()
    _ = group.ask_for(5)
    wait(71h)
    expect not group.summary(1).is_slow
    wait(1h)
    tab = group.coordinator.open_tab("/follow-up")
    expect tray(tab, "Unanswered for three days", "small")
      == ["Offered to Birch, for Ash · 3 days ago"]
    confirm(tab, "Skip")
    expect tray(tab, "Recently offered", "small")[0].starts_with("Offered to Cedar, for Ash")
    expect group.ann.send(Server.desk.to_follow_up()) fails e and e.kind is :forbidden
  })
}

// The coordinator signs in afresh, since a session only lasts 30 days.
fn numbers_to_follow_up() -> List<Int> {
  FollowUp { unanswered, not_received, overdue, not_checked_in, waiting, recently_offered } =
    signed_in("kim").send(Server.desk.to_follow_up())
  (unanswered + not_received + overdue + not_checked_in + waiting + recently_offered).map(
    it => it.number
  )
}

test "a loan is followed up 14 days after it's accepted, whatever its date, until it's received" {
  play(() => {
    group = Group()
    group.bo.send(group.step(group.ask_for(5), :accept, due: "2027-04-30"))
    wait(24h * 10)
    group.bo.send(group.step(1, :renew, due: "2027-05-07"))
    for (delay, listed) in [(24h * 3, 0), (23h + 59m, 0), (1m, 1), (24h, 1)] {
      wait(delay)
      expect numbers_to_follow_up().size == listed
    }

    group.ann.send(group.step(1, :receive))
    expect numbers_to_follow_up().is_empty()
  })
}

test "the 14 days start over for the next lender, and only once it accepts" {
  play(() => {
    group = Group()
    group.bo.send(group.step(group.ask_for(5), :accept, due: "2027-04-30"))
    wait(24h * 15)
    group.coordinator.send(group.step(1, :skip))
    expect group.summary(1).not_received_since is none
    wait(24h * 2)
    group.cy.send(group.step(1, :accept, due: "2027-04-30"))
    wait(24h * 13)
    expect numbers_to_follow_up().is_empty()
    wait(24h)
    expect numbers_to_follow_up() == [1]
  })
}

test "loans that haven't arrived are listed with the longest wait first, and can be skipped" {
  play(() => {
    group = Group()
    (first, second) = (group.ask_for(5), group.ask_for(20))
    group.bo.send(group.step(first, :accept, due: "2027-04-30"))
    wait(24h)
    group.cy.send(group.step(second, :accept, due: "2027-03-09"))
    wait(24h * 15)
    tab = group.coordinator.open_tab("/follow-up")
    expect tray(tab, "Not received after 14 days", "small") == [
      "Accepted by Birch on Mar 1, for Ash · due Apr 30",
      "Accepted by Cedar on Mar 2, for Ash · due Mar 9",
    ]

    expect tray(tab, "Overdue loans") == ["Moss, vol. 20"]
    expect tray(tab, "Overdue loans", "small")
      == ["Accepted by Cedar on Mar 2, for Ash · due Mar 9"]
    confirm(tab, "Skip")
    expect tray(tab, "Not received after 14 days") == ["Moss, vol. 20"]
    expect tray(tab, "Recently offered", "small")[0].starts_with("Offered to Cedar, for Ash")
  })
}

const coming_back = "Not checked in after 14 days"

fn wait_until(moment: Str) {
  wait(Duration.from_ms((time.parse(moment) else never).ms() - checkpoint().at))
}

test "a loan is followed up 14 days after it's sent back, until it's checked in" {
  play(() => {
    group = Group()
    group.cy.send(group.step(group.ask_for(20), :accept, due: "2027-03-10"))
    _ = group.ask_as(librarian_at("Elm", "eve"), 20)
    group.ann.send(group.step(1, :receive))
    wait_until("2027-03-05T12:00:00Z")
    group.ann.send(group.step(1, :send_back))

    wait_until("2027-03-19T11:59:00Z")
    tab = group.coordinator.open_tab("/follow-up")
    expect tab.is_visible("Nothing is late coming back.")
    wait_until("2027-03-19T12:00:01Z")
    since = checkpoint()
    tab.reload()
    expect tray(tab, coming_back, "small") == ["Sent back to Cedar on Mar 5, by Ash · 2 weeks ago"]
    expect tab.is_visible("Nothing is overdue.") and tab.count(css("main .badge")) == 0
    wait(1h)
    expect group.standings() == ["sent_back Cedar", "waiting"]
    expect since.outgoing_calls("MAIL").is_empty()

    group.cy.send(group.step(1, :check_in))
    wait(5s)
    expect tab.is_visible("Nothing is late coming back.")
    expect group.standings() == ["completed Cedar", "offered Cedar"]
  })
}

test "loans that haven't come back are listed with the longest wait first, until they're lost" {
  play(() => {
    group = Group()
    for (volume, due) in [(19, each("2027-04-30", "2027-03-09")), (20, "2027-04-30")] {
      number = group.ask_for(volume)
      group.cy.send(group.step(number, :accept, due))
      group.ann.send(group.step(number, :receive))
    }

    for (number, day) in [(2, "05"), (1, "06")] {
      wait_until("2027-03-{day}T12:00:00Z")
      group.ann.send(group.step(number, :send_back))
    }

    wait_until("2027-03-21T12:00:00Z")
    tab = group.coordinator.open_tab("/follow-up")
    expect tray(tab, coming_back) == ["Moss, vol. 20", "Moss, vol. 19"]
    tab.click("Moss, vol. 20")
    tab.click("Close as lost: request 2")
    tab.click("Close as lost")
    tab.click("Follow up")
    expect tray(tab, coming_back) == ["Moss, vol. 19"]
    absent = group.cy.send(Server.holdings.of_journal(group.moss)).absent
    expect absent.filter_map(it => it.loss?.volume) == [20]
  })
}

test "a request that's left at any stage comes to Follow up, unless it's closed" {
  play(() => {
    (group, stage) = (Group(), Stage.all[each(0..Stage.all.size)])
    if stage is :waiting { _ = group.ask_as(group.bo, 20) }
    number = group.ask_for(20)
    group.bring_to(stage, number, group.cy)
    expect group.summary(number).stage == stage
    wait(24h * 60)
    tab = signed_in("kim").open_tab("/follow-up")
    expect tab.texts(css("h1")) == ["Follow up"]
    expect (tab.count(css("main a[href='/requests/{number}']")) > 0) == stage.is_open()
  })
}

test "a loan is overdue from the day after it's due, until it's renewed or sent back" {
  play(() => {
    group = Group()
    group.bo.send(group.step(group.ask_for(5), :accept, due: "2027-03-01"))
    group.ann.send(group.step(1, :receive))
    wait(14h)
    expect not group.summary(1).is_overdue
    wait(1h)
    expect group.summary(1).is_overdue
    if each(true, false) {
      group.bo.send(group.step(1, :renew))
    } else {
      group.ann.send(group.step(1, :send_back))
    }

    expect not group.summary(1).is_overdue
  })
}

test "overdue loans are listed with the earliest due date first" {
  play(() => {
    group = Group()
    for (volume, due) in [(19, "2027-03-10"), (20, "2027-03-05")] {
      number = group.ask_for(volume)
      group.cy.send(group.step(number, :accept, due))
      group.ann.send(group.step(number, :receive))
    }

    wait_until("2027-03-12T12:00:00Z")
    tab = group.coordinator.open_tab("/follow-up")
    expect tray(tab, "Overdue loans") == ["Moss, vol. 20", "Moss, vol. 19"]
  })
}

test "an unfilled request stays on the desk for two weeks, or until it's made again" {
  play(() => {
    group = Group()
    for _ in 0..2 { group.cy.send(group.step(group.ask_for(20), :decline)) }
    wait(24h * 13)
    expect group.ann.send(Server.desk.mine())?.requests.map(it => it.number) == some([2])
    wait(25h)
    expect group.ann.send(Server.desk.mine())?.requests.size == 0
  })
}

test "a day ends at midnight in the server's time zone" {
  play_in_zone("PST8", () => {
    group = Group()
    wait(22h)  // It's now 11 in the evening of March 1 there, and March 2 in UTC.
    group.bo.send(group.step(group.ask_for(5), :accept, due: "2027-03-01"))
    expect not group.summary(1).is_overdue
    wait(1h)
    expect group.summary(1).is_overdue
  })
}

test "a withdrawn loan stops counting, and a lost one still counts" {
  play(() => {
    group = Group()
    group.bo.send(group.step(group.ask_for(5), :accept))
    confirm(group.bo.open_tab("/requests/1"), "Withdraw")
    group.cy.send(group.step(1, :accept))
    confirm(group.coordinator.open_tab("/requests/1"), "Close as lost")

    tab = group.ann.open_tab("/requests/1")
    expect tab.is_visible("Lost") and tab.texts(css(".line .badge")) == ["Withdrew", "Accepted"]
    tab.visit("/libraries")
    expect tab.texts(css("tbody strong")) == ["Ash", "Birch", "Cedar"]
    expect tab.texts(css("tbody .balance")) == ["+1", "0", "−1"]
  })
}

test "a waiting request has its own list, on its borrower's desk and in Follow up" {
  play(() => {
    group = Group()
    (eve, _, _) = group.queue_for_20()
    wait(24h * 4)
    tab = eve.open_tab("/")
    expect tray(tab, "Waiting for a copy", "small")
      == ["Began to wait · 4 days ago · a copy is due Mar 29"]
    expect tab.count(css("main li")) == 1 and not tab.is_visible("You aren't waiting on anyone.")
    expect tray(group.cy.open_tab("/"), "Waiting for a copy").is_empty()

    office = group.coordinator.open_tab("/follow-up")
    expect tray(office, "Waiting for a copy", "small") == [
      "For Elm · 4 days ago · a copy is due Mar 29",
      "For Fir · 4 days ago · a copy is due Mar 29",
    ]
    expect office.count(css("main li")) == 2 and office.count(css("main li button")) == 0
  })
}

test "waiting requests are followed up with the longest wait first" {
  play(() => {
    group = Group()
    (eve, fay, _) = more_borrowers()
    _ = (group.ask_for(20), group.ask_for(5), group.ask_as(eve, 5), group.ask_as(eve, 20))
    group.bo.send(group.step(2, :accept))
    group.cy.send(group.step(3, :accept))
    _ = group.ask_as(fay, 5)
    wait(1h)
    group.cy.send(group.step(1, :accept))
    _ = group.ask_as(fay, 20)
    wait(1h)

    // Passing over Birch adds to request 5's history, but doesn't start its wait again.
    set_holdings(group.bo, group.moss, "1-4")
    expect numbers_to_follow_up() == [4, 5, 6]
  })
}

test "libraries with two or more unanswered offers are listed, most first and then by name" {
  play(() => {
    group = Group()
    expect group.coordinator.send(Server.desk.backlogs()).is_empty()
    set_holdings(librarian_at("Fir", "fay"), group.moss, "21-22")
    set_holdings(librarian_at("élm", "eve"), group.moss, "23-24")
    set_holdings(librarian_at("Gum", "gus"), group.moss, "25-27")
    set_holdings(librarian_at("alder", "al"), group.moss, "28-29")
    for volume in [1, 2, 3, 19, 20] { _ = group.ask_for(volume) }
    wait(24h * 4)
    for volume in 21..=29 { _ = group.ask_for(volume) }

    // That leaves Birch two offers and a loan, and Cedar one of each.
    group.bo.send(group.step(2, :accept))
    group.cy.send(group.step(4, :accept))
    listed = group.coordinator.send(Server.desk.backlogs())
      .map(it => "{it.library}: {it.offers.map(offer => "{offer.number}").join(" ")}")
    expect listed == ["Gum: 10 11 12", "alder: 13 14", "Birch: 1 3", "élm: 8 9", "Fir: 6 7"]
    expect group.bo.send(Server.desk.backlogs()) fails e and e.kind is :forbidden
  })
}
