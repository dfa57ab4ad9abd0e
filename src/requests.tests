import test_tabs { css }
import server/scenarios { becomes_true, wait }
import ./desk
import ./helpers { Group, librarian_at, more_borrowers, set_holdings }
import ./main { play }
import ./sample { with_sample }

with scenarios, test_tabs

test "a request's screen has its progress, its line and its history" {
  play(() => {
    tab = with_sample().open_tab("/requests/14")
    expect tab.texts(css("h1")) == ["The Auk, vol. 75"]
    expect tab.texts(css(".journey .reached")) == ["Finding a lender", "On its way"]
    expect tab.texts(css(".facts dd"))
      == ["Alder College", "Estuary Field Station", "Mar 28, 2027", "The Auk"]
    expect tab.texts(css(".line strong"))
      == ["Dunmore Museum", "Estuary Field Station", "Carrow University"]
    expect tab.texts(css(".line small")) == ["Balance 0", "Balance 0", "Balance −4"]
    expect tab.texts(css(".line .badge")) == ["Declined", "Accepted", "Not needed"]
    expect tab.texts(css(".history p")) == [
      "Alder College made the request",
      "Offered to Dunmore Museum",
      "Dunmore Museum declined",
      "Offered to Estuary Field Station",
      "Estuary Field Station accepted (due Mar 28, 2027)",
    ]

    tab.visit("/requests/12")
    expect tab.texts(css(".line .badge")) == ["Declined", "Deciding", "Waiting"]
    tab.visit("/requests/11")
    expect tab.texts(css(".line .badge")) == ["Declined", "Skipped"] and tab.is_visible("Unfilled")
  })
}

test "a lender accepts once, whatever the network does, and prints a slip" {
  play(() => {
    group = Group()
    tab = group.bo.open_tab("/requests/{group.ask_for(5)}")
    tab.click("Accept: request 1")
    expect tab.value("Due back by") == "2027-03-29"
    tab.type("Due back by", "2027-04-02")
    tab.type("Note (optional)", "The spine is fragile.")
    tab.set_network(each(:ok, :lost_reply(1), :lost_request(1)))
    tab.click("Accept")
    wait(45s)
    expect tab.texts(css(".history p"))[2..] == ["Birch accepted (due Apr 2, 2027)"]
    expect tab.is_visible("The spine is fragile.")
      and tab.texts(css(".history small"))[2].ends_with("· bo")

    tab.click("Slip")
    expect tab.texts(css("address")) == ["1 Ash Street", "1 Birch Street"]
    expect tab.is_visible("Due Apr 2, 2027")
  })
}

test "a lender is told if the date is the same, and isn't offered a 21st change" {
  play(() => {
    group = Group()
    group.bo.send(group.step(group.ask_for(5), :accept))
    for day in 10..29 { group.bo.send(group.step(1, :renew, due: "2027-04-{day}")) }
    tab = group.bo.open_tab("/requests/1")
    tab.click("Change due date: request 1")
    tab.click("Change due date")
    expect tab.has_text(css("dialog"), "It's already due on that date.")
    tab.type("Due back by", "2027-05-03")
    tab.click("Change due date")
    expect tab.texts(css(".history p")).last() == "Birch changed the due date (due May 3, 2027)"
    expect tab.is_visible("Withdraw: request 1")
      and not tab.is_visible("Change due date: request 1")
  })
}

test "a librarian who is skipped with the dialog open is told that their turn has passed" {
  play(() => {
    group = Group()
    tab = group.bo.open_tab("/requests/{group.ask_for(5)}")
    tab.click("Accept: request 1")
    group.coordinator.send(group.step(1, :skip))
    wait(5s)
    tab.click("Accept")
    expect tab.has_text(css("dialog"), "Your library's turn has passed")
    tab.click("Not now")
    expect tab.texts(css(".line .badge")) == ["Skipped", "Deciding"]
    expect not tab.is_visible("Accept: request 1")
  })
}

test "a coordinator who meant to skip one library doesn't skip the next" {
  play(() => {
    group = Group()
    tab = group.coordinator.open_tab("/requests/{group.ask_for(5)}")
    tab.click("Skip: request 1")
    group.bo.send(group.step(1, :decline))
    wait(5s)
    expect tab.texts(css("dialog h2")) == ["Skip Birch?"]
    for _ in 0..2 { tab.click("Skip") }
    expect tab.has_text(css("dialog"), "has moved on") and group.summary(1).lender == "Cedar"
  })
}

test "a coordinator is warned before skipping a lender that has accepted" {
  play(() => {
    group = Group()
    tab = group.coordinator.open_tab("/requests/{group.ask_for(5)}")
    warning = "check first that the volume hasn't been sent"
    tab.click("Skip: request 1")
    group.bo.send(group.step(1, :accept))
    wait(5s)
    tab.click("Skip")
    expect tab.has_text(css("dialog"), "has moved on") and not tab.has_text(css("dialog"), warning)

    tab.click("Not now")
    tab.click("Skip: request 1")
    expect tab.texts(css("dialog h2")) == ["Skip Birch?"] and tab.has_text(css("dialog"), warning)
    tab.click("Skip")
    expect tab.texts(css(".line .badge")) == ["Skipped", "Deciding"]
    expect tab.texts(css(".facts dd")) == ["Ash", "Cedar", "Moss"]
    expect tab.texts(css(".history p"))[3..] == ["A coordinator skipped Birch", "Offered to Cedar"]
  })
}

test "a library lists what it has asked for or been offered, and a coordinator lists everything" {
  play(() => {
    group = Group()
    expect group.bo.open_tab("/requests").is_visible("There are no requests yet.")
    for volume in [5, 20, 6] { _ = group.ask_for(volume) }
    group.bo.send(group.step(3, :decline))
    listed = [group.ann, group.bo, group.cy, group.coordinator].map(person => {
      person.send(Server.requests.list(Query {})).rows.map(row => "{row.number}").join(" ")
    })

    expect listed == ["3 2 1", "3 1", "3 2", "3 2 1"]
  })
}

test "a library that was passed over never sees the request, though the turn has gone by it" {
  play(() => {
    group = Group()
    set_holdings(librarian_at("Elm", "eve"), group.moss, "1-")
    number = group.ask_for(5)
    set_holdings(group.cy, group.moss, "1-20 except 5")
    group.bo.send(group.step(number, :decline))
    set_holdings(group.cy, group.moss, "1-20")

    expect group.bo.send(Server.requests.one(number)).summary.lender == "Elm"
    expect group.cy.send(Server.requests.one(number)) fails e and e.kind is :not_found
    expect group.cy.send(Server.requests.list(Query {})).total == 0
    expect group.cy.send(Server.desk.mine())?.requests.size == 0
  })
}

test "requests can be searched, filtered, sorted and paged" {
  play(() => {
    tab = with_sample().open_tab("/requests?search=MIND+fenwick")
    expect tab.texts(css("tbody td"))
      == ["Mind, vol. 14", "Alder College", "Fenwick Seminary", "Overdue", "Jan 26, 2027", "8"]
    tab.visit("/requests?filter=stage:offered&sort=journal")
    expect tab.texts(css("tbody td:last-child")) == ["12", "13", "16", "15"]
    tab.visit("/requests?page=2&page_size=10")
    expect tab.texts(css("tbody td:last-child")) == ["6", "5", "4", "3", "2", "1"]
  })
}

test "requests can be sorted by borrower, lender, stage or latest change" {
  play(() => {
    group = Group()
    for (librarian, volume) in [
      (librarian_at("Elm", "eve"), 3),
      (copy group.ann, 20),
      (copy group.bo, 19),
    ] {
      _ = group.ask_as(librarian, volume)
      wait(1m)
    }

    group.cy.send(group.step(3, :decline))
    wait(1m)
    group.bo.send(group.step(1, :accept))
    tab = group.coordinator.open_tab("/requests")
    for (column, order) in [
      ("Borrower", "2 3 1"), ("Lender", "3 1 2"), ("Stage", "2 1 3"), ("Updated", "2 3 1"),
    ] {
      tab.click(css("th button", showing: column))
      expect tab.texts(css("tbody td:last-child")).join(" ") == order
    }
  })
}

test "a line marks the libraries that keep their place, and a wait shows the earliest due date" {
  play(() => {
    group = Group()
    (eve, fay, _) = more_borrowers()
    _ = (group.ask_for(5), group.ask_as(eve, 5), group.ask_as(fay, 5))
    elms = eve.open_tab("/requests/2")
    expect elms.texts(css(".line .badge")) == ["Keeping its place", "Deciding"]

    tab = fay.open_tab("/requests/3")
    expect tab.is_visible("Waiting for a copy") and tab.texts(css(".facts dd")) == ["Fir", "Moss"]
    expect tab.texts(css(".line .badge")) == ["Keeping its place", "Keeping its place"]
    expect not tab.has_text(css("main .alert"), "due back")
    group.bo.send(group.step(1, :accept, due: "2027-04-12"))
    group.cy.send(group.step(2, :accept, due: "2027-03-29"))
    wait(5s)
    expect tab.has_text(css("main .alert"), "The earliest that a copy is due back is Mar 29, 2027.")
    expect elms.texts(css(".line .badge")) == ["Not needed", "Accepted"]

    // Cedar's copy is no longer awaited once Cedar is passed over.
    set_holdings(group.cy, group.moss, "1-4")
    wait(5s)
    expect tab.texts(css(".line .badge")) == ["Keeping its place", "Passed over"]
    expect tab.has_text(css("main .alert"), "is Apr 12, 2027.")
    tab.click("Cancel request: request 3")
    expect tab.texts(css("dialog footer .danger")) == ["Cancel request"]
    tab.click("Cancel request")
    expect tab.texts(css(".line .badge")) == ["Not needed", "Passed over"]
  })
}

test "the dialog for a new due date counts the requests that wait for that copy, and names none" {
  play(() => {
    group = Group()
    (eve, fay, gus) = group.queue_for_20()

    // Birch gains the volume too late to join the first lines, so only Gum waits for its copy.
    set_holdings(group.bo, group.moss, "20")
    group.bo.send(group.step(group.ask_as(librarian_at("Oak", "oz"), 20), :accept))
    expect group.bo.send(Server.requests.one(4)).summary.waiting_count == 0
    tab = group.cy.open_tab("/requests/1")
    tab.click("Change due date: request 1")
    expect tab.texts(css("dialog .alert")) == ["2 requests are waiting for this copy."]
    expect not ["Elm", "Fir"].any(name => tab.screen().contains(name))

    _ = group.ask_as(gus, 20)
    eve.send(group.step(2, :cancel))
    fay.send(group.step(3, :cancel))
    birchs = group.bo.open_tab("/requests/4")
    birchs.click("Change due date: request 4")
    expect birchs.texts(css("dialog .alert")) == ["1 request is waiting for this copy."]
  })
}
