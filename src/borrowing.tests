import test_tabs { css, role }
import server/scenarios { wait }
import ../share/steps { Step }
import ./helpers { Group, librarian_at, more_borrowers, paste_holdings, set_holdings }
import ./main { play }
import ./sample { with_sample }

with scenarios

test "a request goes to the first library that holds the volume" {
  play(() => {
    group = Group()
    expect group.summary(group.ask_for(15)).lender == "Birch"
    expect group.summary(group.ask_for(14)).lender == "Cedar"
  })
}

test "libraries that tie are lined up in the order that they were added, and not by name" {
  play(() => {
    group = Group()
    for name in ["Yew", "Alder", "Oak"] {
      set_holdings(librarian_at(name, name.lower_ascii()), group.moss, "1-")
    }

    line = group.ann.send(Server.borrowing.prospects(group.moss, 5)).line
    expect line.map(it => copy it.library) == ["Birch", "Cedar", "Yew", "Alder", "Oak"]
  })
}

test "a request that can't be made is refused, with the reason" {
  play(() => {
    group = Group()
    expect group.ask_for(30) fails e and e.message == "No other library can lend volume 30 of Moss."
    _ = group.ask_for(5)
    expect group.ask_for(5) fails e
      and e.message.ends_with("already asked for this volume, in request 1.")

    late = Wanted {
      borrower_id: group.ash,
      journal_id: group.moss,
      volume: 6,
      needed_by: time.Date.of(2027, 2, 28),
    }

    expect group.ann.send(Server.borrowing.place(late)) fails e and e.field == "needed_by"
    expect group.coordinator.send(Server.borrowing.place(late)) fails e and e.kind is :forbidden
    expect group.ann.send(Server.borrowing.place(Wanted {
      ..late,
      needed_by: time.Date.of(2027, 3, 1),
    })) == 2
  })
}

test "the form shows the line that the request then gets" with test_tabs {
  play(() => {
    tab = with_sample().open_tab("/borrow")
    tab.type("Journal", "ecol")
    tab.click(role(:option, "Journal of Ecology"))
    tab.type("Volume", "56")
    line: List<Text> = [
      "Brookfield Public Library",
      "Dunmore Museum",
      "Estuary Field Station",
      "Carrow University",
    ]
    expect tab.texts(css(".line strong")) == line
    expect tab.texts(css(".line .badge")) == ["+2", "0", "−1", "−4"]
    expect tab.texts(css(".line small"))[2] == "Borrowed 1, lent 2"
    expect tab.has_text(css("aside"), "Your own library lists this volume")

    tab.set_network(each(:ok, :lost_reply(1)))
    tab.click("Send request")
    wait(45s)
    expect tab.address() == "/requests/17" and tab.texts(css(".line strong")) == line
  })
}

test "the form explains each mistake" with test_tabs {
  play(() => {
    group = Group()
    tab = group.ann.open_tab("/borrow")
    tab.type("Journal", "Fern")
    tab.type("Volume", "25")
    tab.click("Send request")
    expect tab.is_visible("Choose a journal from the list.")
    tab.type("Journal", "moss")
    expect tab.is_visible("No other library can lend volume 25.")
    tab.type("Volume", "5")
    tab.type("Needed by (optional)", "2027-01-01")
    tab.click("Send request")
    expect tab.is_visible("That date has already passed.")
    _ = group.ask_for(6)
    tab.type("Volume", "6")
    expect tab.texts(css("aside .alert")) == ["You've already asked for this, in request 1."]
  })
}

test "the form finds a journal by its title as it's shown, however that was spaced" with test_tabs {
  play(() => {
    group = Group()
    paste_holdings(group.bo, "{each("Fern  Studies", "Fern\u{a0}Stu\u{ad}dies")}\t1-20")
    tab = group.ann.open_tab("/borrow")
    tab.type("Journal", "Fern Studies")
    expect tab.count(role(:option)) == 1
    tab.type("Volume", "5")
    tab.click("Send request")
    expect tab.address() == "/requests/1"
  })
}

test "an unfilled request can be made again from its screen" with test_tabs {
  play(() => {
    group = Group()
    group.cy.send(group.step(group.ask_for(20), :decline))
    tab = group.ann.open_tab("/requests/1")
    tab.click("Ask again")
    tab.click("Send request")
    expect tab.address() == "/requests/2" and tab.texts(css("h1")) == ["Moss, vol. 20"]
  })
}

test "a library can only ask for a volume again once it has sent it back" {
  play(() => {
    group = Group()
    group.bo.send(group.step(group.ask_for(5), :accept))
    for step in [Step.receive, :send_back] {
      expect group.ask_for(5) fails e and e.message.contains("already asked")
      group.ann.send(group.step(1, step))
    }

    expect group.ask_for(5) == 2
  })
}

test "the lender sees the borrower's note, and when it's needed by" with test_tabs {
  play(() => {
    group = Group()
    ann = group.ann.open_tab("/borrow?journal={group.moss}&volume=5")
    ann.type("Needed by (optional)", "2027-03-12")
    ann.type("Note to the lender (optional)", "With the plates, please.")
    ann.click("Send request")

    bo = group.bo.open_tab("/")
    expect bo.has_text(css("main li"), "needed by Mar 12")
      and bo.is_visible("With the plates, please.")
    bo.click("Moss, vol. 5")
    expect bo.texts(css(".facts dd"))
      == ["Ash", "Birch", "Mar 12, 2027", "Moss", "With the plates, please."]
  })
}

test "the form says that a request would wait, behind how many, and until when" with test_tabs {
  play(() => {
    group = Group()
    (_, _, gus) = group.queue_for_20()
    tab = gus.open_tab("/borrow?journal={group.moss}&volume=20")
    expect tab.texts(css("aside .alert")) == [
      "Every copy that could be lent is busy, so your request would wait. 2 requests are waiting for this volume. The earliest that a copy is due back is Mar 29, 2027.",
    ]
    tab.type("Volume", "19")
    expect tab.count(css("aside .alert")) == 0

    // Birch is in nobody's line, so its new copy is free.
    set_holdings(group.bo, group.moss, "1-20")
    tab.type("Volume", "20")
    expect tab.texts(css("aside .alert")) == ["2 requests are waiting for this volume."]
    tab.click("Send request")
    expect group.summary(4).lender == "Birch"
  })
}

test "the form shows who would be asked first when a copy is busy" with test_tabs {
  play(() => {
    group = Group()
    (eve, fay, _) = more_borrowers()
    _ = group.ask_for(5)
    tab = fay.open_tab("/borrow?journal={group.moss}&volume=5")
    expect tab.texts(css(".line small"))
      == ["Borrowed 0, lent 0 · its copy is busy", "Borrowed 0, lent 0"]
    expect tab.texts(css(".line .current strong")) == ["Cedar"]
      and tab.count(css("aside .alert")) == 0
    _ = group.ask_as(eve, 5)
    wait(5s)
    expect tab.count(css(".line .current")) == 0
    expect tab.texts(css("aside .alert")) == [
      "Every copy that could be lent is busy, so your request would wait. No requests are waiting for this volume.",
    ]
  })
}
