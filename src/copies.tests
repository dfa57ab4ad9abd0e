import test_tabs { css }
import server/scenarios { checkpoint, wait }
import ../share/steps { Step }
import ./helpers { Group, inbox, mail_after, more_borrowers, paste_holdings, set_holdings, tray }
import ./journals
import ./journals { JournalDetails }
import ./main { play }

with scenarios, test_tabs

const absent = "Off the shelf"

test "a journal's screen lists each busy copy with any due date, and not who has it" {
  play(() => {
    group = Group()
    (eve, _, _) = more_borrowers()
    tab = eve.open_tab("/journals/{group.moss}")
    expect not tab.is_visible("Off the shelf")
    for volume in [20, 12, 3] { _ = group.ask_for(volume) }
    group.cy.send(group.step(1, :accept))
    wait(5s)
    expect tray(tab, absent, "strong") == ["Birch, vol. 3", "Birch, vol. 12", "Cedar, vol. 20"]
    expect tray(tab, absent, ".badge") == ["Busy", "Busy", "Busy"]
    expect tray(tab, absent, "li:last-child small") == ["Due Mar 29, 2027"]
      and tray(tab, absent, "small").size == 1
    expect not tray(tab, absent, "li").any(it => it.contains("Ash"))
    expect tab.texts(css("main h2")) == ["Who holds it", "Off the shelf", "Your holdings"]

    // A loan carries on when its lender empties its note.
    group.ann.send(group.step(2, :cancel))
    set_holdings(group.cy, group.moss, "")
    for step in [Step.receive, :send_back] { group.ann.send(group.step(1, step)) }
    wait(5s)
    expect tray(tab, absent, "strong") == ["Birch, vol. 3", "Cedar, vol. 20"]
    group.cy.send(group.step(1, :check_in))
    wait(5s)
    expect tray(tab, absent, "strong") == ["Birch, vol. 3"]

    tab.visit("/journals/{eve.send(Server.journals.add(JournalDetails { title: "Fern" }))}")
    expect not tab.is_visible("Off the shelf")
  })
}

test "a lost copy isn't held until its own library puts it back" {
  play(() => {
    group = Group()
    (eve, _, _) = group.queue_for_20()
    expect mail_after(() => group.coordinator.send(group.step(1, :write_off))) == [
      "cy: Moss, vol. 20: A coordinator closed the loan as lost.",
      "eve: Moss, vol. 20: No library is left to ask.",
      "fay: Moss, vol. 20: No library is left to ask.",
    ]
    expect group.standings() == ["lost Cedar", "unfilled", "unfilled"]
    tab = group.cy.open_tab("/journals/{group.moss}")
    expect tray(tab, absent, "strong") == ["Cedar, vol. 20"]
      and tray(tab, absent, ".badge") == ["Missing"]
    expect tab.value("Volumes you hold") == "1-20"

    refusal = "No other library can lend volume 20 of Moss."
    expect group.ask_as(eve, 20) fails e and e.message == refusal
    for note in ["", "1-20"] { set_holdings(group.cy, group.moss, note) }
    paste_holdings(group.cy, "Moss\t1-21")
    expect group.ask_as(eve, 20) fails e and e.message == refusal

    for outsider in [copy group.ann, copy group.coordinator] {
      expect outsider.send(group.put_back(group.cy)) fails e and e.kind is :forbidden
      their_tab = outsider.open_tab("/journals/{group.moss}")
      expect tray(their_tab, absent, ".badge") == ["Missing"]
        and tray(their_tab, absent, "button").is_empty()
    }

    tab.click("Back on the shelf: volume 20")
    wait(5s)
    expect tray(tab, absent, "li").is_empty()
    _ = group.ask_as(eve, 20)
    expect group.standings() == ["lost Cedar", "unfilled", "unfilled", "offered Cedar"]
  })
}

test "the email about a loss says how to put the copy back" {
  play(() => {
    group = Group()
    group.cy.send(group.step(group.ask_for(20), :accept))
    wait(30s)
    since = checkpoint()
    group.coordinator.send(group.step(1, :write_off))
    wait(30s)
    [mail] = inbox(since, "cy") else panic("Cy should get just one email")
    expect mail.contains("press “Back on the shelf” on the journal's screen")
    expect mail.contains("https://app.example/journals/{group.moss}")
  })
}

test "an old screen can't put back a copy that has been lost again" {
  play(() => {
    group = Group()
    group.lose(group.cy, 20)
    from_old_screen = group.put_back(group.cy)
    group.cy.send(group.put_back(group.cy))
    expect group.cy.send(from_old_screen) fails e
      and e.message == "That volume isn't marked missing."
    wait(1h)
    group.lose(group.cy, 20)
    expect group.cy.send(from_old_screen) fails e and e.message.contains("lost again")
    expect group.ask_for(20) fails e and e.message.starts_with("No other library")
  })
}
