import test_tabs { BrowserTab, css }
import server/scenarios { wait }
import ../share/steps { Step }
import ./helpers { Group, more_borrowers, set_holdings }
import ./journals
import ./journals { JournalDetails }
import ./main { play }

with scenarios, test_tabs

fn listed(tab: BrowserTab, part: Str) -> List<Text> {
  wait(5s)
  tab.texts(css("section[aria-label='Off the shelf'] {part}"))
}

test "a journal's screen lists each busy copy with any due date, and not who has it" {
  play(() => {
    group = Group()
    (eve, _, _) = more_borrowers()
    tab = eve.open_tab("/journals/{group.moss}")
    expect not tab.is_visible("Off the shelf")
    for volume in [20, 12, 3] { _ = group.ask_for(volume) }
    group.cy.send(group.step(1, :accept))
    expect listed(tab, "strong") == ["Birch, vol. 3", "Birch, vol. 12", "Cedar, vol. 20"]
    expect listed(tab, ".badge") == ["Busy", "Busy", "Busy"]
    expect listed(tab, "li:last-child small") == ["Due Mar 29, 2027"]
      and listed(tab, "small").size == 1
    expect not listed(tab, "li").any(it => it.contains("Ash"))

    // A loan carries on when its lender empties its note.
    group.ann.send(group.step(2, :cancel))
    set_holdings(group.cy, group.moss, "")
    for step in [Step.receive, :send_back] { group.ann.send(group.step(1, step)) }
    expect listed(tab, "strong") == ["Birch, vol. 3", "Cedar, vol. 20"]
    group.cy.send(group.step(1, :check_in))
    expect listed(tab, "strong") == ["Birch, vol. 3"]

    tab.visit("/journals/{eve.send(Server.journals.add(JournalDetails { title: "Fern" }))}")
    expect not tab.is_visible("Off the shelf")
  })
}
