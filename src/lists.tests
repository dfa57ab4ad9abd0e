// Each of the page's tables, with more rows than fit on a page. Add any new one here.
import test_tabs { BrowserTab, css }
import server/scenarios
import ./borrowing
import ./borrowing { Wanted }
import ./helpers { Group }
import ./journals
import ./libraries
import ./libraries { LibraryDetails }
import ./main { play }
import ./people

with scenarios, test_tabs

// Reads a table from the top, as someone would who turned every page that it offers.
fn reachable(tab: BrowserTab, cell: Str) -> List<Text> {
  var found = tab.texts(css("tbody {cell}"))
  while tab.is_visible("Next page") and not tab.is_disabled("Next page") {
    tab.click("Next page")
    found.append(tab.texts(css("tbody {cell}")))
  }

  found
}

// These sort in the order that they're made, after the group's own.
fn long_list() -> List<Text> { List.filled_by(each(26, 101), i => "Zed {i.zero_pad(3)}") }

test "every library can be reached, under any sort" {
  play(() => {
    (group, names) = (Group(), long_list())
    for name in names {
      _ = group.coordinator.send(Server.libraries.add(LibraryDetails { name, address: "" }))
    }

    everyone: List<Text> = ["Ash", "Birch", "Cedar"] + names
    tab = group.ann.open_tab("/libraries")
    expect reachable(tab, "strong") == everyone
    for order in [everyone, everyone.reversed()] {
      tab.click(css("th button", showing: "Library"))
      expect reachable(tab, "strong") == order
    }
  })
}

test "every account can be reached" {
  play(() => {
    (group, names) = (Group(), long_list())
    for i, name in names {
      group.coordinator.send(Server.people.invite(name, "zed{i}@example.com", :librarian))
    }

    expect reachable(group.coordinator.open_tab("/people"), "strong")
      == ["Admin", "ann", "bo", "cy", "kim"] + names
  })
}

test "every pasted row, journal and request can be reached" {
  play(() => {
    (group, titles) = (Group(), long_list())
    tab = group.bo.open_tab("/paste-holdings")
    tab.type("Titles and volumes", titles.map(it => "{it}\t1").join("\n"))
    tab.click("Preview")
    expect reachable(tab, "td:first-child") == titles.map(it => "{it} New to the group")
    tab.click("Save holdings")
    expect reachable(tab, "a") == ["Moss"] + titles

    for journal in group.ann.send(Server.journals.list())[1..] {
      wanted = Wanted { borrower_id: group.ash, journal_id: journal.id, volume: 1 }
      _ = group.ann.send(Server.borrowing.place(wanted))
    }

    tab.visit("/requests")
    expect reachable(tab, "a") == titles.reversed().map(it => "{it}, vol. 1")
  })
}
