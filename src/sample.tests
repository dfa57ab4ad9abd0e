import test_tabs { BrowserTab, css }
import server/scenarios { TestClient }
import ./account { joined, signed_in }
import ./helpers { confirm, tray }
import ./issn
import ./main { play }

// Returns the admin, who then works at Alder College.
pub fn with_sample() -> TestClient {
  admin = signed_in("admin")
  admin.send(Server.sample.load())
  admin
}

expect Serial.all.all(serial => issn.tidy(serial.issn) == serial.issn)

test "only a coordinator can load the sample, and only once" with scenarios {
  play(() => {
    expect joined("ann").send(Server.sample.load()) fails e and e.kind is :forbidden
    expect with_sample().send(Server.sample.load()) fails e and e.message.contains("empty desk")
  })
}

test "the libraries are listed by balance, with what each has borrowed and lent"
    with scenarios, test_tabs {
  play(() => {
    tab = with_sample().open_tab("/libraries")
    expect tab.texts(css("tbody strong")).map(name => Text(name.cut(' ').0))
      == ["Alder", "Brookfield", "Dunmore", "Estuary", "Fenwick", "Carrow"]
    expect tab.texts(css("tbody td:nth-child(2)")) == ["6", "2", "1", "1", "1", "0"]
    expect tab.texts(css("tbody td:nth-child(3)")) == ["2", "0", "1", "2", "2", "4"]
    expect tab.texts(css("tbody .balance")) == ["+4", "+2", "0", "−1", "−1", "−4"]

    // The largest balance fills half of the track.
    for (row, width) in [(1, 50), (2, 25), (6, 50)] {
      style = tab.attribute(css("tbody tr:nth-child({row}) .track span"), "style") else ""
      expect style.contains("width: {width}%")
    }

    expect tab.count(css(".in-credit")) == 3
  })
}

fn open_desk_at(tab: BrowserTab, library: Str) {
  for label in ["People", "Manage Admin", "Change library"] { tab.click(label) }
  tab.type("Works at", library)
  tab.click("Save")
  tab.click(css("nav a", showing: "Desk"))
}

test "README.md's example takes a request from asking to check-in" with scenarios, test_tabs {
  play(() => {
    tab = signed_in("admin").open_tab("/")
    tab.click("Load sample data")
    expect tab.texts(css("h1")) == ["Alder College"]
    tab.click("Request a volume")
    tab.type("Journal", "Nature")
    tab.type("Volume", "160")
    tab.click("Send request")
    expect tab.address() == "/requests/17"
      and tab.texts(css(".line strong")) == ["Carrow University"]

    open_desk_at(tab, "Carrow University")
    expect tray(tab, "Your turn to answer").has("Nature, vol. 160")
    confirm(tab, "Accept", number: 17)
    open_desk_at(tab, "Alder College")
    confirm(tab, "Mark received", number: 17)
    confirm(tab, "Mark sent back", number: 17)
    open_desk_at(tab, "Carrow University")
    confirm(tab, "Check in", number: 17)

    tab.click("Requests")
    expect tab.texts(css("tbody tr:first-child td")) == [
      "Nature, vol. 160", "Alder College", "Carrow University", "Completed", "Mar 1, 2027", "17",
    ]
  })
}
