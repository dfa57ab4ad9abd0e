// The menu that's beside every screen.
import test_tabs { css }
import server/scenarios { TestClient }
import ./helpers { Group, tray }
import ./main { play }

with scenarios, test_tabs

const current = "nav a[aria-current=page]"

test "Desk opens the desk, with the offer that it counted" {
  play(() => {
    group = Group()
    _ = group.ask_for(3)
    tab = group.bo.open_tab("/journals")
    expect tab.texts(css("nav .badge")) == ["1"]
    tab.click(css("nav a", showing: "Desk"))
    expect tray(tab, "Your turn to answer") == ["Moss, vol. 3"]
    expect tab.count(css(current)) == 1 and tab.has_text(css(current), "Desk")
  })
}

// Every screen that has the menu, apart from those that are only for coordinators.
fn screens(group: Group) -> List<Text> {
  [
    "/",
    "/account",
    "/borrow",
    "/journals",
    "/journals/{group.moss}",
    "/libraries",
    "/paste-holdings",
    "/requests",
    "/requests/1",
  ]
}

// The links are read from the page, so one that's added later is pressed too.
test "every link in the menu opens its screen from every other, and is then marked as current" {
  set_time_limit(2m)
  play(() => {
    group = Group()
    _ = group.ask_for(3)
    (person, desk_heading, more_screens): (TestClient, Str, List<Text>) = if each(true, false) {
      (copy group.bo, "Birch", [])
    } else {
      (copy group.coordinator, "You coordinate this group", ["/follow-up", "/people"])
    }

    tab = person.open_tab("/")
    links = tab.texts(css("nav a"))
    expect links.size == 4 + more_screens.size
    for screen in screens(group) + more_screens {
      tab.visit(screen)
      for link in links {
        tab.click(css("nav a", text: link))
        expect tab.texts(css("h1")) == [if link.starts_with("Desk") { desk_heading } else { link }]
        expect tab.texts(css(current)) == [link]
        if tab.address() != screen { tab.back() }
      }
    }
  })
}
