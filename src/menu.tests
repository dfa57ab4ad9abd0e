// The menu that's beside every screen.
import test_tabs { css }
import server/scenarios
import ./helpers { Group }
import ./main { play }

with scenarios, test_tabs

const current = "nav a[aria-current=page]"

test "Desk opens the desk, with the offer that it counted" {
  play(() => {
    group = Group()
    _ = group.ask_for(3)
    tab = group.bo.open_tab("/journals")
    expect tab.texts(css("nav .badge")) == ["1"]
    tab.click(css("nav a", showing: "Desk"))
    expect tab.texts(css("section[aria-label='Your turn to answer'] a")) == ["Moss, vol. 3"]
    expect tab.count(css(current)) == 1 and tab.has_text(css(current), "Desk")
  })
}
