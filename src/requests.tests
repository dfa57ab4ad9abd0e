import test_tabs { css }
import server/scenarios
import ./main { play }
import ./sample { with_sample }

with scenarios, test_tabs

test "a request's screen has its progress, its line and its history" {
  play(() => {
    tab = with_sample().open_tab("/requests/14")
    expect tab.texts(css("h1")) == ["The Auk, vol. 75"]
    expect tab.texts(css(".journey .reached")) == ["Finding a lender", "On its way"]
    expect tab.texts(css(".facts dd"))
      == ["Alder College", "Estuary Field Station", "Mar 28, 2027", "The Auk"]
    expect tab.texts(css(".line strong"))
      == ["Dunmore Museum", "Estuary Field Station", "Carrow University"]
    expect tab.texts(css(".line small")) == ["Balance 0", "Balance 0", "Balance −4"]
    expect tab.texts(css(".line .badge")) == ["Declined", "Accepted", "Not needed"]
    expect tab.texts(css(".history p")) == [
      "Alder College made the request",
      "Offered to Dunmore Museum",
      "Dunmore Museum declined",
      "Offered to Estuary Field Station",
      "Estuary Field Station accepted (due Mar 28, 2027)",
    ]

    tab.visit("/requests/12")
    expect tab.texts(css(".line .badge")) == ["Declined", "Deciding", "Waiting"]
    tab.visit("/requests/11")
    expect tab.texts(css(".line .badge")) == ["Declined", "Skipped"] and tab.is_visible("Unfilled")
  })
}
