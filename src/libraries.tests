import test_tabs { css }
import server/scenarios
import ./account { signed_in }
import ./main { play }

test "a coordinator adds libraries, but not one name twice" with scenarios, test_tabs {
  play(() => {
    tab = signed_in("admin").open_tab("/")
    for name in ["Birch", "Ash", " ash"] {
      tab.click("Add a library")
      tab.type("Name", name)
      tab.click("Add")
    }

    expect tab.is_visible("Ash is already in the group.")
    tab.click("Cancel")
    expect tab.texts(css("tbody strong")) == ["Ash", "Birch"]
  })
}
