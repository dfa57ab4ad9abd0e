import test_tabs { css }
import server/scenarios
import server/two_worlds
import ./borrowing
import ./borrowing { Wanted }
import ./helpers { Group }
import ./main { play }
import ./requests

with scenarios

fn wanted_by(group: Group, reader: ReaderName) -> Wanted {
  Wanted { journal_id: group.moss, volume: 5, reader }
}

fn shown_reader(group: Group) -> Text? { group.ann.send(Server.requests.one(1)).summary.reader }

test "neither the lender nor the coordinator can tell who the reader is" {
  set_time_limit(5m)
  two_worlds.run(play, worlds => {
    group = Group()
    _ = worlds.secretly_either(
      owner: group.ann,
      outsiders: [copy group.bo, copy group.coordinator],
      () => group.ann.post_call(Server.borrowing.place(wanted_by(group, "Okafor"))),
      () => group.ann.post_call(Server.borrowing.place(wanted_by(group, "Lindqvist"))),
    )
  })
}

test "a reader's name is erased once the loan is completed, or the request is canceled" {
  play(() => {
    group = Group()
    _ = group.ann.send(Server.borrowing.place(wanted_by(group, "Okafor")))
    if each(true, false) {
      group.bo.send(group.step(1, :accept))
      group.ann.send(group.step(1, :receive))
      group.ann.send(group.step(1, :send_back))
      expect shown_reader(group) == "Okafor"
      group.bo.send(group.step(1, :check_in))
    } else {
      group.ann.send(group.step(1, :cancel))
    }

    expect shown_reader(group) is none
  })
}

test "the borrower sees the reader's name, and only they can erase it" with test_tabs {
  play(() => {
    group = Group()
    tab = group.ann.open_tab("/borrow?journal={group.moss}&volume=5")
    tab.type("Reader (optional, and only your library sees it)", "Dr Okafor")
    tab.click("Send request")
    expect group.bo.send(Server.readers.erase(1)) fails e and e.kind is :forbidden
    tab.visit("/")
    expect tab.is_visible("Reader: Dr Okafor")
    tab.click("Moss, vol. 5")
    expect tab.has_text(css(".facts"), "Dr Okafor")
    tab.click("Erase")
    tab.click("Erase the name")
    expect shown_reader(group) is none
  })
}
