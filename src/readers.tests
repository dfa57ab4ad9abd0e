import calls { Edit }
import test_tabs { css }
import server/scenarios
import server/two_worlds
import ./borrowing
import ./borrowing { Wanted }
import ./helpers { Group, try_paste_and_sample }
import ./main { play }
import ./people { id_of }
import ./requests

with scenarios

fn wanted_by(group: Group, reader: ReaderName) -> Wanted {
  Wanted { borrower_id: group.ash, journal_id: group.moss, volume: 5, reader }
}

fn shown_reader(group: Group) -> Text? { group.ann.send(Server.requests.one(1)).summary.reader }

// Birch's paste passes one of these on, and leaves it the other to answer.
fn ask_for_two(group: Group, reader: ReaderName) -> scenarios.Reply {
  wanted = wanted_by(group, reader)
  _ = group.ann.post_call(Server.borrowing.place(wanted))
  group.ann.post_call(Server.borrowing.place(Wanted { ..wanted, volume: 15 }))
}

test "neither the lender nor the coordinator can tell who the reader is" {
  set_time_limit(5m)
  two_worlds.run(play, worlds => {
    group = Group()
    _ = worlds.secretly_either(
      owner: group.ann,
      outsiders: [copy group.bo, copy group.coordinator],
      () => ask_for_two(group, "Okafor"),
      () => ask_for_two(group, "Lindqvist"),
    )
    for outsider in [copy group.bo, copy group.coordinator] {
      try_paste_and_sample(outsider, "Moss\t1-9\nOkafor\t1")
    }

    group.lose(group.bo, 1)
    group.bo.send(group.put_back(group.bo))
    expect group.summary(1).lender == "Birch" and group.summary(2).lender == "Cedar"

    _ = group.ask_for(20)
    expect group.bo.post_call(group.skip_all("Cedar")).status() == 403
    expect group.coordinator.send(group.skip_all("Cedar")) == 2
  })
}

test "a reader's name is erased once the loan is completed, or the request is canceled" {
  play(() => {
    group = Group()
    _ = group.ann.send(Server.borrowing.place(wanted_by(group, "Okafor")))
    if each(true, false) {
      group.bo.send(group.step(1, :accept))
      group.ann.send(group.step(1, :receive))
      group.ann.send(group.step(1, :send_back))
      expect shown_reader(group) == "Okafor"
      group.bo.send(group.step(1, :check_in))
    } else {
      group.ann.send(group.step(1, :cancel))
    }

    expect shown_reader(group) is none
  })
}

test "a reader's name is kept if the request is unfilled, or the loan is lost" {
  play(() => {
    group = Group()
    for volume in [17, 18] {
      _ = group.ann.send(Server.borrowing.place(Wanted { ..wanted_by(group, "Okafor"), volume }))
    }

    group.bring_to(:unfilled, 2, group.cy)
    group.bring_to(:lost, 1, group.cy)
    expect group.standings() == ["lost Cedar", "unfilled"]
    for number in [1, 2] {
      expect group.ann.send(Server.requests.one(number)).summary.reader == "Okafor"
    }
  })
}

test "the borrower sees the reader's name, and only they can erase it" with test_tabs {
  play(() => {
    group = Group()
    tab = group.ann.open_tab("/borrow?journal={group.moss}&volume=5")
    tab.type(
      "Reader (optional, and seen only by your library or a coordinator who joins it)",
      "Dr Okafor",
    )
    tab.click("Send request")
    expect group.bo.send(Server.readers.erase(1)) fails e and e.kind is :forbidden
    tab.visit("/")
    expect tab.is_visible("Reader: Dr Okafor")
    tab.click("Moss, vol. 5")
    expect tab.has_text(css(".facts"), "Dr Okafor")
    expect tab.is_visible("Reader (seen only by your library or a coordinator who joins it)")
    tab.click("Erase")
    tab.click("Erase the name")
    expect shown_reader(group) is none
  })
}

test "a coordinator sees a reader's name once they join the library, as the labels say" {
  play(() => {
    group = Group()
    kim = group.coordinator
    _ = group.ann.send(Server.borrowing.place(wanted_by(group, "Okafor")))
    expect group.summary(1).reader is none
    _ = kim.send(Server.people.set_library(id_of(kim, "kim"), Edit<Text?>.of(none, group.ash)))
    expect group.summary(1).reader == "Okafor"
  })
}
