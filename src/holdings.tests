import test_tabs { css }
import server/scenarios
import ./helpers { Group, librarian_at, library_of, paste_holdings, set_holdings }
import ./journals
import ./journals { JournalDetails }
import ./main { play }

test "a note is saved as it's read, and a bad or stale one changes nothing" with scenarios {
  play(() => {
    ann = librarian_at("Ash", "ann")
    moss = ann.send(Server.journals.add(JournalDetails { title: "Moss" }))
    set_holdings(ann, moss, "volumes 1-12 and 15")
    expect set_holdings(ann, moss, "12-1") fails e and e.message.contains("runs backward")
    expect ann.send(Server.holdings.set(library_of(ann), moss, Edit.of("", "1"))) fails e
      and e.code == "changed_elsewhere"
    expect ann.send(Server.journals.list())[0].own_volumes == "1–12, 15"

    set_holdings(ann, moss, "")
    expect ann.send(Server.journals.list())[0].holder_count == 0
  })
}

test "a note with a year outside brackets saves nothing, typed or pasted" with scenarios {
  play(() => {
    group = Group()
    for note in ["v.1- lacks 1995", "v.12, 1990-", "v.1-12, 1990-2001", "1-1850"] {
      expect set_holdings(group.bo, group.moss, note) fails e
        and e.message.contains("a year or a volume?")
      expect paste_holdings(group.bo, "Fern\t1-9\nMoss\t{note}") fails e and e.kind is :invalid
      expect group.bo.send(Server.journals.list()).map(it => copy it.own_volumes) == ["1–12, 15"]
    }
  })
}

test "a librarian adds a journal, and sees how their note is read" with scenarios, test_tabs {
  play(() => {
    tab = librarian_at("Ash", "ann").open_tab("/journals")
    expect tab.is_visible("No journals have been added yet.")
    tab.click("Add a journal")
    tab.type("Title", "Moss")
    tab.click("Add")
    tab.type("Volumes you hold", "12-1")
    expect tab.has_text(css("output"), "12-1 runs backward.")
    tab.type("Volumes you hold", "volumes 1-12 and 15")
    expect tab.is_visible("Read as: 1–12, 15")
    tab.click("Save holdings")
    tab.click("Journals")
    expect tab.texts(css("tbody td")) == ["Moss", "", "1–12, 15", "1"]
  })
}

test "the shelves are drawn to one scale" with scenarios, test_tabs {
  play(() => {
    (ann, bo) = (librarian_at("Ash", "ann"), librarian_at("Birch", "bo"))
    moss = ann.send(Server.journals.add(JournalDetails { title: "Moss" }))
    set_holdings(ann, moss, "11-20, 27")
    set_holdings(bo, moss, "16-")

    // The shelf runs from 11 to 30, so each volume takes 5% of it.
    tab = ann.open_tab("/journals/{moss}")
    expect tab.texts(css(".shelves small")) == ["11–20, 27", "16 onward"]
    for (run, left, width) in [("11–20", 0, 50), ("27", 80, 5), ("16 onward", 25, 75)] {
      style = tab.attribute(css(".books[title='{run}']"), "style") else ""
      expect style.contains("left: {left}%") and style.contains("width: {width}%")
    }
  })
}
