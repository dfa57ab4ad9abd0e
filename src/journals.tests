import test_tabs { css, role }
import server/scenarios
import ./account { joined, signed_in }
import ./helpers { Group, librarian_at }
import ./main { play }

test "a journal isn't listed twice, by its title or its ISSN" with scenarios {
  play(() => {
    ann = librarian_at("Ash", "ann")
    _ = ann.send(Server.journals.add(JournalDetails { title: "Moss", issn: "00280836" }))
    for (title, code, refusal) in [
      ("MOSS ", "", "Moss is already listed."),
      ("Fern", "0028-0836", "That ISSN belongs to Moss."),
      ("Fern", "0028-0837", "That isn't a valid ISSN. Check its eight digits."),
    ] {
      expect ann.send(Server.journals.add(JournalDetails { title, issn: code })) fails e
        and e.message == refusal
    }
  })
}

test "only the group can add a journal, and only a coordinator can correct one" with scenarios {
  play(() => {
    (ann, moss) = (librarian_at("Ash", "ann"), JournalDetails { title: "Moss" })
    expect joined("mal").send(Server.journals.add(moss)) fails e and e.kind is :forbidden
    id = ann.send(Server.journals.add(moss))
    correction = Server.journals.update(id, Edit.of(moss, JournalDetails { title: "Mosses" }))
    expect ann.send(correction) fails e and e.kind is :forbidden
    expect signed_in("admin").send(correction).title == "Mosses"
  })
}

test "a corrected title and ISSN show on the journal, on its requests and in the form"
    with scenarios, test_tabs {
  play(() => {
    group = Group()
    _ = group.ask_for(3)
    tab = group.coordinator.open_tab("/journals/{group.moss}")
    tab.click("Correct details")
    tab.type("Title", "Mosses")
    tab.type("ISSN (optional)", "00280836")
    tab.click("Save")
    expect tab.texts(css("h1")) == ["Mosses"] and tab.is_visible("ISSN 0028-0836")

    ann = group.ann.open_tab("/requests/1")
    expect ann.texts(css("h1")) == ["Mosses, vol. 3"]
    ann.visit("/borrow")
    ann.type("Journal", "0028-0836")
    expect ann.texts(role(:option)) == ["Mosses"]
  })
}
