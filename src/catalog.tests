import calls { Edit }
import test_tabs
import server/scenarios
import ./earlier_release { play_from, save_earlier_data }
import ./helpers { Group, paste_holdings, set_lending }
import ./journals
import ./journals { JournalDetails }
import ./libraries
import ./libraries { LibraryDetails }
import ./main { play }
import ./pasting
import ./people { invited }
import ./state { up_to }

// Each is a way to write "Fern Hill" that a reader couldn't tell from the usual one.
fn lookalikes() -> List<Text> {
  spaces: [Str] = ["  ", "\n", "\u{a0}", " \u{a0}", "\u{2002}", "\u{2009}", "\u{202f}", "\u{3000}"]
  unseen: [Str] = ["\u{ad}", "\u{200b}", "\u{200e}", "\u{202c}", "\u{2060}", "\u{feff}"]
  names = spaces.flat_map(it => List<Text>.filled_by(2, i => "{it.repeat(i)}Fern{it}Hill"))
  names + unseen.map(it => "{it}Fe{it}rn {it} Hill{it}")
}

test "a name that looks the same is the same, wherever it's entered" with scenarios {
  play(() => {
    group = Group()
    (kim, moss) = (copy group.coordinator, JournalDetails { title: "Moss" })
    _ = kim.send(Server.journals.add(JournalDetails { title: "Fern Hill" }))
    _ = kim.send(Server.libraries.add(LibraryDetails { name: "Fern Hill", address: "" }))
    ash = copy kim.send(Server.libraries.list())[0]

    for i, name in lookalikes() {
      (journal, library) = (JournalDetails { title: name }, LibraryDetails { name, address: "" })
      expect kim.send(Server.journals.add(journal)) fails e and e.field == "title"
      expect kim.send(Server.journals.update(group.moss, Edit.of(moss, journal))) fails e
        and e.field == "title"
      expect kim.send(Server.libraries.add(library)) fails e and e.field == "name"
      expect kim.send(Server.libraries.update(ash.id, Edit.of(ash.details, library))) fails e
        and e.field == "name"

      twice = group.bo.send(Server.pasting.preview("Fern Hill\t1\n\"{name}\"\t2"))
      expect twice[1].problem == "This journal is on an earlier row too."
      paste_holdings(group.bo, "\"{name}\"\t{i + 1}")
      expect group.bo.send(Server.journals.list()).map(it => "{it.title}: {it.own_volumes}")
        == ["Moss: 1–12, 15", "Fern Hill: {i + 1}"]
    }
  })
}

test "names that look different are different" {
  expect name_key("Fern Hill") != name_key(each("FernHill", "Fern-Hill", "Férn Hill", "Fern Hills"))
}

test "a title that's pasted with either apostrophe is one journal" with scenarios, test_tabs {
  play(() => {
    group = Group()
    paste_holdings(group.bo, "Women’s Studies\t1-10")
    expect not group.cy.send(Server.pasting.preview("Women's Studies\t11-20"))[0].is_new_journal
    paste_holdings(group.cy, "Women's Studies\t11-20")
    expect group.ann.send(Server.journals.list()).map(it => "{it.title}: {it.holder_count}")
      == ["Moss: 3", "Women’s Studies: 2"]

    tab = group.ann.open_tab("/borrow")
    tab.type("Journal", "Women's Studies")
    tab.type("Volume", "5")
    tab.click("Send request")
    expect group.standings() == ["offered Birch"] and group.summary(1).journal == "Women’s Studies"
  })
}

test "another dash or apostrophe doesn't make a new name, but a space does" with scenarios {
  play(() => {
    kim = invited("kim", :coordinator).0
    _ = kim.send(Server.journals.add(JournalDetails { title: "Bio–Ethics" }))
    expect kim.send(Server.journals.add(JournalDetails { title: "bio-ethics" })) fails e
      and e.message == "Bio–Ethics is already listed."
    _ = kim.send(Server.journals.add(JournalDetails { title: "Bio Ethics" }))

    _ = kim.send(Server.libraries.add(LibraryDetails { name: "St Mary’s", address: "" }))
    twin = LibraryDetails { name: "St Mary's", address: "" }
    expect kim.send(Server.libraries.add(twin)) fails e
      and e.message == "St Mary’s is already in the group."
  })
}

// Cedar holds both journals, and has Ash's request for each on offer.
fn main_with_twins() -> u8 {
  save_earlier_data(db => {
    for (id, mark) in [("first", "’"), ("second", "'")] {
      db.libraries.put(id, Library { name: "St Mary{mark}s" })
      db.journals.put(id, Journal { title: "Women{mark}s Studies" })
      db.holdings.put((id, "Cedar"), up_to(20))
      db.add("Ash", 5, :offered, "", journal_id: id)
    }
  }) catch e {
    panic("{e}")
  }

  main.main()
}

test "a pair that an earlier release saved carries on, until one is renamed" with scenarios {
  play_from(main_with_twins, (group, _, _) => {
    for number in [1, 2] {
      group.cy.send(group.step(number, :accept))
      group.ann.send(group.step(number, :receive))
      group.ann.send(group.step(number, :send_back))
      group.cy.send(group.step(number, :check_in))
    }

    expect group.standings() == ["completed Cedar", "completed Cedar"]
    for id in ["first", "second"] { set_lending(invited(id, library_id: id).0, false) }
    paused = group.ann.send(Server.libraries.list()).filter(it => not it.details.is_lending)
    expect paused.map(it => copy it.details.name) == ["St Mary’s", "St Mary's"]

    for title in ["Women’s Studies", "Women's Studies"] {
      expect group.bo.send(Server.pasting.preview("{title}\t1-4"))[0].problem
        == "This title is listed twice. Ask a coordinator to rename one of them."
      expect paste_holdings(group.bo, "{title}\t1-4") fails e and e.kind is :invalid
    }

    renaming = Edit.of(
      JournalDetails { title: "Women's Studies" },
      JournalDetails { title: "Women's Studies (old)" },
    )

    _ = group.coordinator.send(Server.journals.update("second", renaming))
    paste_holdings(group.bo, "Women's Studies\t1-4")
    expect group.bo.send(Server.journals.list()).map(it => "{it.title}: {it.own_volumes}")
      == ["Women’s Studies: 1–4", "Moss: ", "Women's Studies (old): "]
  })
}
