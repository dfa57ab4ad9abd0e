import calls { Edit }
import test_tabs { css, role }
import server/scenarios { wait }
import ./earlier_release { EarlierState, play_from }
import ./helpers { Group, librarian_at, paste_holdings, set_lending }
import ./journals
import ./journals { JournalDetails }
import ./libraries
import ./libraries { LibraryDetails }
import ./main { play }
import ./pasting
import ./people { invited }
import ./state { up_to }

// Each is a way to write "Fern Hill" that a reader couldn't tell from the usual one.
fn lookalikes() -> List<Text> {
  spaces: [Str] = ["  ", "\n", "\u{a0}", " \u{a0}", "\u{2002}", "\u{2009}", "\u{202f}", "\u{3000}"]
  unseen: [Str] = ["\u{ad}", "\u{200b}", "\u{200e}", "\u{202c}", "\u{2060}", "\u{feff}"]
  names = spaces.flat_map(it => List<Text>.filled_by(2, i => "{it.repeat(i)}Fern{it}Hill"))
  names + unseen.map(it => "{it}Fe{it}rn {it} Hill{it}")
}

// Each has the ways to write one mark or letter. No two of them are the same to a reader.
const signs: List<Text> = [
  "'‘’", "\"“”", "-‐‑–—", "aA", "éÉ", "e", "`", "′", "„", "«", "−", "_", ".", ",", ":", "&",
]

fn spellings(sign: Str) -> List<Text> { sign.chars.list().map(it => "{it}") }

test "two names are the same if and only if each of their marks is" {
  (first, second) = (each(0..signs.size), each(0..signs.size))
  for one in spellings(signs[first]) {
    for other in spellings(signs[second]) {
      expect (name_key("Fern{one}Hill") == name_key("Fern{other}Hill")) == (first == second)
    }
  }
}

test "a name is the same, however each of its marks is written" (marks: List<(u8, u8, Bool)>) {
  var usual = "", written = ""
  for (sign, choice, is_hidden_mark_next) in marks {
    ways = spellings(signs[Int(sign) % 5])
    usual.add(ways[0])
    written.add(ways[Int(choice) % ways.size])
    if is_hidden_mark_next { written.add("\u{200b}") }
  }

  expect name_key(written) == name_key(usual)
}

test "a name that looks the same is the same, wherever it's entered" with scenarios {
  play(() => {
    group = Group()
    (kim, moss) = (copy group.coordinator, JournalDetails { title: "Moss" })
    _ = kim.send(Server.journals.add(JournalDetails { title: "Fern Hill" }))
    _ = kim.send(Server.libraries.add(LibraryDetails { name: "Fern Hill", address: "" }))
    ash = copy kim.send(Server.libraries.list())[0]

    for i, name in lookalikes() {
      (journal, library) = (JournalDetails { title: name }, LibraryDetails { name, address: "" })
      expect kim.send(Server.journals.add(journal)) fails e and e.field == "title"
      expect kim.send(Server.journals.update(group.moss, Edit.of(moss, journal))) fails e
        and e.field == "title"
      expect kim.send(Server.libraries.add(library)) fails e and e.field == "name"
      expect kim.send(Server.libraries.update(ash.id, Edit.of(ash.details, library))) fails e
        and e.field == "name"

      twice = group.bo.send(Server.pasting.preview("Fern Hill\t1\n\"{name}\"\t2"))
      expect twice[1].problem == "This journal is on an earlier row too."
      paste_holdings(group.bo, "\"{name}\"\t{i + 1}")
      expect group.bo.send(Server.journals.list()).map(it => "{it.title}: {it.own_volumes}")
        == ["Moss: 1–12, 15", "Fern Hill: {i + 1}"]
    }
  })
}

test "names that look different are different" {
  expect name_key("Fern Hill") != name_key(each("FernHill", "Fern-Hill", "Férn Hill", "Fern Hills"))
  expect name_key("Fern Hill") != name_key("The Fern Hill")
}

test "a title that's pasted with either apostrophe is one journal" with scenarios, test_tabs {
  play(() => {
    group = Group()
    paste_holdings(group.bo, "Women’s Studies\t1-10")
    expect not group.cy.send(Server.pasting.preview("Women's Studies\t11-20"))[0].is_new_journal
    paste_holdings(group.cy, "Women's Studies\t11-20")
    expect group.ann.send(Server.journals.list()).map(it => "{it.title}: {it.holder_count}")
      == ["Moss: 3", "Women’s Studies: 2"]

    tab = group.ann.open_tab("/borrow")
    tab.type("Journal", "Women's Studies")
    tab.type("Volume", "5")
    tab.click("Send request")
    expect group.standings() == ["offered Birch"] and group.summary(1).journal == "Women’s Studies"
  })
}

test "another dash or apostrophe doesn't make a new name, but a space does" with scenarios {
  play(() => {
    kim = invited("kim", :coordinator).0
    _ = kim.send(Server.journals.add(JournalDetails { title: "Bio–Ethics" }))
    expect kim.send(Server.journals.add(JournalDetails { title: "bio-ethics" })) fails e
      and e.message == "Bio–Ethics is already listed."
    _ = kim.send(Server.journals.add(JournalDetails { title: "Bio Ethics" }))

    _ = kim.send(Server.libraries.add(LibraryDetails { name: "St Mary’s", address: "" }))
    twin = LibraryDetails { name: "St Mary's", address: "" }
    expect kim.send(Server.libraries.add(twin)) fails e
      and e.message == "St Mary’s is already in the group."
  })
}

// Cedar holds both journals, and has Ash's request for each on offer.
fn add_twin_pairs(edit db: EarlierState) {
  for (id, mark) in [("first", "’"), ("second", "'")] {
    db.libraries.put(id, Library { name: "St Mary{mark}s" })
    db.journals.put(id, Journal { title: "Women{mark}s Studies" })
    db.holdings.put((id, "Cedar"), up_to(20))
    db.add("Ash", 5, :offered, "", journal_id: id)
  }
}

test "a pair that an earlier release saved carries on, until one is renamed" with scenarios {
  play_from(add_twin_pairs, (group, _, _) => {
    for number in [1, 2] {
      group.cy.send(group.step(number, :accept))
      group.ann.send(group.step(number, :receive))
      group.ann.send(group.step(number, :send_back))
      group.cy.send(group.step(number, :check_in))
    }

    expect group.standings() == ["completed Cedar", "completed Cedar"]
    for id in ["first", "second"] { set_lending(invited(id, library_id: id).0, false) }
    paused = group.ann.send(Server.libraries.list()).filter(it => not it.details.is_lending)
    expect paused.map(it => copy it.details.name) == ["St Mary’s", "St Mary's"]

    for title in ["Women’s Studies", "Women's Studies"] {
      expect group.bo.send(Server.pasting.preview("{title}\t1-4"))[0].problem
        == "This title is listed twice. Ask a coordinator to rename one of them."
      expect paste_holdings(group.bo, "{title}\t1-4") fails e and e.kind is :invalid
    }

    renaming = Edit.of(
      JournalDetails { title: "Women's Studies" },
      JournalDetails { title: "Women's Studies (old)" },
    )

    _ = group.coordinator.send(Server.journals.update("second", renaming))
    paste_holdings(group.bo, "Women's Studies\t1-4")
    expect group.bo.send(Server.journals.list()).map(it => "{it.title}: {it.own_volumes}")
      == ["Women’s Studies: 1–4", "Moss: ", "Women's Studies (old): "]
  })
}

test "a mark can be written in any way, wherever a name is typed" with scenarios, test_tabs {
  set_time_limit(2m)
  play(() => {
    (group, ways) = (Group(), spellings(signs[each(0..3)]))
    saved: Text = "Fern{ways[1]}Hill"
    fay = librarian_at(saved, "fay")
    paste_holdings(fay, "{saved}\t1-9")
    tab = group.coordinator.open_tab("/")
    form = group.ann.open_tab("/")
    for i, way in ways {
      name: Text = "Fern{way}Hill"
      expect group.bo.send(Server.journals.add(JournalDetails { title: name })) fails e
        and e.field == "title"
      expect group.coordinator.send(Server.libraries.add(LibraryDetails {
        name,
        address: "",
      })) fails e and e.field == "name"

      planned = group.bo.send(Server.pasting.preview("{name}\t1\n{saved}\t2"))
      expect not planned[0].is_new_journal
      expect planned[1].problem == "This journal is on an earlier row too."

      form.visit("/borrow")
      form.type("Journal", name)
      expect form.texts(role(:option)) == [saved]
      form.type("Volume", "{i + 1}")
      form.click("Send request")
      expect form.texts(css("h1")) == ["{saved}, vol. {i + 1}"]

      for (screen, found) in [("/journals", 1), ("/people", 1), ("/requests", i + 1)] {
        tab.visit(screen)
        tab.type(css("input[type=search]"), name)
        wait(2s)
        expect tab.count(css("tbody tr"), showing: saved) == found
      }
    }
  })
}

const twins: List<Text> = ["St\u{a0}Ma\u{ad}ry’s", "St Mary’s", "St Mary‘s", "St Mary's"]

// Each of those names has a library and a journal, and is their id.
fn add_every_twin(edit db: EarlierState) {
  for name in twins {
    db.libraries.put(name, Library { name })
    db.journals.put(name, Journal { title: name })
  }
}

test "any saved look-alike can be edited, but can't take a new name that's alike" with scenarios {
  play_from(add_every_twin, (group, _, _) => {
    (kim, name) = (copy group.coordinator, copy twins[each(0..twins.size)])
    library = LibraryDetails { name, address: "" }
    paused = LibraryDetails { name, address: "1 Church Lane", is_lending: false }
    expect kim.send(Server.libraries.update(name, Edit.of(library, paused))) == paused
    renaming = Edit.of(paused, LibraryDetails { ..paused, name: "st mary's" })
    expect kim.send(Server.libraries.update(name, renaming)) fails e and e.field == "name"

    journal = JournalDetails { title: name }
    numbered = JournalDetails { title: name, issn: "0028-0836" }
    expect kim.send(Server.journals.update(name, Edit.of(journal, numbered))) == numbered
    retitling = Edit.of(numbered, JournalDetails { ..numbered, title: "st mary's" })
    expect kim.send(Server.journals.update(name, retitling)) fails e and e.field == "title"
  })
}

test "the request form tells a saved pair apart, by the title that's typed exactly"
    with scenarios, test_tabs {
  play_from(add_twin_pairs, (group, _, _) => {
    title: Text = each("Women’s Studies", "Women's Studies")
    tab = group.ann.open_tab("/borrow")
    tab.type("Journal", title)
    tab.press("enter")
    tab.type("Volume", "6")
    tab.click("Send request")
    expect group.summary(3).journal == title
  })
}
