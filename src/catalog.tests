import calls { Edit }
import server/scenarios
import ./helpers { Group, paste_holdings }
import ./journals
import ./journals { JournalDetails }
import ./libraries
import ./libraries { LibraryDetails }
import ./main { play }
import ./pasting

// Each is a way to write "Fern Hill" that a reader couldn't tell from the usual one.
fn lookalikes() -> List<Text> {
  spaces: [Str] = ["  ", "\n", "\u{a0}", " \u{a0}", "\u{2002}", "\u{2009}", "\u{202f}", "\u{3000}"]
  unseen: [Str] = ["\u{ad}", "\u{200b}", "\u{200e}", "\u{202c}", "\u{2060}", "\u{feff}"]
  names = spaces.flat_map(it => List<Text>.filled_by(2, i => "{it.repeat(i)}Fern{it}Hill"))
  names + unseen.map(it => "{it}Fe{it}rn {it} Hill{it}")
}

test "a name that looks the same is the same, wherever it's entered" with scenarios {
  play(() => {
    group = Group()
    (kim, moss) = (copy group.coordinator, JournalDetails { title: "Moss" })
    _ = kim.send(Server.journals.add(JournalDetails { title: "Fern Hill" }))
    _ = kim.send(Server.libraries.add(LibraryDetails { name: "Fern Hill", address: "" }))
    ash = copy kim.send(Server.libraries.list())[0]

    for i, name in lookalikes() {
      (journal, library) = (JournalDetails { title: name }, LibraryDetails { name, address: "" })
      expect kim.send(Server.journals.add(journal)) fails e and e.field == "title"
      expect kim.send(Server.journals.update(group.moss, Edit.of(moss, journal))) fails e
        and e.field == "title"
      expect kim.send(Server.libraries.add(library)) fails e and e.field == "name"
      expect kim.send(Server.libraries.update(ash.id, Edit.of(ash.details, library))) fails e
        and e.field == "name"

      twice = group.bo.send(Server.pasting.preview("Fern Hill\t1\n\"{name}\"\t2"))
      expect twice[1].problem == "This journal is on an earlier row too."
      paste_holdings(group.bo, "\"{name}\"\t{i + 1}")
      expect group.bo.send(Server.journals.list()).map(it => "{it.title}: {it.own_volumes}")
        == ["Moss: 1–12, 15", "Fern Hill: {i + 1}"]
    }
  })
}

test "names that look different are different" {
  expect name_key("Fern Hill") != name_key(each("FernHill", "Fern-Hill", "Férn Hill", "Fern Hills"))
}
