import server/scenarios
import ./helpers { librarian_at, set_holdings }
import ./journals
import ./journals { JournalDetails }
import ./main { play }

test "a note is saved as it's read, and a bad or stale one changes nothing" with scenarios {
  play(() => {
    ann = librarian_at("Ash", "ann")
    moss = ann.send(Server.journals.add(JournalDetails { title: "Moss" }))
    set_holdings(ann, moss, "volumes 1-12 and 15")
    expect set_holdings(ann, moss, "12-1") fails e and e.message.contains("runs backward")
    expect ann.send(Server.holdings.set(moss, Edit.of("", "1"))) fails e
      and e.code == "changed_elsewhere"
    expect ann.send(Server.journals.list())[0].own_volumes == "1–12, 15"

    set_holdings(ann, moss, "")
    expect ann.send(Server.journals.list())[0].holder_count == 0
  })
}
