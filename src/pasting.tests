import test_tabs { css }
import server/scenarios { wait }
import ./borrowing
import ./helpers { Group, library_of, paste_holdings, set_holdings }
import ./journals
import ./main { play }

with scenarios

test "pasted holdings are corrected, previewed and saved, and offers follow them" with test_tabs {
  play(() => {
    group = Group()
    (lost, kept) = (group.ask_for(15), group.ask_for(5))
    tab = group.bo.open_tab("/journals")
    tab.click("Paste holdings")
    tab.type("Titles and volumes", "MOSS\t1-12\nFern\t9-3\nmoss\t4\nLichen\n")
    tab.click("Preview")
    expect not tab.is_visible("Save holdings")
    expect tab.texts(css("td .danger")) == [
      "9-3 runs backward. Put the lower volume first.",
      "This journal is on an earlier row too.",
      "Name at least one volume that you hold.",
    ]

    tab.type("Titles and volumes", "MOSS\t1-12\n\nFern\tv.3-9\t\n")
    tab.click("Preview")
    expect tab.texts(css("tbody td"))
      == ["MOSS", "1–12, 15", "1–12", "Fern New to the group", "", "3–9"]
    tab.click("Save holdings")
    expect tab.texts(css("tbody td")) == ["Fern", "", "3–9", "1", "Moss", "", "1–12", "3"]
    expect group.summary(lost).lender == "Cedar" and group.summary(kept).lender == "Birch"
  })
}

test "a preview marks a title that's missing or too long, and a note that's too long"
    with test_tabs {
  play(() => {
    tab = Group().bo.open_tab("/paste-holdings")
    tab.type("Titles and volumes", "\t1-5\n{"x".repeat(201)}\t1-5\nFern\t{"1,".repeat(150)}12")
    tab.click("Preview")
    expect tab.texts(css("td .danger")) == [
      "The title is missing, or too long.",
      "The title is missing, or too long.",
      "The note is too long.",
    ]
  })
}

test "nothing is saved from a paste that has a bad row, or whose preview is out of date" {
  play(() => {
    group = Group()
    birch = library_of(group.bo)
    expect group.bo.send(Server.pasting.preview("Fern\t1-9\tlacks 5")) fails e
      and e.message.contains("two columns")
    expect group.bo.send(Server.pasting.preview("Fern\t1\n".repeat(501))) fails e
      and e.message.contains("500 rows")

    bad = group.bo.send(Server.pasting.preview("Fern\t1\n{"x".repeat(5000)}\t1"))
    expect group.bo.send(Server.pasting.save(birch, Seen.of(bad))) fails e and e.kind is :invalid

    stale = group.bo.send(Server.pasting.preview("Fern\t1\nMoss\t1"))
    set_holdings(group.bo, group.moss, "2")
    expect group.bo.send(Server.pasting.save(birch, Seen.of(stale))) fails e
      and e.code == "changed_elsewhere"
    expect group.coordinator.send(Server.pasting.save(birch, Seen.of(stale))) fails e
      and e.kind is :forbidden
    expect group.bo.send(Server.journals.list()).map(it => copy it.own_volumes) == ["2"]
  })
}

test "a paste that was previewed for one library isn't saved for another" with test_tabs {
  play(() => {
    group = Group()
    tab = group.bo.open_tab("/paste-holdings")
    tab.type("Titles and volumes", "Fern\t1-20")
    tab.click("Preview")
    tab.set_network(:offline)
    group.move_bo_to_cedar()
    tab.click("Save holdings")
    tab.set_network(:ok)
    wait(20s)
    expect group.cy.send(Server.journals.list()).map(it => copy it.title) == ["Moss"]
    expect tab.screen().contains("You've been moved to another library")
  })
}

test "a title with a no-break space corrects the journal that's listed, and adds no twin" {
  play(() => {
    group = Group()
    paste_holdings(group.bo, "Fern Studies\t1-20")
    paste_holdings(group.bo, "Fern\u{a0}Studies\t1-5")
    listed = group.bo.send(Server.journals.list())
    expect listed.map(it => "{it.title}: {it.own_volumes}")
      == ["Moss: 1–12, 15", "Fern Studies: 1–5"]
    expect group.ann.send(Server.borrowing.prospects(listed[1].id, 9)).line.is_empty()
  })
}

test "a paste doesn't guess between twin journals that an earlier release saved" {
  var db = state.group()
  db.journals.put("twin", Journal { title: "Mo\u{ad}ss" })
  rows = preview(backend.fake_user("bo"), db, "Moss\t1-5")
  expect rows[0].problem == "This title is listed twice. Ask a coordinator to rename one of them."
}
