// Skipping a library on all of its unanswered offers at once.
import calls { Seen }
import tasks
import test_tabs { css }
import time
import server/scenarios { TestClient, kill, start, wait }
import ./helpers {
  Group, history_of, librarian_at, library_of, mail_after, set_holdings, set_lending, tray,
}
import ./libraries
import ./main { play }
import ./progress
import ./requests

with scenarios, test_tabs

// Birch holds volumes 1 to 12, and Cedar 1 to 5. Ash's requests 1 to 3, for volumes 3, 4 and 9, are
// all on offer to Birch. The scene is also given Eve, of Elm.
fn play_quiet_birch(scene: fn(Group, TestClient)) {
  play(() => {
    group = Group()
    set_holdings(group.ann, group.moss, "")
    set_holdings(group.bo, group.moss, "1-12")
    set_holdings(group.cy, group.moss, "1-5")
    for volume in [3, 4, 9] { _ = group.ask_for(volume) }
    scene(group, librarian_at("Elm", "eve"))
  })
}

const untouched: List<Text> = ["offered Birch", "offered Birch", "offered Birch"]
const all_skipped: List<Text> = ["offered Cedar", "offered Cedar", "unfilled"]

test "each offer gets an ordinary skip, with its own entry and its emails" {
  play_quiet_birch((group, _) => {
    expect group.backlogs() == ["Birch 3"]
    skip_all = group.skip_all("Birch", remark: "Closed until May")
    expect mail_after(() => { expect group.coordinator.send(skip_all) == 3 }).sorted() == [
      "ann: Moss, vol. 9: No library is left to ask.",
      "bo: Moss, vol. 3: A coordinator skipped Birch.",
      "bo: Moss, vol. 4: A coordinator skipped Birch.",
      "bo: Moss, vol. 9: A coordinator skipped Birch.",
      "cy: Moss, vol. 3: Can you lend this to Ash?",
      "cy: Moss, vol. 4: Can you lend this to Ash?",
    ]
    expect group.standings() == all_skipped and group.backlogs() == ["Cedar 2"]
    for i, next in ["Offered to Cedar", "Offered to Cedar", "No library is left to ask"] {
      expect history_of(group.coordinator, i + 1)[2..]
        == ["A coordinator skipped Birch: kim “Closed until May”", "{next}: nobody"]
    }
  })
}

test "a loan that the library has accepted is left alone" {
  play_quiet_birch((group, _) => {
    group.bo.send(group.step(1, :accept))
    loan = group.coordinator.send(Server.requests.one(1))
    expect group.backlogs() == ["Birch 2"] and group.coordinator.send(group.skip_all("Birch")) == 2
    expect group.standings() == ["accepted Birch", "offered Cedar", "unfilled"]
    expect group.coordinator.send(Server.requests.one(1)) == loan
      and loan.summary.due == time.Date.of(2027, 3, 29)
    expect group.bo.send(Server.libraries.list()).map(it => it.balance) == [1, -1, 0, 0]
  })
}

test "another library's offer is left alone" {
  play_quiet_birch((group, _) => {
    for number in [1, 2] { group.bo.send(group.step(number, :decline)) }
    expect group.backlogs() == ["Cedar 2"] and group.coordinator.send(group.skip_all("Cedar")) == 2
    expect group.standings() == ["unfilled", "unfilled", "offered Birch"]
  })
}

test "offers are skipped whether or not they're flagged, and the library goes on lending" {
  play_quiet_birch((group, eve) => {
    wait(24h * 4)
    _ = group.ask_as(eve, 10)
    expect group.summary(3).is_slow and not group.summary(4).is_slow
    expect group.backlogs() == ["Birch 4"] and group.coordinator.send(group.skip_all("Birch")) == 4
    _ = group.ask_as(eve, 11)
    expect group.standings() == all_skipped + ["unfilled", "offered Birch"]
  })
}

test "a skipped request waits if the next library's copy is busy" {
  play_quiet_birch((group, eve) => {
    elms = eve.send(Server.requests.one(group.ask_as(eve, 3)))
    expect mail_after(() => _ = group.coordinator.send(group.skip_all("Birch"))).sorted() == [
      "ann: Moss, vol. 3: The request began to wait for a copy.",
      "ann: Moss, vol. 9: No library is left to ask.",
      "bo: Moss, vol. 3: A coordinator skipped Birch.",
      "bo: Moss, vol. 4: A coordinator skipped Birch.",
      "bo: Moss, vol. 9: A coordinator skipped Birch.",
      "cy: Moss, vol. 4: Can you lend this to Ash?",
    ]
    expect group.standings() == ["waiting", "offered Cedar", "unfilled", "offered Cedar"]
    expect eve.send(Server.requests.one(4)) == elms
    group.cy.send(group.step(4, :decline))
    expect group.summary(1).lender == "Cedar"
  })
}

test "a request that was waiting for a freed copy moves on as usual, and isn't skipped" {
  play_quiet_birch((group, eve) => {
    is_lending = each(true, false)
    expect group.summary(group.ask_as(eve, 9)).stage is :waiting
    set_lending(group.bo, is_lending)
    expect group.coordinator.send(group.skip_all("Birch")) == 3
    expect group.standings()
      == all_skipped + [if is_lending { "offered Birch" } else { "unfilled" }]
  })
}

test "only a coordinator can skip them all" {
  play_quiet_birch((group, eve) => {
    nothing = Server.progress.skip_all(group.ash, Seen.of([]))
    for librarian in [copy group.ann, copy group.bo, copy group.cy, copy eve] {
      for call in [group.skip_all("Birch"), copy nothing] {
        expect librarian.send(call) fails e and e.message == "Only a coordinator can do that."
      }
    }

    expect group.standings() == untouched
  })
}

test "nothing is saved if the library has gained or lost an offer since it was shown" {
  play_quiet_birch((group, eve) => {
    old_call = group.skip_all("Birch")
    change = each("accepted", "declined", "gained", "swapped")
    if change == "accepted" { group.bo.send(group.step(3, :accept)) }
    if change == "declined" { group.bo.send(group.step(2, :decline)) }
    if change == "swapped" { group.ann.send(group.step(3, :cancel)) }
    if change is "gained" | "swapped" { _ = group.ask_as(eve, 10) }
    standings = group.standings()
    mailed = mail_after(() => {
      expect group.coordinator.send(old_call) fails e and e.message.contains("offers have changed")
    })

    expect group.standings() == standings and mailed.is_empty()
  })
}

test "a call can't skip just some of the offers, or another library's, or in another order" {
  play_quiet_birch((group, _) => {
    (birch, cedar) = (library_of(group.bo), library_of(group.cy))
    for (id, numbers) in [(birch, "12"), (birch, "321"), (birch, "1233"), (cedar, "123")] {
      offers = numbers.bytes.map(digit => group.summary(digit - '0').version)
      expect group.coordinator.send(Server.progress.skip_all(id, Seen.of(offers))) fails e
        and e.message.contains("offers have changed")
    }

    expect group.standings() == untouched
  })
}

test "of two skips of them all, a single skip and an acceptance at once, exactly one is saved" {
  play_quiet_birch((group, _) => {
    (skip_all, skip, accept) =
      (group.skip_all("Birch"), group.step(3, :skip), group.step(3, :accept))
    replies = simulate(only: [], () => tasks.map_index(4, i => match i {
      0 => group.bo.post_call(accept)
      1 => group.coordinator.post_call(skip)
      else => group.coordinator.post_call(skip_all)
    }))

    expect replies.count(reply => reply.status() == 200) == 1
    expect group.standings() == match replies.find_where(reply => reply.status() == 200) {
      some(0) => untouched[..2] + ["accepted Birch"]
      some(1) => untouched[..2] + ["unfilled"]
      else => all_skipped
    }
  })
}

test "a crash or a disk fault saves all of the skips or none, and a retry skips nobody else" {
  set_time_limit(3m)
  play_quiet_birch((group, _) => {
    (same_call, skip_all) =
      (group.coordinator.with_header("idempotency-key", "k"), group.skip_all("Birch"))
    reply = simulate(() => same_call.post_call(skip_all))
    kill()
    start([])
    standings = group.standings()
    expect standings == all_skipped or (standings == untouched and reply.end is not :status(200))
    expect same_call.send(skip_all) == 3 and group.standings() == all_skipped
  })
}

// ## On the page

// The part of each row that has its library and its count of offers.
const name_and_count = "li .particulars > *"

test "the coordinator skips them all from Follow up, with one note" {
  play_quiet_birch((group, _) => {
    tab = group.coordinator.open_tab("/follow-up")
    expect tray(tab, "Offers piling up", name_and_count) == ["Birch", "3 unanswered offers"]
      and tab.is_visible("Skip: request 2")
    expect tab.texts(css("main h2"))[0] == "Offers piling up"
    tab.click("Skip all: Birch")
    expect tab.is_visible("Skip Birch on all its offers?")
      and tab.is_visible("Birch has 3 unanswered offers.")
    tab.type("Note (optional)", "Closed until May")
    tab.click("Skip all")
    expect tab.is_visible("Skipped Birch on 3 offers.") and tab.count(css("dialog[open]")) == 0
    wait(5s)
    expect tray(tab, "Offers piling up", name_and_count) == ["Cedar", "2 unanswered offers"]
      and group.standings() == all_skipped
    expect history_of(group.coordinator, 3)[2]
      == "A coordinator skipped Birch: kim “Closed until May”"

    // The note is optional, and the list goes with its last library.
    tab.click("Skip all: Cedar")
    tab.click("Skip all")
    expect tab.is_visible("Skipped Cedar on 2 offers.") and tab.count(css("dialog[open]")) == 0
    expect history_of(group.coordinator, 1)[4] == "A coordinator skipped Cedar: kim"
    expect not tab.is_visible("Offers piling up")
  })
}

test "closing the dialog saves nothing" {
  play_quiet_birch((group, _) => {
    tab = group.coordinator.open_tab("/follow-up")
    tab.click("Skip all: Birch")
    tab.type("Note (optional)", "Closed until May")
    expect mail_after(() => tab.click("Not now")).is_empty()
    expect tab.count(css("dialog[open]")) == 0
      and tray(tab, "Offers piling up", name_and_count) == ["Birch", "3 unanswered offers"]
    expect group.standings() == untouched
  })
}

test "a dialog that was open as the offers changed skips none, and says why" {
  play_quiet_birch((group, eve) => {
    tab = group.coordinator.open_tab("/follow-up")
    tab.click("Skip all: Birch")
    if each(true, false) {
      _ = group.ask_as(eve, 10)
      wait(5s)
      expect tray(tab, "Offers piling up", name_and_count) == ["Birch", "4 unanswered offers"]
    } else {
      for number in [1, 2] { group.bo.send(group.step(number, :accept)) }
      wait(5s)
      expect tray(tab, "Offers piling up", name_and_count).is_empty()
    }

    standings = group.standings()
    tab.click("Skip all")
    expect tab.screen().contains("offers have changed") and group.standings() == standings
  })
}

test "a lost reply still says how many were skipped, and skips nobody else" {
  play_quiet_birch((group, _) => {
    tab = group.coordinator.open_tab("/follow-up")
    tab.click("Skip all: Birch")
    tab.set_network(:lost_reply(1))
    tab.click("Skip all")
    expect test_tabs.becomes_true(30s, () => tab.is_visible("Skipped Birch on 3 offers."))
    expect group.standings() == all_skipped
  })
}
