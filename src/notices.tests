import calls { Seen }
import test_tabs
import server/scenarios { checkpoint, wait }
import ./helpers { Group, inbox, library_of, mail_after, set_holdings }
import ./main { play }
import ./people
import ./people { id_of }
import ./progress

with scenarios

test "each library is mailed when the request needs it, and nobody else is" {
  play(() => {
    group = Group()
    expect mail_after(() => _ = group.ask_for(5)) == ["bo: Moss, vol. 5: Can you lend this to Ash?"]
    expect mail_after(() => set_holdings(group.bo, group.moss, ""))
      == ["cy: Moss, vol. 5: Can you lend this to Ash?"]
    expect mail_after(() => group.cy.send(group.step(1, :accept)))
      == ["ann: Moss, vol. 5: Cedar accepted."]
    expect mail_after(() => group.ann.send(group.step(1, :receive))).is_empty()
    expect mail_after(() => group.ann.send(group.step(1, :send_back)))
      == ["cy: Moss, vol. 5: Ash sent it back."]
  })
}

test "when the last library is skipped, it and the borrower are both told" {
  play(() => {
    group = Group()
    _ = mail_after(() => _ = group.ask_for(20))
    expect mail_after(() => group.coordinator.send(group.step(1, :skip))) == [
      "ann: Moss, vol. 20: No library is left to ask.",
      "cy: Moss, vol. 20: A coordinator skipped Cedar.",
    ]
  })
}

test "the borrower only hears of a skip if the lender had accepted" {
  play(() => {
    group = Group()
    has_accepted = each(true, false)
    _ = mail_after(() => _ = group.ask_for(5))
    if has_accepted { _ = mail_after(() => group.bo.send(group.step(1, :accept))) }
    everyone: List<Text> = [
      "ann: Moss, vol. 5: A coordinator skipped Birch.",
      "bo: Moss, vol. 5: A coordinator skipped Birch.",
      "cy: Moss, vol. 5: Can you lend this to Ash?",
    ]

    expect mail_after(() => group.coordinator.send(group.step(1, :skip)))
      == everyone[if has_accepted { 0 } else { 1 }..]
  })
}

test "a cancellation is mailed with its note, but not to someone who has only been invited" {
  play(() => {
    group = Group()
    group.coordinator.send(
      Server.people.invite("Zoe", "zoe@example.com", :librarian, library_of(group.bo))
    )
    wait(1m)
    since = checkpoint()
    seen = Seen.of(group.summary(group.ask_for(5)).version)
    wait(1m)
    group.ann.send(Server.progress.take_step(seen, :cancel, "Found it online"))
    wait(1m)
    ending = "https://app.example/requests/1\n\nYou can turn these emails off in your account.\n"
    expect inbox(since, "bo") == [
      "Moss, vol. 5: Can you lend this to Ash?\n\n{ending}",
      "Moss, vol. 5: Ash canceled the request.\n\n“Found it online”\n\n{ending}",
    ]

    expect inbox(since, "zoe").is_empty() and inbox(since, "cy").is_empty()
  })
}

test "a librarian can turn the emails off" with test_tabs {
  play(() => {
    group = Group()
    group.bo.open_tab("/account").click("Email me about my library's requests")
    expect mail_after(() => _ = group.ask_for(5)).is_empty()
  })
}

test "someone whose account is disabled isn't mailed" {
  play(() => {
    group = Group()
    group.coordinator.send(Server.people.set_disabled(id_of(group.coordinator, "bo"), true))
    expect mail_after(() => _ = group.ask_for(5)).is_empty()
  })
}
