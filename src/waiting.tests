// Requests that find a copy busy, and wait for one.
import tasks
import time
import server/scenarios { checkpoint, kill, start, wait }
import ../share/steps { Step }
import ./helpers {
  Group, history_of, mail_after, more_borrowers, paste_holdings, set_holdings, set_lending,
}
import ./libraries
import ./main { play }
import ./requests

with scenarios

fn send_back(group: Group) {
  for step in [Step.receive, :send_back] { group.ann.send(group.step(1, step)) }
}

test "three requests take turns at two copies" {
  play(() => {
    group = Group()
    (eve, fay, gus) = more_borrowers()
    _ = (group.ask_for(5), group.ask_as(eve, 5))
    expect mail_after(() => _ = group.ask_as(fay, 5)).is_empty()
    expect group.standings() == ["offered Birch", "offered Cedar", "waiting"]
    for number in [2, 3] {
      expect group.bo.send(Server.requests.one(number)) fails e and e.kind is :not_found
    }

    expect group.summary(group.ask_as(gus, 6)).lender == "Birch"
    expect mail_after(() => group.bo.send(group.step(1, :decline))) == [
      "ann: Moss, vol. 5: The request began to wait for a copy.",
      "bo: Moss, vol. 5: Can you lend this to Fir?",
    ]
    expect group.standings()[..3] == ["waiting", "offered Cedar", "offered Birch"]
    group.cy.send(group.step(2, :decline))
    expect group.standings()[..3] == ["offered Cedar", "waiting", "offered Birch"]
    group.bo.send(group.step(3, :decline))
    expect group.standings()[..3] == ["offered Cedar", "offered Birch", "waiting"]
    expect history_of(group.coordinator, 3) == [
      "Fir made the request: fay",
      "The request began to wait for a copy: nobody",
      "Offered to Birch: nobody",
      "Birch declined: bo",
      "The request began to wait for a copy: nobody",
    ]
  })
}

test "an offer stays where it is when a copy comes free, and can then go back up the line" {
  play(() => {
    group = Group()
    _ = (group.ask_for(5), group.ask_as(more_borrowers().0, 5))
    group.ann.send(group.step(1, :cancel))
    expect group.standings() == ["canceled", "offered Cedar"]
    group.coordinator.send(group.step(2, :skip))
    expect group.standings() == ["canceled", "offered Birch"]
    group.bo.send(group.step(2, :decline))
    expect group.standings() == ["canceled", "unfilled"]
  })
}

test "of two requests at once for one copy, the lower number gets it and the other waits" {
  play(() => {
    group = Group()
    (_, fay, gus) = more_borrowers()
    askers = [fay, gus]
    _ = simulate(only: [], () => tasks.map_index(2, i => group.ask_as(askers[i], 20)))
    expect group.standings() == ["offered Cedar", "waiting"]
  })
}

test "a new request doesn't get a copy that's being checked in while others wait" {
  play(() => {
    group = Group()
    (_, _, gus) = group.queue_for_20()
    send_back(group)
    check_in = group.step(1, :check_in)
    _ = simulate(
      only: [],
      () => tasks.all(() => group.cy.send(check_in), () => group.ask_as(gus, 20)),
    )
    expect group.standings() == ["completed Cedar", "offered Cedar", "waiting", "waiting"]
  })
}

test "requests wait until the copy is checked in, and then it's offered to the oldest" {
  play(() => {
    group = Group()
    _ = group.queue_for_20()
    expect [2, 3].all(
      number => group.summary(number).wait?.earliest_due == time.Date.of(2027, 3, 29)
    )
    send_back(group)
    kill()
    start([])
    wait(24h * 10)
    expect group.standings() == ["sent_back Cedar", "waiting", "waiting"]
    expect mail_after(() => group.cy.send(group.step(1, :check_in)))
      == ["cy: Moss, vol. 20: Can you lend this to Elm?"]
    expect group.standings() == ["completed Cedar", "offered Cedar", "waiting"]
    expect history_of(group.coordinator, 2).last() == "Offered to Cedar: nobody"
    wait(71h)
    expect not group.summary(2).is_slow
    wait(1h)
    expect group.summary(2).is_slow and not group.summary(3).is_slow
    group.cy.send(group.step(2, :decline))
    expect group.standings() == ["completed Cedar", "unfilled", "offered Cedar"]
  })
}

test "a waiting request can only be canceled, and counts in no balance" {
  play(() => {
    group = Group()
    (eve, _, _) = group.queue_for_20()
    expect group.ask_as(eve, 20) fails e and e.message.ends_with("in request 2.")
    expect group.cy.send(Server.requests.one(2)) fails e and e.kind is :not_found
    for step in Step.all {
      expect group.cy.send(group.step(2, step)) fails e and e.kind is :not_found
      expect group.coordinator.send(group.step(2, step)) fails e and e.kind is :forbidden
    }

    expect eve.send(Server.requests.one(2)).summary.steps == [:cancel]
    expect eve.send(Server.libraries.list()).map(it => it.balance) == [1, 0, -1, 0, 0, 0]
    expect mail_after(() => eve.send(group.step(2, :cancel))).is_empty()
    expect group.cy.send(Server.requests.one(2)) fails e and e.kind is :not_found
    group.cy.send(group.step(1, :withdraw))
    expect group.standings() == ["unfilled", "canceled", "offered Cedar"]
    expect eve.send(Server.libraries.list()).all(it => it.borrowed == 0 and it.lent == 0)
  })
}

test "no email tells a waiting library who had the copy" {
  play(() => {
    (since, group) = (checkpoint(), Group())
    _ = group.queue_for_20()
    group.cy.send(group.step(1, :renew, due: "2027-04-05"))
    group.coordinator.send(group.step(1, each(:skip, :write_off)))
    if group.summary(2).stage is :offered { group.cy.send(group.step(2, :decline)) }
    wait(1m)
    told = since.places_reached("Ash")
    expect told.has(:mail("cy@example.com")) and not told.has(:mail("eve@example.com"))
    expect since.places_reached("No library is left").has(:mail("eve@example.com"))
  })
}

test "a pause only costs a library its place if it's still paused when its copy comes free" {
  play(() => {
    group = Group()
    _ = group.queue_for_20()
    set_lending(group.cy, false)
    send_back(group)
    expect group.standings()[1..] == ["waiting", "waiting"]
    has_resumed = each(true, false)
    if has_resumed { set_lending(group.cy, true) }
    group.cy.send(group.step(1, :check_in))
    expected: List<Text> = if has_resumed {
      ["offered Cedar", "waiting"]
    } else {
      ["unfilled", "unfilled"]
    }

    expect group.standings()[1..] == expected
  })
}

test "requests stop waiting for a volume as soon as it leaves the holdings" {
  play(() => {
    group = Group()
    _ = group.queue_for_20()
    set_holdings(group.cy, group.moss, "2-20")
    expect group.standings() == ["accepted Cedar", "waiting", "waiting"]
    match each("typed", "pasted", "emptied") {
      "typed" => set_holdings(group.cy, group.moss, "1-19")
      "pasted" => paste_holdings(group.cy, "Moss\t1-19")
      else => set_holdings(group.cy, group.moss, "")
    }

    expect group.standings() == ["accepted Cedar", "unfilled", "unfilled"]
  })
}

test "a request that loses one of two awaited copies goes on waiting, with no email" {
  play(() => {
    group = Group()
    (eve, fay, _) = more_borrowers()
    _ = (group.ask_for(5), group.ask_as(eve, 5), group.ask_as(fay, 5))
    group.bo.send(group.step(1, :accept))
    expect mail_after(() => set_holdings(group.bo, group.moss, "1-4")).is_empty()
    expect history_of(group.coordinator, 3)[1..] == [
      "The request began to wait for a copy: nobody",
      "Birch was passed over, as it no longer holds the volume: nobody",
    ]

    set_holdings(group.bo, group.moss, "1-12")
    group.bo.send(group.step(1, :withdraw))
    expect group.standings() == ["waiting", "offered Cedar", "waiting"]
  })
}
