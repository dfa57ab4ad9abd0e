import calls { CallError }
import tasks
import server/scenarios { TestClient, checkpoint, kill, start, wait }
import ../share/steps { Stage }
import ./helpers { Group, history_of, inbox, library_of, set_holdings }
import ./libraries
import ./main { play }
import ./people { invited }
import ./requests

with scenarios

test "at each stage of a loan, everyone is offered their own steps and refused the rest" {
  play(() => {
    group = Group()
    number = group.ask_for(5)
    expect steps_for_each(group, number) == ["cancel", "accept decline", "skip"]
    group.bo.send(group.step(number, :accept))
    expect steps_for_each(group, number) == ["receive", "renew withdraw", "skip write_off"]
    group.ann.send(group.step(number, :receive))
    expect steps_for_each(group, number) == ["send_back", "renew", "write_off"]
    group.ann.send(group.step(number, :send_back))
    expect steps_for_each(group, number) == ["", "check_in", "write_off"]
    group.bo.send(group.step(number, :check_in))
    expect steps_for_each(group, number) == ["", "", ""]
    expect group.summary(number).stage is :completed
  })
}

// Returns the steps that Ann, Bo and the coordinator are offered, and checks that the server
// refuses them every other. Cy's turn hasn't come, so he's refused them all.
fn steps_for_each(group: Group, number: Int) -> List<Text> {
  for step in Step.all {
    expect group.cy.send(group.step(number, step)) fails e and e.kind is :not_found
  }

  [copy group.ann, copy group.bo, copy group.coordinator].map(person => {
    offered = copy person.send(Server.requests.one(number)).summary.steps
    for step in Step.all.filter(it => not offered.has(it)) {
      expect person.send(group.step(number, step)) fails e and e.kind is :forbidden
    }

    offered.map(step => Text(step.name)).join(" ")
  })
}

test "the history tells apart two people at one library, and puts no name on an offer" {
  play(() => {
    group = Group()
    (bea, _) = invited("bea", library_id: library_of(group.bo))
    (ben, _) = invited("ben", library_id: library_of(group.bo))
    bea.send(group.step(group.ask_for(5), :accept))
    ben.send(group.step(1, :withdraw))
    expect history_of(group.ann, 1) == [
      "Ash made the request: ann",
      "Offered to Birch: nobody",
      "Birch accepted: bea",
      "Birch withdrew: ben",
      "Offered to Cedar: nobody",
    ]
  })
}

// A stage at which this step can be taken.
table stage_for(step: Step) -> Stage {
  :accept or :decline or :cancel => :offered
  :send_back                     => :received
  :check_in                      => :sent_back
  else                           => :accepted
}

test "every step is shown with the name of the person who took it, and not a colleague's" {
  play(() => {
    group = Group()
    step = Step.all[each(0..Step.all.size)]
    number = group.ask_for(5)
    group.bring_to(stage_for(step), number, group.bo)
    (zoe, _) = if step.party is :coordinator {
      invited("zoe", :coordinator)
    } else {
      invited("zoe", library_id: library_of(group.taker_of(step, group.bo)))
    }

    at = group.summary(number).version.entries
    zoe.send(group.step(number, step, due: "2027-04-05"))
    expect history_of(group.ann, number)[at].ends_with(": zoe")
  })
}

test "a loan needs a due date that hasn't passed" {
  play(() => {
    group = Group()
    number = group.ask_for(5)
    for due in ["", "2027-02-28"] {
      expect group.bo.send(group.step(number, :accept, due: due)) fails e and e.field == "due"
    }

    group.bo.send(group.step(number, :accept, due: "2027-03-01"))
    group.ann.send(group.step(number, :receive, due: "2030-01-01"))
    expect group.summary(number).due == time.Date.of(2027, 3, 1)
  })
}

fn day_in_april(day: Int) -> Text { "2027-04-{day.zero_pad(2)}" }

test "each lender can change the due date 20 times, and never to the date that it has" {
  play(() => {
    group = Group()
    number = group.ask_for(5)
    group.bo.send(group.step(number, :accept, due: "2027-03-29"))
    expect group.bo.send(group.step(number, :renew, due: "2027-03-29")) fails e
      and e.field == "due"
      and e.message == "It's already due on that date."
    for day in 1..=20 {
      group.bo.send(group.step(number, :renew, due: day_in_april(day)))
    }

    wait(5m)
    (shown, since) = (group.bo.send(Server.requests.one(number)), checkpoint())
    expect shown.summary.steps == [:withdraw] and shown.history.size == 23
    expect group.bo.send(group.step(number, :renew, due: day_in_april(21))) fails e
      and e.message == "A loan's due date can only be changed 20 times."
    wait(5m)
    expect group.bo.send(Server.requests.one(number)) == shown
    expect inbox(since, "ann").is_empty()

    // Cedar starts afresh, and its changes add up from before and after the volume arrives.
    group.bo.send(group.step(number, :withdraw))
    group.cy.send(group.step(number, :accept))
    for day in 1..=20 {
      if day == 10 { group.ann.send(group.step(number, :receive)) }
      group.cy.send(group.step(number, :renew, due: day_in_april(day)))
    }

    expect group.cy.send(Server.requests.one(number)).summary.steps.is_empty()
    expect group.summary(number).due == time.Date.of(2027, 4, 20)
  })
}

test "a library whose turn has passed can't accept from an old screen" {
  play(() => {
    group = Group()
    number = group.ask_for(5)
    old_accept = group.step(number, :accept)
    match each("skipped", "declined", "gave it away") {
      "skipped" => group.coordinator.send(group.step(number, :skip))
      "declined" => group.bo.send(group.step(number, :decline))
      else => set_holdings(group.bo, group.moss, "1-12 except 5")
    }

    for accept in [old_accept, group.step(number, :accept)] {
      expect group.bo.send(accept) fails e
        and e.message.starts_with("Your library's turn has passed")
    }

    expect group.summary(number).lender == "Cedar" and group.summary(number).stage is :offered
  })
}

test "the last library in line can't accept once it has been skipped" {
  play(() => {
    group = Group()
    number = group.ask_for(20)
    group.coordinator.send(group.step(number, :skip))
    expect group.cy.send(group.step(number, :accept)) fails e
      and e.message.contains("turn has passed")
    expect group.summary(number).stage is :unfilled and group.summary(number).lender is none
    expect group.summary(group.ask_for(20)).lender == "Cedar"
  })
}

test "a skip from an old screen neither skips the next library nor undoes an acceptance" {
  play(() => {
    group = Group()
    number = group.ask_for(5)
    skip_birch = group.step(number, :skip)
    group.bo.send(group.step(number, :decline))
    expect group.coordinator.send(skip_birch) fails e and e.message == has_moved_on

    skip_cedar = group.step(number, :skip)
    group.cy.send(group.step(number, :accept))
    expect group.coordinator.send(skip_cedar) fails e and e.message == has_moved_on
  })
}

test "a skip from an old screen doesn't undo a receipt, and a librarian can never skip" {
  play(() => {
    group = Group()
    number = group.ask_for(5)
    for (person, step) in [(copy group.bo, Step.accept), (copy group.ann, Step.receive)] {
      old_skip = group.step(number, :skip)
      expect group.ann.send(old_skip) fails e and e.message == "Only a coordinator can do that."
      person.send(group.step(number, step))
      shown = group.coordinator.send(Server.requests.one(number))
      expect group.coordinator.send(old_skip) fails CallError { .. }
      expect group.coordinator.send(Server.requests.one(number)) == shown
    }

    expect group.summary(number).stage is :received and group.summary(number).steps == [:write_off]
  })
}

test "a coordinator skips a lender that accepts and never sends" {
  play(() => {
    group = Group()
    number = group.ask_for(5)
    group.bo.send(group.step(number, :accept))
    (renew, withdraw) =
      (group.step(number, :renew, due: "2027-04-05"), group.step(number, :withdraw))
    receive = group.step(number, :receive)
    group.coordinator.send(group.step(number, :skip))
    moved_on = group.summary(number)
    expect moved_on.stage is :offered and moved_on.lender == "Cedar" and moved_on.due is none
    expect has_no_loans(group)

    for call in [renew, withdraw] + Step.all.map(step => group.step(number, step)) {
      expect group.bo.send(call) fails e and e.kind is :forbidden
    }

    expect group.ann.send(receive) fails e and e.kind is :forbidden
    group.cy.send(group.step(number, :accept))
    expect group.ann.send(receive) fails e and e.message == has_moved_on

    group.coordinator.send(group.step(number, :skip))
    expect group.summary(number).stage is :unfilled and group.summary(number).due is none
    expect has_no_loans(group)
    for step in Step.all {
      expect group.cy.send(group.step(number, step)) fails e and e.kind is :forbidden
    }

    expect group.summary(group.ask_for(5)).lender == "Birch"
  })
}

fn has_no_loans(group: Group) -> Bool {
  group.ann.send(Server.libraries.list()).all(it => it.borrowed == 0 and it.lent == 0)
}

test "of an acceptance, two skips and a cancellation at once, exactly one is saved" {
  play(() => {
    group = Group()
    number = group.ask_for(5)
    racers = [
      (copy group.bo, group.step(number, :accept), "accepted Birch"),
      (copy group.coordinator, group.step(number, :skip), "offered Cedar"),
      (copy group.coordinator, group.step(number, :skip), "offered Cedar"),
      (copy group.ann, group.step(number, :cancel), "canceled nobody"),
    ]

    replies = simulate(only: [], () => tasks.map_index(4, i => racers[i].0.post_call(racers[i].1)))
    expect replies.count(reply => reply.status() == 200) == 1
    winner = replies.find_where(reply => reply.status() == 200) else never
    saved = group.summary(number)
    expect "{saved.stage.name} {saved.lender else "nobody"}" == racers[winner].2
  })
}

test "of a receipt, a skip, a withdrawal and a new date at once, exactly one is saved" {
  play(() => {
    group = Group()
    number = group.ask_for(5)
    group.bo.send(group.step(number, :accept))
    racers = [
      (copy group.ann, group.step(number, :receive), "received Birch"),
      (copy group.coordinator, group.step(number, :skip), "offered Cedar"),
      (copy group.bo, group.step(number, :withdraw), "offered Cedar"),
      (copy group.bo, group.step(number, :renew, due: "2027-04-05"), "accepted Birch"),
    ]

    replies = simulate(only: [], () => tasks.map_index(4, i => racers[i].0.post_call(racers[i].1)))
    expect replies.count(reply => reply.status() == 200) == 1
    winner = replies.find_where(reply => reply.status() == 200) else never
    saved = group.summary(number)
    expect "{saved.stage.name} {saved.lender else "nobody"}" == racers[winner].2
  })
}

test "a skip that's sent again after a crash or a disk fault passes over just one library" {
  set_time_limit(3m)
  play(() => {
    group = Group()
    number = group.ask_for(5)
    (same_call, skip) =
      (group.coordinator.with_header("idempotency-key", "k"), group.step(number, :skip))
    _ = simulate(() => same_call.post_call(skip))
    same_call.send(skip)
    kill()
    start([])
    expect group.summary(number).lender == "Cedar"
  })
}
