// One person's emails about one request never go out of order.
import random
import server/scenarios {
  Behavior, PeerResponse, checkpoint, kill, set_peer, set_peer_behavior, start, wait,
}
import ./helpers { Group, news_of }
import ./main { play }
import ./people { invited }

with scenarios

test "after an outage, the last email about each request is its latest news" {
  play(() => {
    group = Group()
    _ = (group.ask_for(3), group.ask_for(4))
    wait(5s)
    since = checkpoint()
    set_peer("smtp", each(:status(421), :down))
    for number in [1, 2] { group.bo.send(group.step(number, :accept)) }
    wait(10s)
    if each(false, true) {
      kill()
      start([])
    }

    wait(10s)
    set_peer("smtp", :ok)
    group.bo.send(group.step(1, :renew, due: "2027-03-20"))
    group.bo.send(group.step(2, :withdraw))
    wait(10m)
    expect news_of(since, "ann", 3).last() == "Birch changed the due date. 2027-03-20."
    expect news_of(since, "ann", 4).last() == "Birch withdrew."
    expect news_of(since, "cy", 4) == ["Can you lend this to Ash?"]
  })
}

// Ash's request goes to Birch and then to Cedar, and this is its step at each position.
fn take_step(group: Group, position: Int) {
  match position {
    0 => group.bo.send(group.step(1, :accept))
    1 => group.bo.send(group.step(1, :renew, due: "2027-03-20"))
    2 => group.bo.send(group.step(1, :renew, due: "2027-03-25"))
    3 => group.bo.send(group.step(1, :withdraw))
    4 => group.cy.send(group.step(1, :accept))
    else => group.coordinator.send(group.step(1, :skip))
  }
}

const all_the_news: List<Text> = [
  "Birch accepted. 2027-03-29.",
  "Birch changed the due date. 2027-03-20.",
  "Birch changed the due date. 2027-03-25.",
  "Birch withdrew.",
  "Cedar accepted. 2027-03-29.",
  "A coordinator skipped Cedar.",
  "No library is left to ask.",
]

// An email can be sent again if the server never learned that it had gone.
fn without_repeats(mails: [Text]) -> List<Text> {
  var kept = List<Text>()
  for mail in mails {
    if kept.last() != mail { kept.push(mail) }
  }

  kept
}

test "whatever the relay does, and whenever the server restarts, all the news comes in order" {
  set_time_limit(2m)
  play(() => {
    (group, seed) = (Group(), each(0..24))
    var rng = random.new(seed)
    _ = (invited("amy", library_id: group.ash), group.ask_for(5))
    wait(5s)
    since = checkpoint()
    troubles: List<PeerResponse> = [:ok, :ok, :status(421), :status(451), :down, :stall, :slow(3s)]
    for position in 0..6 {
      set_peer("smtp", troubles[rng.below(troubles.size)], optional: true)
      take_step(group, position)
      wait([0s, 1s, 20s][rng.below(3)])
      if rng.below(5) == 0 {
        kill()
        start([])
      }
    }

    set_peer("smtp", :ok, optional: true)
    wait(15m, jumps: 30)
    for name in ["ann", "amy"] {
      expect without_repeats(news_of(since, name, 5)) == all_the_news
    }

    expect news_of(since, "cy", 5).last() == "A coordinator skipped Cedar."
  })
}

test "with no outage, each email is sent once, at once and in order" {
  set_time_limit(2m)
  play(() => {
    group = Group()
    _ = (invited("amy", library_id: group.ash), group.ask_for(5))
    since = checkpoint()
    simulate(only: [], () => {
      for position in 0..6 { take_step(group, position) }
      wait(5s)
    })

    for name in ["ann", "amy"] { expect news_of(since, name, 5) == all_the_news }
  })
}

test "a crash or a fault as two emails are sent loses neither, and doesn't swap them" {
  set_time_limit(3m)
  play(() => {
    group = Group()
    group.cy.send(group.step(group.ask_for(20), :accept))
    wait(5s)
    (since, withdraw) = (checkpoint(), group.step(1, :withdraw))
    simulate(() => {
      _ = group.cy.post_call(withdraw)
      wait(2s)
    })

    wait(30m, jumps: 10)
    if group.standings() == ["unfilled"] {
      expect without_repeats(news_of(since, "ann", 20))
        == ["Cedar withdrew.", "No library is left to ask."]
    }
  })
}

test "mail that's put off or refused for one librarian doesn't hold up the other's" {
  play(() => {
    group = Group()
    _ = (invited("amy", library_id: group.ash), group.ask_for(3))
    since = checkpoint()
    refusal = Behavior { response: :status(each(421, 450, 550)), path: "amy@example.com" }
    set_peer_behavior("smtp", refusal)
    for position in 0..2 {
      take_step(group, position)
      wait(1s)
      expect news_of(since, "ann", 3) == all_the_news[..=position]
    }

    expect news_of(since, "amy", 3).is_empty()
  })
}

test "when an email is refused for good, the one that waited for it is still tried" {
  play(() => {
    group = Group()
    _ = group.ask_for(5)
    wait(5s)
    since = checkpoint()
    set_peer("smtp", :status(421))
    for position in 0..2 { take_step(group, position) }
    wait(5s)
    set_peer("smtp", :status(550))
    wait(10m)
    expect since.log_lines().count(it => it.contains("gave up on an email about request 1")) == 2
    set_peer("smtp", :ok)
    take_step(group, 2)
    wait(5s)
    expect news_of(since, "ann", 5) == [all_the_news[2]]
  })
}

test "an email that can't be sent for three days is given up, and the next one still goes" {
  set_time_limit(2m)
  play(() => {
    group = Group()
    _ = group.ask_for(5)
    wait(5s)
    since = checkpoint()
    trouble: PeerResponse = each(:status(421), :down, :stall)
    set_peer("smtp", trouble)
    take_step(group, 0)
    wait(48h)
    take_step(group, 1)
    wait(23h)
    expect not since.was_logged("gave up")
    wait(3h)
    expect since.was_logged("gave up on an email about request 1")
    set_peer("smtp", :ok)
    wait(1h)

    // A relay that stalls takes each try, and never says so.
    if trouble is :stall {
      expect without_repeats(news_of(since, "ann", 5)) == all_the_news[..2]
    } else {
      expect news_of(since, "ann", 5) == [all_the_news[1]]
    }
  })
}

test "someone who is moved while their email waits hears what their new library does" {
  play(() => {
    group = Group()
    since = checkpoint()
    set_peer("smtp", :status(421))
    _ = group.ask_for(5)
    wait(5s)
    group.move_bo_to_cedar()
    group.coordinator.send(group.step(1, :skip))
    set_peer("smtp", :ok)
    wait(10m)
    expect news_of(since, "bo", 5) == ["Can you lend this to Ash?"]
  })
}

test "news that comes during a slow second try doesn't start a third beside it" {
  play(() => {
    group = Group()
    _ = group.ask_for(5)
    wait(5s)
    since = checkpoint()
    relays: List<PeerResponse> = [:status(421), :slow(20s), :ok]
    for position, relay in relays {
      set_peer("smtp", relay)
      take_step(group, position)
      wait(2s)
    }

    wait(1m)
    expect news_of(since, "ann", 5) == all_the_news[..3]
  })
}
