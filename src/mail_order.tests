// One person's emails about one request never go out of order.
import server/scenarios { Checkpoint, checkpoint, kill, set_peer, start, wait }
import ./helpers { Group }
import ./main { play }

with scenarios

// What the relay has taken for this person about a volume of Moss, in order.
fn inbox(since: Checkpoint, name: Str, volume: Int) -> List<Text> {
  since.outgoing_calls("MAIL {name}@example.com").filter_map(sent => {
    lines = sent.body.lines()
    news = try lines[0].strip_prefix("Moss, vol. {volume}: ")
    if lines[2].strip_prefix("It's due back on ") is some(day) {
      "{news} {day}"
    } else {
      Text(news)
    }
  })
}

test "after an outage, the last email about each request is its latest news" {
  play(() => {
    group = Group()
    _ = (group.ask_for(3), group.ask_for(4))
    wait(5s)
    since = checkpoint()
    set_peer("smtp", each(:status(421), :down))
    for number in [1, 2] { group.bo.send(group.step(number, :accept)) }
    wait(10s)
    if each(false, true) {
      kill()
      start([])
    }

    wait(10s)
    set_peer("smtp", :ok)
    group.bo.send(group.step(1, :renew, due: "2027-03-20"))
    group.bo.send(group.step(2, :withdraw))
    wait(10m)
    expect inbox(since, "ann", 3).last() == "Birch changed the due date. 2027-03-20."
    expect inbox(since, "ann", 4).last() == "Birch withdrew."
    expect inbox(since, "cy", 4) == ["Can you lend this to Ash?"]
  })
}
