import server/scenarios
import ./helpers { Group }
import ./main { play }

with scenarios

test "a request goes to the first library that holds the volume" {
  play(() => {
    group = Group()
    expect group.summary(group.ask_for(15)).lender == "Birch"
    expect group.summary(group.ask_for(14)).lender == "Cedar"
  })
}

test "a request that can't be made is refused, with the reason" {
  play(() => {
    group = Group()
    expect group.ask_for(30) fails e and e.message == "No other library can lend volume 30 of Moss."
    _ = group.ask_for(5)
    expect group.ask_for(5) fails e
      and e.message.ends_with("already asked for this volume, in request 1.")

    late = Wanted { journal_id: group.moss, volume: 6, needed_by: time.Date.of(2027, 2, 28) }
    expect group.ann.send(Server.borrowing.place(late)) fails e and e.field == "needed_by"
    expect group.coordinator.send(Server.borrowing.place(late)) fails e and e.kind is :forbidden
    expect group.ann.send(Server.borrowing.place(Wanted {
      ..late,
      needed_by: time.Date.of(2027, 3, 1),
    })) == 2
  })
}
