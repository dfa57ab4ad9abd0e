import server/rules
import server/saved_state
import server/scenarios { checkpoint, kill, start, wait }
import ./helpers { Group, news_of }
import ./main
import ./people { id_of }

with scenarios

// With ANN set to her id, the last release was still to tell her that requests 1 and 2 were
// accepted.
fn main_after_outage() -> u8 {
  if Env.get("ANN") is some(person_id) {
    queue_as_before("{person_id}") catch e { panic("{e}") }
  }

  main.main()
}

fn queue_as_before(person_id: Text) {
  with saved_state.Store = database.open(state.store_options) {
    database.change(rules.no_caller(), (db, tx) => {
      library_id = db.workplaces.get(person_id) else never
      for number in [1, 2] {
        EarlierNotices {}.add(edit tx, library_id, Notice {
          person_id,
          library_id,
          number,
          entry: 2,
        })
      }
    })
  }
}

test "an email that the last release queued is sent, unless there's later news" {
  scenarios.run(main_after_outage, settings: main.settings_in("UTC0"), () => {
    group = Group()
    group.ann.send(Server.notices.set_wanted(false))
    for number in [group.ask_for(3), group.ask_for(4)] {
      group.bo.send(group.step(number, :accept))
    }

    wait(5s)
    group.ann.send(Server.notices.set_wanted(true))
    (since, ann_id) = (checkpoint(), id_of(group.coordinator, "ann"))
    group.bo.send(group.step(2, :withdraw))
    wait(5s)
    kill()
    start(["ANN={ann_id}"])
    wait(1m)
    expect news_of(since, "ann", 3) == ["Birch accepted. 2027-03-29."]
    expect news_of(since, "ann", 4) == ["Birch withdrew."]
  })
}
