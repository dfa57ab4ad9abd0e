// Starts a scene from data that an earlier release could have saved. Today's rules may refuse to
// save it, so it's written through a State with no rules.
import time
import server/rules
import server/saved_state
import server/scenarios
import server/scenarios { TestClient }
import server/store
import ../share/steps { Stage }
import ./catalog { Holding, Journal, Library }
import ./helpers { Group }
import ./main
import ./people { invited }
import ./request { Ask, Entry, Place, Request }
import ./state { up_to }

pub type EarlierState {
  pub libraries: store.Table<Text, Library> = store.Table(),
  pub journals: store.Table<Text, Journal> = store.Table(),
  pub holdings: store.Table<(Text, Text), Holding> = store.Table(),
  pub requests: store.Table<Int, Request> = store.Table(),
}

EarlierState is store.Tables

EarlierState is saved_state.Stored {
  fn rules(_before: EarlierState, _after: EarlierState, edit _tx: saved_state.Tx) {}
}

const earlier_database = saved_state.Database<EarlierState>.new()

// Cedar is first in its line, and alone there unless another library is `next`.
pub fn EarlierState.add(
  edit self,
  borrower_id: Text,
  volume: Int,
  stage: Stage,
  due: Str,
  next: Text? = none,
  journal_id: Text = "moss",
) {
  var line: List<Place> = [Place { library_id: "Cedar", borrowed: 0, lent: 0 }]
  if next is some(library_id) { line.push(Place { library_id, borrowed: 0, lent: 0 }) }
  @requests.insert(@requests.size() + 1, Request {
    ask: Ask { borrower_id, journal_id, volume },
    line,
    stage,
    due: time.Date.parse(due),
    history: [
      Entry { at: Clock.now(), what: :requested, library_id: borrower_id },
      Entry { at: Clock.now(), what: :offered, library_id: "Cedar" },
    ],
  })
}

fn save_earlier_data(add_rows: fn(edit EarlierState)) {
  with saved_state.Store = earlier_database.open() {
    earlier_database.change(rules.no_caller(), (db, _) => {
      for name in ["Ash", "Birch", "Cedar", "Elm", "Fir", "Gum"] {
        db.libraries.put(name, Library { name })
      }

      db.journals.put("moss", Journal { title: "Moss" })
      db.holdings.put(("moss", "Cedar"), up_to(20))
      add_rows(edit db)
    })
  }
}

fn main_after_saving(add_rows: fn(edit EarlierState)) -> u8 {
  save_earlier_data(add_rows) catch e { panic("{e}") }
  main.main()
}

// Before `add_rows`, there are six libraries, whose ids are their names, and Cedar holds volumes 1
// to 20 of Moss. The scene is also given Eve, of Elm, and Gus, of Gum.
pub fn play_from(
  add_rows: concurrent fn(edit EarlierState),
  scene: fn(Group, TestClient, TestClient),
) {
  scenarios.run(() => main_after_saving(add_rows), settings: main.settings_in("UTC0"), () => {
    group = Group {
      coordinator: invited("kim", :coordinator).0,
      ann: invited("ann", library_id: "Ash").0,
      bo: invited("bo", library_id: "Birch").0,
      cy: invited("cy", library_id: "Cedar").0,
      ash: "Ash",
      moss: "moss",
    }

    scene(group, invited("eve", library_id: "Elm").0, invited("gus", library_id: "Gum").0)
  })
}
