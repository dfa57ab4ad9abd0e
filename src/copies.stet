// What the whole group may know about a copy. None of it says who has one, or who is waiting.
import time
import ./access
import ./access { Viewer }
import ./request { CopyId }
import ./state { State }

// A copy that's busy.
pub data AbsentCopy { library_id: Text, library: Text, volume: Int, due: time.Date? }

// In order of library, and then of volume.
pub fn off_the_shelf(db: State, viewer: Viewer, journal_id: Str) -> List<AbsentCopy> {
  access.absent_copies(db, viewer, journal_id).map(id => AbsentCopy {
    library_id: id.1,
    library: db.library(id.1).name,
    volume: id.2,
    due: due_date(db, id),
  })
}

// An earlier release may have lent a copy twice, and then it's busy until the later date.
fn due_date(db: State, id: CopyId) -> time.Date? {
  db.requests.all_with_key(it => it.busy, id).map(row => row.value().due).filter_map(it => it).max()
}
