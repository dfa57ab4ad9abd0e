// What the whole group may know about a copy. None of it says who has one, or who is waiting.
import fields
import time
import ./access
import ./access { Viewer }
import ./request { Ask, CopyId }
import ./state { State }

// A page sends this back to clear the mark, so that an old screen can't clear a later one.
pub data Loss { volume: Int, at: Moment }

pub Loss is fields.Fields

// A copy that's busy or missing. It can be both, if an earlier release lent it twice.
pub data AbsentCopy {
  library_id: Text,
  library: Text,
  is_mine: Bool,
  volume: Int,
  is_busy: Bool,
  due: time.Date?,
  loss: Loss?,
}

// In order of library, and then of volume.
pub fn off_the_shelf(db: State, viewer: Viewer, journal_id: Str) -> List<AbsentCopy> {
  access.absent_copies(db, viewer, journal_id).map(id => AbsentCopy {
    library_id: id.1,
    library: db.library(id.1).name,
    is_mine: viewer.works_at(id.1),
    volume: id.2,
    is_busy: db.requests.count_by(it => it.busy, id) > 0,
    due: due_date(db, id),
    loss: db.missing.get(id).map(at => Loss { volume: id.2, at }),
  })
}

// This is none if none of these libraries' copies has a due date.
pub fn earliest_due(db: State, ask: Ask, library_ids: [Text]) -> time.Date? {
  library_ids.filter_map(id => due_date(db, ask.copy_at(id))).min()
}

// An earlier release may have lent a copy twice, and then it's busy until the later date.
fn due_date(db: State, id: CopyId) -> time.Date? {
  db.requests.all_with_key(it => it.busy, id).map(row => row.value().due).filter_map(it => it).max()
}
