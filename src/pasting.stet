// Setting a library's holdings of many journals at once, from two columns of a spreadsheet.
import calls { Seen }
import fields
import extra/data_table/clipboard_text
import server/backend { Tx, User }
import ../share/holdings_note { HoldingsNote, read_note }
import ./access
import ./access { Viewer }
import ./catalog { Journal, JournalTitle, name_key }
import ./holdings { holding_from }
import ./routing
import ./routing_proofs { has_no_stranded_offers, moves_all_in_turn }
import ./state { State }

// Every row is read over before it's saved, and they're all saved in one change.
const max_rows = 500

// `was` and `becomes` describe the library's volumes before and after. `problem` is none if the row
// can be saved.
pub data PlannedRow {
  key number: Int,
  title: Text,
  note: Text,
  is_new_journal: Bool = false,
  was: Text = "",
  becomes: Text = "",
  problem: Text? = none,
}

pub PlannedRow is fields.Fields

export query preview(user: User, db: State, pasted: Text) -> List<PlannedRow> {
  rows = clipboard_text.read(pasted).filter(cells => cells.any(cell => not cell.is_blank()))

  // A third column might say what's missing, so it can't just be ignored.
  if rows.any(cells => cells.size > 2 and not cells[2..].join("").is_blank()) {
    fail calls.invalid("Paste just two columns: the title, and then the volumes.")
  }

  plan(db, access.viewer(db, user), rows.map(cells => (Text(cells[0].trim()), cells[1..].join(""))))
}

export mutation save(
  user: User,
  edit db: State,
  edit tx: Tx,
  library_id: Text,
  seen: Seen<List<PlannedRow>>,
) {
  // Promised: a paste is only saved for the library that it was meant for. No other library's notes
  // change, and this one is left with no offer that it can't fill.
  claim if succeeds { (old db).workplaces.row(user.id) == library_id }
  claim every key: (Text, Text) {
    key.1 == library_id or identical(db.holdings.row(key), (old db).holdings.row(key))
  }

  claim if succeeds { has_no_stranded_offers(db, library_id) }

  // This is only for the proof of `State.rules`.
  claim moves_all_in_turn(old db, db)

  viewer = access.acting_for(db, user, library_id)
  rows = plan(db, viewer, seen.value.map(row => (copy row.title, copy row.note)))
  seen.check_unchanged(
    rows,
    message: "Some of these have changed since the preview. Preview them again.",
  )
  if rows.any(row => row.problem is not none) {
    fail calls.invalid("Some rows need correcting first.")
  }

  for row in rows {
    invariant every key: (Text, Text) {
      key.1 == library_id or identical(db.holdings.row(key), (old db).holdings.row(key))
    }

    journal_id = find_or_add_journal(edit db, edit tx, row.title)
    holding = holding_from(row.note) else panic("a blank note is a problem")
    db.holdings.put((journal_id, library_id), holding)
  }

  routing.follow_holdings(edit db, library_id, tx.now)
}

fn find_or_add_journal(edit db: State, edit tx: Tx, title: JournalTitle) -> Text {
  if db.journals_titled(title).first() is some((found_id, _)) { return found_id }
  id = tx.new_id()
  db.journals.insert(id, Journal { title })
  id
}

fn plan(db: State, viewer: Viewer, typed: [(Text, Text)]) -> List<PlannedRow> {
  if not 1 <= typed.size <= max_rows {
    fail calls.invalid("Paste from 1 to {max_rows} rows at a time.")
  }

  var rows = List<PlannedRow>(), titles = Set<Text>()
  for i, (title, note) in typed {
    var row = read_row(i + 1, title, note)
    if not titles.add(name_key(title)) { row.problem = "This journal is on an earlier row too." }
    match db.journals_titled(title) {
      [] => row.is_new_journal = true
      [(id, _)] => row.was = access.own_holding(db, viewer, id)?.volumes.describe() else ""
      else => row.problem = "This title is listed twice. Ask a coordinator to rename one of them."
    }

    rows.push(row)
  }

  rows
}

fn read_row(number: Int, title: Text, note: Text) -> PlannedRow {
  var row = PlannedRow { number, title, note }
  if JournalTitle.of(title) is none {
    row.problem = "The title is missing, or too long."
  } else if HoldingsNote.of(note) is none {
    row.problem = "The note is too long."
  } else {
    match read_note(note) {
      :holds(volumes) => row.becomes = volumes.describe()
      :unreadable(advice) => row.problem = advice
    }
  }

  row
}
