// The group's shared list of journals.
import calls { Edit }
import fields
import server/backend { Staff, Tx, User }
import ./access
import ./catalog { Journal, JournalTitle }
import ./issn
import ./state { State }

pub data JournalDetails { title: JournalTitle, issn: Text = "" }

fn JournalDetails.new(saved: Journal) -> JournalDetails {
  JournalDetails { title: saved.title, issn: saved.issn }
}

// `own_volumes` is empty if the viewer's library holds none.
pub data ListedJournal {
  key id: Text,
  title: Text,
  issn: Text,
  holder_count: Int,
  own_volumes: Text,
}

pub ListedJournal is fields.Fields

export query list(user: User, db: State) -> List<ListedJournal> {
  viewer = access.viewer(db, user)
  access.journals(db, viewer).map(((id, journal)) => ListedJournal {
    id,
    title: journal.title,
    issn: journal.issn,
    holder_count: access.holdings(db, viewer, id).size,
    own_volumes: access.own_holding(db, viewer, id)?.volumes.describe() else "",
  })
}

export query details(user: User, db: State, id: Text) -> JournalDetails {
  JournalDetails(access.journal(db, access.viewer(db, user), id))
}

export mutation add(user: User, edit db: State, edit tx: Tx, typed: JournalDetails) -> Text {
  _ = access.viewer(db, user)
  id = tx.new_id()
  db.journals.insert(id, checked(db, id, typed))
  id
}

// A correction changes what every library's holdings refer to, so it's left to coordinators.
export mutation update(
  staff: Staff,
  edit db: State,
  id: Text,
  change: Edit<JournalDetails>,
) -> JournalDetails {
  saved = access.journal(db, access.viewer(db, User.of_staff(staff)), id)
  journal = checked(db, id, change.over(JournalDetails(saved)))
  db.journals.put(id, journal)
  JournalDetails(journal)
}

// A journal that's listed twice would have its holders split between the two.
fn checked(db: State, id: Str, typed: JournalDetails) -> Journal {
  check_title_is_free(db, id, typed.title)
  if typed.issn.is_blank() { return Journal { title: typed.title } }
  code = issn.tidy(typed.issn)
    else fail calls.invalid("That isn't a valid ISSN. Check its eight digits.", field: "issn")
  if db.journals.find(it => it.issn, code) is some((other_id, other)) and other_id != id {
    fail calls.invalid("That ISSN belongs to {other.title}.", field: "issn")
  }

  Journal { title: typed.title, issn: code }
}

fn check_title_is_free(db: State, id: Str, title: Str) {
  // A journal can keep its title, even if an earlier release saved another that looks the same.
  if db.journals.get(id)?.title == title { return }
  for (other_id, other) in db.journals_titled(title) {
    if other_id != id {
      fail calls.invalid("{other.title} is already listed.", field: "title")
    }
  }
}
