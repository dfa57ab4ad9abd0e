// The saved facts that the whole group shares.
import unicode
import server/store
import ../share/holdings_note { HoldingsNote, read_note }
import ../share/names { as_seen }
import ../share/volumes { Volumes }

// A form shows the message that follows each `where`.
pub type LibraryName = Text
  where not it.is_blank() and it.char_count() <= 80, "Enter a name of up to 80 characters."

pub type Address = Text where it.char_count() <= 300, "Keep the address to 300 characters."

// `address` is where other libraries send volumes.
pub data Library { name: LibraryName, address: Address = "", is_lending: Bool = true }

pub data LibraryIndexes { name: store.Index<Text> }

pub LibraryIndexes is store.Indexes<Text, Library> {
  fn add_keys(edit self, _id: Text, library: Library) { @name.add(name_key(library.name)) }
}

pub type JournalTitle = Text
  where not it.is_blank() and it.char_count() <= 200, "Enter a title of up to 200 characters."

// `issn` is empty for a journal that has none.
pub data Journal { title: JournalTitle, issn: Text = "" }

pub data JournalIndexes { title: store.Index<Text>, issn: store.Index<Text> }

pub JournalIndexes is store.Indexes<Text, Journal> {
  fn add_keys(edit self, _id: Text, journal: Journal) {
    @title.add(name_key(journal.title))
    if not journal.issn.is_empty() { @issn.add_unique(journal.issn) }
  }
}

// What one library has of one journal: its note as it was written, and what that was read as.
pub data Holding { note: HoldingsNote, volumes: Volumes }

pub fn Holding.matches_its_note(self) -> Bool { read_note(@note) == :holds(@volumes) }

// Names that differ only in case, spacing, invisible marks or the shape of an apostrophe, a quote
// or a dash have the same key. `State.rules` keeps new ones apart. A unique index can't, since the
// store wouldn't open if an earlier release had saved two that look alike.
pub fn name_key(name: Str) -> Text { unicode.name_key(as_seen(name)) }

expect name_key(" Ash  COLLEGE") == name_key("ash college")
