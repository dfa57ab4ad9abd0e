// The form for a new request, beside the line of libraries that it would go to.
import calls
import router
import text_search
import time
import widgets/combobox { Combobox }
import ../../share/names { as_seen }
import ../../share/volumes { Volume }
import ../../src/account
import ../../src/borrowing { ReaderName, Remark, Wanted }
import ../../src/journals { ListedJournal }
import ./balance { signed }
import ./layout { Field, Shell }
import ./request_parts { earliest_due_note, requests_are }

// A link can fill in the journal, by its id, and the volume.
view BorrowScreen(journal: Text = "", volume: Int = 0) at "/borrow" in Shell {
  live listed = await Server.journals.list()
  live library = await Server.account.my_library()

  <title>"Request a volume"</title>
  <h1>"Request a volume"</h1>
  if @library is some(own) {
    <BorrowForm
      key="{own.id} {journal} {volume}"
      borrower_id={own.id}
      listed={@listed}
      first_title={@listed.first_where(it => it.id == journal)?.title else ""}
      first_volume={Volume.of(volume)}
    />
  } else {
    <p class="empty">
      "To borrow, you need to work at a library. You can choose one under People."
    </p>
  }
}

view BorrowForm(
  borrower_id: Text,
  listed: [ListedJournal],
  first_title: Text,
  first_volume: Volume?,
) {
  var title = first_title
  var typed_volume = first_volume
  live choices = listed.map(it => Choice {
    id: it.id,
    title: it.title,
    seen_title: as_seen(it.title),
    issn: it.issn,
  })

  live journal = journal_titled(@choices, @title)

  action send(volume: Volume, needed_by: time.Date?, note: Remark, reader: ReaderName) {
    skip if running

    journal_id = @journal?.id else fail calls.invalid("Choose a journal from the list.")
    wanted = Wanted { borrower_id, journal_id, volume, needed_by, note, reader }
    number = await Server.borrowing.place(wanted)
    router.push("/requests/{number}")
  }

  <div class="columns borrow">
    <form on.submit={send(form)}>
      <label>
        "Journal"
        <Combobox
          aria-label="Journal"
          placeholder="Title or ISSN"
          required
          text={@title}
          options={matching(@choices, @title)}
          mode={:auto_highlight}
          on.input={@title = value}
          on.pick={@title = value}
        >
          view row(option) { {option} }
        </Combobox>
      </label>
      <div class="pair">
        <Field
          label="Volume"
          name="volume"
          inputmode="numeric"
          autocomplete="off"
          required
          value={first_volume.map(it => "{it}") else ""}
          on.input={@typed_volume = Volume.of(value.trim().to_int() else 0)}
        />
        <Field label="Needed by (optional)" name="needed_by" type="date"/>
      </div>
      <Field
        label="Reader (optional, and seen only by your library or a coordinator who joins it)"
        name="reader"
        autocomplete="off"
        data-never-store=""
      />
      <div><label>"Note to the lender (optional)" <textarea name="note"></textarea></label></div>
      <button class="primary">"Send request"</button>
    </form>
    <aside class="card stack" aria-live="polite">
      <h2>"Who will be asked"</h2>
      if @journal is some(chosen) and @typed_volume is some(volume) {
        <LinePreview journal_id={chosen.id} volume={volume}/>
      } else {
        <p class="muted">"Choose a journal and a volume to see which libraries hold it."</p>
      }
    </aside>
  </div>
}

// `seen_title` is kept, since it would be too slow to work out for every journal at each key.
data Choice { id: Text, title: Text, seen_title: Text, issn: Text }

// A title that was picked is exact, which tells apart any two that look alike.
fn journal_titled(choices: [Choice], typed: Str) -> Choice? {
  if choices.first_where(it => it.title == typed) is some(exact) { return exact }
  wanted = as_seen(typed)
  choices.first_where(it => text_search.equals_no_case(it.seen_title, wanted))
}

const max_suggestions = 30

// A title that's typed in full comes first, so that Enter picks it and not a longer one, or one
// that looks the same.
fn matching(choices: [Choice], typed: Str) -> List<Text> {
  wanted = as_seen(typed)
  var found = choices.filter(it => text_search.contains("{it.seen_title} {it.issn}", wanted))
  found.sort_by(it => {
    (it.title != typed, not text_search.equals_no_case(it.seen_title, wanted), it.seen_title[..])
  })

  found.truncate(max_suggestions)
  found.map(it => copy it.title)
}

view LinePreview(journal_id: Text, volume: Volume) {
  live answer = Server.borrowing.prospects(journal_id, volume)

  prospects = @answer else return

  if prospects.already_asked is some(number) {
    <p class="alert warning">
      <span>
        "You've already asked for this, in " <a href="/requests/{number}">"request {number}"</a> "."
      </span>
    </p>
  }
  if prospects.is_on_own_shelves {
    <p class="alert">"Your own library lists this volume, so it may be on your shelves."</p>
  }

  others = "{requests_are(prospects.waiting_count)} waiting for this volume."

  if prospects.would_wait {
    <p class="alert warning">
      "Every copy that could be lent is busy, so your request would wait. {others}"
      if prospects.earliest_due is some(day) { " {earliest_due_note(day)}" }
    </p>
  } else if prospects.waiting_count > 0 {
    <p class="alert">{others}</p>
  }
  if prospects.line.is_empty() {
    <p class="alert danger">"No other library can lend volume {volume}."</p>
  } else {
    first_free = prospects.line.find_where(it => not it.is_busy)
    <ol class="line">
      for i, candidate in prospects.line key i {
        <li class.current={first_free == i}>
          <div>
            <strong>{candidate.library}</strong>
            <small class="muted">
              "Borrowed {candidate.borrowed}, lent {candidate.lent}"
              if candidate.is_busy { " · its copy is busy" }
            </small>
          </div>
          <span class="badge">{signed(candidate.borrowed - candidate.lent)}</span>
        </li>
      }
    </ol>
    <small class="muted">
      "They're asked one at a time, starting with the one that has borrowed the most compared with what it has lent."
    </small>
  }
}
