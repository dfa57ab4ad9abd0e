// One journal: who holds which volumes, and the viewer's own note.
import calls
import editing { Draft }
import locale
import widgets/toasts
import ../../share/holdings_note { HoldingsNote, read_note }
import ../../src/account
import ../../src/holdings { AbsentCopy, Loss }
import ../../src/journals { JournalDetails }
import ./layout { Field, FormButtons, FormDialog, Shell }
import ./shelves { Shelves }

view JournalScreen(id: Text) at "/journals/{id}" in Shell {
  live journal = await Server.journals.details(id)
  live held = await Server.holdings.of_journal(id)
  live library = await Server.account.my_library()
  live is_staff = await Server.account.is_staff()
  var is_editing = false

  <title>{@journal.title}</title>
  <header>
    <hgroup>
      <h1>{@journal.title}</h1>
      if not @journal.issn.is_empty() { <p>"ISSN {@journal.issn}"</p> }
    </hgroup>
    if @is_staff {
      <button class="ghost" on.click={@is_editing = true}>"Correct details"</button>
    }
    if @held.own_note is not none {
      <a class="button" href="/borrow?journal={id}">"Request a volume"</a>
    }
  </header>
  <section>
    <h2>"Who holds it"</h2>
    if @held.holders.is_empty() {
      <p class="empty">"No library has listed any volumes yet."</p>
    } else {
      <Shelves holders={@held.holders}/>
    }
  </section>
  if not @held.absent.is_empty() {
    <section aria-label="Off the shelf">
      <h2>"Off the shelf"</h2>
      <ul class="list">
        for absent in @held.absent key "{absent.library_id} {absent.volume}" {
          <AbsentRow journal_id={id} absent={absent}/>
        }
      </ul>
    </section>
  }
  if @library is some(own) and @held.own_note is some(note) {
    <HoldingsEditor key={own.id} library_id={own.id} journal_id={id} note={note}/>
  }
  if @is_editing {
    <JournalEditor id={id} journal={@journal} on.close={@is_editing = false}/>
  }
}

view AbsentRow(journal_id: Text, absent: AbsentCopy) {
  <li>
    <div>
      <strong>"{absent.library}, vol. {absent.volume}"</strong>
      if absent.due is some(day) { <small>"Due {locale.date(day)}"</small> }
    </div>
    if absent.is_busy { <span class="badge warning">"Busy"</span> }
    if absent.loss is some(loss) {
      if absent.is_mine {
        <PutBackButton library_id={absent.library_id} journal_id={journal_id} loss={loss}/>
      }
      <span class="badge danger">"Missing"</span>
    }
  </li>
}

view PutBackButton(library_id: Text, journal_id: Text, loss: Loss) {
  live decision = calls.deciding_on(loss)

  <button
    aria-label="Back on the shelf: volume {loss.volume}"
    on.click={
      await Server.holdings.put_back(library_id, journal_id, @decision.seen)
      toasts.show("Volume {loss.volume} is back on the shelf.", kind: :success)
    }
  >
    "Back on the shelf"
  </button>
}

view HoldingsEditor(library_id: Text, journal_id: Text, note: HoldingsNote) {
  var draft = Draft.of(note)

  <section>
    <h2>"Your holdings"</h2>
    <div class="columns">
      <form
        edits={edit @draft}
        key="{library_id} {journal_id}"
        on.submit={
          await Server.holdings.set(library_id, journal_id, form)
          toasts.show("Your holdings are saved.", kind: :success)
        }
      >
        <Field label="Volumes you hold" value={edit @draft} autocomplete="off"/>
        <output class="muted">{preview(@draft.text())}</output>
        <button class="primary">"Save holdings"</button>
      </form>
      <dl class="examples">
        <dt>"1-12 and 15"</dt><dd>"A run, and one more"</dd>
        <dt>"20-"</dt><dd>"A current subscription"</dd>
        <dt>"1-40 except 7, 9"</dt><dd>"A run with gaps"</dd>
        <dt>"v.3 (1982)-v.9 (1988)"</dt><dd>"Years go in brackets"</dd>
      </dl>
    </div>
  </section>
}

fn preview(note: Str) -> Text {
  if note.is_blank() {
    return "With no volumes, you won't be asked for this journal."
  }

  match read_note(note) {
    :holds(volumes) => "Read as: {volumes.describe()}"
    :unreadable(advice) => advice
  }
}

view JournalEditor(id: Text, journal: JournalDetails, on.close) {
  var draft = Draft.of(journal)

  <FormDialog title="Correct this journal" on.close={on.close()}>
    <form
      edits={edit @draft}
      key={id}
      on.submit={
        await Server.journals.update(id, form)
        on.close()
      }
    >
      <Field label="Title" value={edit @draft.title} required/>
      <Field label="ISSN (optional)" value={edit @draft.issn}/>
      <FormButtons submit="Save" on.cancel={on.close()}/>
    </form>
  </FormDialog>
}
