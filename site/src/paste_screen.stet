// Holdings pasted from a spreadsheet, with a preview of what they'll change.
import calls { Seen }
import router
import extra/data_table
import widgets/toasts
import ../../src/account
import ../../src/pasting { PlannedRow }
import ./layout { Shell }

view PasteScreen() at "/paste-holdings" in Shell {
  live library = await Server.account.my_library()

  <title>"Paste holdings"</title>
  <hgroup>
    <h1>"Paste holdings"</h1>
    <p>
      "Copy two columns from a spreadsheet: each journal's title, and the volumes that you hold. Journals that you leave out stay as they are."
    </p>
  </hgroup>
  if @library is some(own) {
    <PasteForm key={own.id} library_id={own.id}/>
  } else {
    <p class="empty">"To paste holdings, you need to work at a library."</p>
  }
}

view PasteForm(library_id: Text) {
  var planned: List<PlannedRow> = []

  <form
    key={library_id}
    on.submit={
      rows = await Server.pasting.preview(form)
      @planned = rows
    }
  >
    <textarea
      class="pasted"
      name="pasted"
      aria-label="Titles and volumes"
      placeholder="Antiquity\t1-12 and 15"
      required
      on.input={@planned = []}
    ></textarea>
    <button class.primary={@planned.is_empty()}>"Preview"</button>
  </form>
  if not @planned.is_empty() { <Preview library_id={library_id} rows={@planned}/> }
}

view Preview(library_id: Text, rows: List<PlannedRow>) {
  live problems = rows.filter(row => row.problem is not none)
  live shown = if @problems.is_empty() { rows } else { @problems }
  live columns = [
    data_table.column("title", "Journal", cell_class: "wrap"),
    data_table.column("was", "You have listed", cell_class: "wrap"),
    data_table.column("becomes", "Will be", cell_class: "wrap"),
  ]
  live table = data_table.table(@shown, row => "{row.number}", @columns)

  <section>
    <header>
      if @problems.is_empty() {
        <h2>"{rows.size.with_noun("journal", "journals")} to save"</h2>
        <button
          class="primary"
          on.click={
            // allow(unchecked-edit): `rows` is the preview as it was shown, which no refresh changes.
            await Server.pasting.save(library_id, Seen.of(rows))
            toasts.show("Your holdings are saved.", kind: :success)
            router.push("/journals")
          }
        >
          "Save holdings"
        </button>
      } else {
        <h2>"{@problems.size.with_noun("row", "rows")} to correct first"</h2>
      }
    </header>
    <data_table.Table table={@table} label="Pasted rows">
      view cell(row, field) {
        match field {
          "title" => <span>
            "{row.title} "
            if row.is_new_journal { <span class="badge primary">"New to the group"</span> }
          </span>
          "was" => "{row.was}"
          else => <span class.danger={row.problem is not none}>{row.problem else row.becomes}</span>
        }
      }
    </data_table.Table>
    <data_table.Footer table={@table}/>
  </section>
}
