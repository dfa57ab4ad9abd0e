// Every journal that the group has listed.
import router
import extra/data_table
import ../../src/account
import ../../src/journals
import ./layout { Field, FormButtons, FormDialog, Shell }

view JournalsScreen() at "/journals" in Shell {
  live listed = await Server.journals.list()
  live library = await Server.account.my_library()
  live columns = [
    data_table.column("title", "Journal", cell_class: "wrap"),
    data_table.column("issn", "ISSN", cell_class: "wide-only"),
    data_table.column("own_volumes", "Your volumes", sortable: false, cell_class: "wrap"),
    data_table.column("holder_count", "Libraries", searchable: false),
  ]
  live table = data_table.table(@listed, journal => journal.id, @columns, default_sort: "title")
  var is_adding = false

  <title>"Journals"</title>
  <header>
    <hgroup>
      <h1>"Journals"</h1><p>"Open a journal to see who has what, or to describe your own run."</p>
    </hgroup>
    if @library is not none {
      <a class="button" href="/paste-holdings">"Paste holdings"</a>
    }
    <button class="primary" on.click={@is_adding = true}>"Add a journal"</button>
  </header>
  <data_table.Search table={@table}/>
  <data_table.Table table={@table} label="All journals" empty="No journals have been added yet.">
    view cell(journal, field) {
      match field {
        "title" => <a class="row-link work" href="/journals/{journal.id}">{journal.title}</a>
        else => "{@table.cell_text(journal, field)}"
      }
    }
  </data_table.Table>
  <data_table.Footer table={@table}/>
  if @is_adding { <NewJournal on.close={@is_adding = false}/> }
}

view NewJournal(on.close) {
  <FormDialog title="New journal" on.close={on.close()}>
    <form
      on.submit={
        id = await Server.journals.add(form)
        router.push("/journals/{id}")
      }
    >
      <Field label="Title" name="title" required autofocus/>
      <Field label="ISSN (optional)" name="issn"/>
      <FormButtons submit="Add" on.cancel={on.close()}/>
    </form>
  </FormDialog>
}
