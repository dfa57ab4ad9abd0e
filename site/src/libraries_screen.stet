// The libraries in the group.
import extra/data_table
import ../../src/account
import ../../src/libraries
import ./layout { Field, FormButtons, FormDialog, Shell }

view LibrariesScreen() at "/" in Shell {
  live is_staff = await Server.account.is_staff()
  live group = await Server.libraries.list()
  live columns = [data_table.column("name", "Library")]
  live table = data_table.table(@group, library => library.id, @columns, default_sort: "name")
  var is_adding = false

  <title>"Libraries"</title>
  <header>
    <h1>"Libraries"</h1>
    if @is_staff {
      <button class="primary" on.click={@is_adding = true}>"Add a library"</button>
    }
  </header>
  <data_table.Table table={@table} label="Libraries" empty="No libraries have been added yet.">
    view cell(library, _field) { <strong>{library.name}</strong> }
  </data_table.Table>
  if @is_adding { <NewLibrary on.close={@is_adding = false}/> }
}

view NewLibrary(on.close) {
  <FormDialog title="New library" on.close={on.close()}>
    <form
      on.submit={
        _ = await Server.libraries.add(form)
        on.close()
      }
    >
      <Field label="Name" name="name" required autofocus/>
      <div><label>"Delivery address" <textarea name="address"></textarea></label></div>
      <FormButtons submit="Add" on.cancel={on.close()}/>
    </form>
  </FormDialog>
}
