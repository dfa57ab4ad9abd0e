// The libraries in the group.
import editing { Draft }
import icons { Icon }
import extra/data_table { Query }
import ../../src/account
import ../../src/libraries { ListedLibrary }
import ./balance { BalanceBar }
import ./layout { Field, FormButtons, FormDialog, Shell }

view LibrariesScreen() at "/libraries" in Shell {
  live is_staff = await Server.account.is_staff()
  live group = await Server.libraries.list()
  live columns = [
    data_table.column("details.name", "Library", cell_class: "wrap"),
    data_table.column("borrowed", "Borrowed"),
    data_table.column("lent", "Lent"),
    data_table.column("balance", "Balance"),
    data_table.actions_column("Edit"),
  ]
  live least_lent_first = @group.sorted_by(library => library.lent)  // Ties then go as in a line.
  var sort = ""

  // One page holds them all, since `is_paged: false` would draw only those that are in view.
  live table = data_table.table(
    @least_lent_first,
    library => library.id,
    @columns,
    Query { sort: @sort, page_size: @group.size },
    default_sort: "-balance",
    on.query: @sort = value.sort,
  )

  live reach = @group.map(library => library.balance.abs()).max() else 0
  var is_adding = false
  var edited_id: Text? = none

  <title>"Libraries"</title>
  <header>
    <hgroup>
      <h1>"Libraries"</h1>
      <p>
        "A library's balance is what it has borrowed less what it has lent. The highest is asked first."
      </p>
    </hgroup>
    if @is_staff {
      <button class="primary" on.click={@is_adding = true}>"Add a library"</button>
    }
  </header>
  <data_table.Table table={@table} label="Libraries" empty="No libraries have been added yet.">
    view cell(library, field) {
      match field {
        "actions" => if library.may_edit {
          <button
            class="ghost icon"
            aria-label="Edit {library.details.name}"
            on.click={@edited_id = library.id}
          >
            <Icon name={icons.pencil}/>
          </button>
        }
        "details.name" => <div><LibraryName library={library}/></div>
        "balance" => <BalanceBar balance={library.balance} reach={@reach}/>
        else => "{@table.cell_text(library, field)}"
      }
    }
  </data_table.Table>
  if @is_adding { <NewLibrary on.close={@is_adding = false}/> }
  if @group.first_where(library => library.id == @edited_id) is some(library) {
    <LibraryEditor library={library} on.close={@edited_id = none}/>
  }
}

view LibraryName(library: ListedLibrary) {
  <div class="row tight">
    <strong>{library.details.name}</strong>
    if library.is_mine { <span class="badge primary">"Yours"</span> }
    if not library.details.is_lending { <span class="badge warning">"Not lending"</span> }
  </div>
  <small class="muted">{library.details.address.lines().join(", ")}</small>
}

view NewLibrary(on.close) {
  <FormDialog title="New library" on.close={on.close()}>
    <form
      on.submit={
        _ = await Server.libraries.add(form)
        on.close()
      }
    >
      <Field label="Name" name="name" required autofocus/>
      <div><label>"Delivery address" <textarea name="address"></textarea></label></div>
      <FormButtons submit="Add" on.cancel={on.close()}/>
    </form>
  </FormDialog>
}

view LibraryEditor(library: ListedLibrary, on.close) {
  var draft = Draft.of(library.details)

  <FormDialog title="Edit library" on.close={on.close()}>
    <form
      edits={edit @draft}
      key={library.id}
      on.submit={
        await Server.libraries.update(library.id, form)
        on.close()
      }
    >
      <Field label="Name" value={edit @draft.name} required/>
      <div><label>"Delivery address" <textarea value={edit @draft.address}></textarea></label></div>
      <div>
        <label>
          <input type="checkbox" role="switch" checked={edit @draft.is_lending}/>
          "Taking new requests"
        </label>
        <small class="muted">
          "Turn this off during a closure, and requests will pass you by."
        </small>
      </div>
      <FormButtons submit="Save" on.cancel={on.close()}/>
    </form>
  </FormDialog>
}
