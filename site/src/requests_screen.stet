// Every request that the viewer may see, a page at a time.
import icons { Icon }
import locale
import extra/data_table { DataTable, FilterOption, Query }
import ../../share/steps { Stage }
import ../../src/account
import ../../src/requests
import ./layout { Shell }
import ./request_parts { StageBadge, citation }

view RequestsScreen(
  edit search: Text = "",
  edit filter: Text = "",
  edit sort: Text = "",
  edit page: Int = 1,
  edit page_size: Int = 25,
) at "/requests" in Shell {
  // An awaited query can only use the screen's parameters, so this can't be given `@query`.
  live found = await Server.requests.list(query_of(@search, @filter, @sort, @page, @page_size))
  live query = query_of(@search, @filter, @sort, @page, @page_size)
  live is_staff = await Server.account.is_staff()
  live columns = [
    data_table.column("journal", "Volume", cell_class: "wrap"),
    data_table.column("borrower", "Borrower", cell_class: "wrap"),
    data_table.column("lender", "Lender", cell_class: "wrap"),
    data_table.column("stage", "Stage", options: Stage.all.map(it => FilterOption {
      value: it.name,
      label: it.label,
    })),
    data_table.column("changed_at", "Updated", cell_class: "wide-only"),
    data_table.column("number", "No."),
  ]
  live table = data_table.table(
    @found.rows,
    request => "{request.number}",
    @columns,
    @query,
    default_sort: "-number",
    server_total: @found.total,
    is_loading: @found.query != @query,
    on.query: (@search, @filter, @sort, @page, @page_size) = value.parts(),
  )

  <title>"Requests"</title>
  <header>
    <hgroup>
      <h1>"Requests"</h1>
      <p>
        if @is_staff {
          "Every request in the group."
        } else {
          "Those that your library has made, or been offered."
        }
      </p>
    </hgroup>
    <a class="button primary" href="/borrow"><Icon name={icons.plus}/>"Request a volume"</a>
  </header>
  <DataTable table={@table} label="All requests" empty="There are no requests yet.">
    view cell(request, field) {
      match field {
        "journal" => <a class="row-link work" href="/requests/{request.number}">
          {citation(request)}
        </a>
        "lender" if request.stage is :offered => <span class="muted">
          "Asking {request.lender else ""}"
        </span>
        "stage" => <StageBadge request={request}/>
        "changed_at" => "{locale.moment_date(request.changed_at)}"
        "number" => "{request.number}"
        else => "{@table.cell_text(request, field)}"
      }
    }
  </DataTable>
}

fn query_of(search: Text, filter: Text, sort: Text, page: Int, page_size: Int) -> Query {
  Query { search, filter, sort, page, page_size }
}
