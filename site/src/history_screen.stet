// Where staff look up a ticket that has left the board.
import locale
import extra/data_table { Query }
import ../../src/history
import ./layout { Shell }
import ./wording { dollars }

view HistoryScreen(
  edit search: Text = "",
  edit page: Int = 1,
  edit page_size: Int = 25,
) at "/tickets/history" in Shell {
  live query = Query { search: @search, page: @page, page_size: @page_size }
  live found =
    await Server.history.search(Query { search: @search, page: @page, page_size: @page_size })
  live columns = [
    data_table.column("name", "Ticket", sortable: false),
    data_table.column("sandwiches", "Sandwiches", sortable: false, cell_class: "wrap"),
    data_table.column("placed_at", "Ordered", sortable: false),
    data_table.column("status", "Status", sortable: false),
    data_table.column("total", "Total", sortable: false),
  ]
  live table = data_table.table(
    @found.rows,
    entry => "{entry.number}",
    @columns,
    @query,
    server_total: @found.total,
    is_loading: @found.query != @query,
    on.query: (@search, @page, @page_size) = (value.search, value.page, value.page_size),
  )

  <title>"All tickets"</title>
  <header>
    <hgroup>
      <h1>"All tickets"</h1>
      <p>"To find an account's orders, search for its whole email address."</p>
    </hgroup>
    <data_table.Search table={@table} label="Name or number"/>
  </header>
  <data_table.Table table={@table} label="All tickets" empty="Nobody has ordered yet.">
    view cell(entry, field) {
      match field {
        "name" => {
          <strong>"#{entry.number} {entry.name}"</strong>
          <small class="account muted">"Account: {entry.address}"</small>
        }
        "placed_at" => "{locale.date_time(entry.placed_at)}"
        "status" => <span class="badge">{entry.status}</span>
        "total" => <output>{dollars(entry.total)}</output>
        else => "{entry.sandwiches}"
      }
    }
  </data_table.Table>
  <data_table.Footer table={@table}/>
}
