// The pantry's table, where staff find a tray, add to it, or tick it to be thrown out.
import calls { Seen }
import icons { Icon }
import locale
import extra/data_table { Query, Row }
import widgets/dialog
import widgets/menus { Menu, MenuItem }
import ../../src/pantry { Tray }
import ./pantry_forms { BatchForm, OpenDialog }
import ./picture { Swatch }

pub view TrayTable(trays: List<Tray>, on.open: OpenDialog) {
  live tables = ticks_and_matches(trays)

  <div class="row">
    <data_table.Search table={@tables.matches} label="Find an ingredient"/>
    <ThrowOutButton ticks={@tables.ticks}/>
  </div>
  <data_table.Table table={@tables.ticks} label="Ingredients">
    view body() {
      <data_table.Rows table={@tables.matches}>
        view row(index, row) {
          <TrayRow ticks={@tables.ticks} index={index} row={row} on.open={on.open(value)}/>
        }
      </data_table.Rows>
    }
  </data_table.Table>
  if @tables.matches.total == 0 { <data_table.NoRows table={@tables.matches} empty=""/> }
}

// ## The ticks and the search

const columns = [
  data_table.column("details.name", "Ingredient"),
  data_table.column("on_hand", "On hand", width: 104, cell_class: "on-hand"),
  data_table.column("held", "Held", width: 80, cell_class: "held"),
  data_table.column("free", "Free", width: 80, cell_class: "free"),
  data_table.column("batch", "Just prepared", width: 190, has_data: false),
  data_table.actions_column("More"),
]

// A data table drops its ticks when it's searched, so it takes two to keep them.
helper ticks_and_matches(trays: List<Tray>) {
  var search = ""

  // This has the ticks and the order, and is never searched.
  pub live ticks = data_table.table(
    trays,
    tray => tray.id,
    columns,
    default_sort: "details.name",
    is_paged: false,
    selectable: true,
  )

  // This has the search, and only says which rows to draw, in that same order.
  pub live matches = data_table.table(
    trays,
    tray => tray.id,
    columns,
    Query { ..@ticks.shown_query, search: @search },
    default_sort: "details.name",
    is_paged: false,
    selectable: true,
    on.query: @search = value.search,
  )

  // The heading's box and a Shift-click change only the rows that are drawn.
  task show_matches {
    restart on @matches.positions

    @ticks.set_shown(@matches.positions)
  }
}

// ## Throwing out

view ThrowOutButton(ticks: data_table.table<Tray>) {
  action throw_out() {
    skip if running

    var ticked = ticks.rows_when_selected()
    locale.sort_by(edit ticked, tray => tray.details.name)
    (question, detail) = question_about(ticked)
    if await dialog.confirm(question, detail, accept: "Throw out", is_destructive: true) {
      ticks.clear_selection()

      // allow(unchecked-edit): These are the rows as they were when they were ticked.
      await Server.pantry.discard_leftovers(Seen.of(ticked))
    }
  }

  <button class="end" disabled={ticks.selected.is_empty()} on.click={throw_out()}>
    "Throw out leftovers"
  </button>
}

// Gives what's asked, and then the line under it.
fn question_about(ticked: [Tray]) -> (Text, Text) {
  portions = ticked.sum(tray => tray.free).with_noun("portion", "portions")
  from_each = locale.list(ticked.map(tray => "{tray.free} of {tray.details.name}"))
  ("Throw out {portions}?", "{from_each}. Waiting tickets keep what they hold.")
}

// ## One tray

view TrayRow(ticks: data_table.table<Tray>, index: Size, row: Row<Tray>, on.open: OpenDialog) {
  <data_table.TableRow table={ticks} index={index} row={row}>
    view cell(tray, field) {
      match field {
        "details.name" => <strong><Swatch kind={tray.details.kind}/>{tray.details.name}</strong>
        "batch" => <BatchForm id={tray.id} name={tray.details.name}/>
        "actions" => <TrayMenu tray={tray} on.open={on.open(value)}/>
        else => "{ticks.cell_text(tray, field)}"
      }
    }
  </data_table.TableRow>
}

view TrayMenu(tray: Tray, on.open: OpenDialog) {
  live decision = calls.deciding_on(tray)

  action remove() {
    skip if running

    if await dialog.confirm(
      "Remove {tray.details.name}?",
      accept: "Remove it",
      is_destructive: true,
    ) {
      await Server.pantry.remove(@decision.seen)
    }
  }

  <Menu class="ghost icon" aria-label="More for {tray.details.name}">
    view label() { <Icon name={icons.ellipsis}/> }
    <MenuItem on.click={on.open(:recounting(tray.id))}>"Correct the count"</MenuItem>
    <MenuItem on.click={on.open(:editing(tray.id))}>"Edit"</MenuItem>
    <MenuItem on.click={remove()}>"Remove"</MenuItem>
  </Menu>
}
