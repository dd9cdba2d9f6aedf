// The staff's count of every bread and filling.
import calls { Seen }
import icons { Icon }
import locale
import extra/data_table { Query }
import widgets/dialog
import widgets/menus { Menu, MenuItem }
import ../../src/account
import ../../src/menu
import ../../src/pantry { Tray }
import ../../src/sample
import ./blockers_panel { BlockersPanel, LinkToBlockers }
import ./layout { Shell }
import ./pantry_forms { BatchForm, IngredientDialog, NewIngredientDialog, RecountDialog }
import ./picture { Swatch }

type OpenDialog = adding | recounting(id: Text) | editing(id: Text)

view PantryScreen() at "/pantry" in Shell {
  live trays = await Server.pantry.trays()
  live today = await Server.menu.today()
  live is_admin = await Server.account.is_admin()
  var open: OpenDialog? = none

  <title>"Pantry"</title>
  <header>
    <hgroup>
      <h1>"Pantry"</h1>
      <p>
        "Enter the portions you've prepared. Waiting tickets hold some, and the rest are free to order."
      </p>
    </hgroup>
    <button class="primary" on.click={@open = :adding}>
      <Icon name={icons.plus}/>
      "New ingredient"
    </button>
  </header>
  <LinkToBlockers today={@today}/>
  if @trays.is_empty() {
    <div class="empty">
      <p>"The pantry is empty. Begin with a bread and a filling."</p>
      if @is_admin {
        <button on.click={await Server.sample.load()}>"Load a sample deli"</button>
      }
    </div>
  } else {
    <div class="with-blockers">
      <div class="stack"><TrayTable trays={@trays} on.open={@open = value}/></div>
      <BlockersPanel today={@today}/>
    </div>
  }
  if @open == :adding { <NewIngredientDialog on.close={@open = none}/> }
  for tray in @trays {
    if @open == :recounting(tray.id) { <RecountDialog tray={tray} on.close={@open = none}/> }
    if @open == :editing(tray.id) { <IngredientDialog tray={tray} on.close={@open = none}/> }
  }
}

view TrayTable(trays: List<Tray>, on.open: OpenDialog) {
  live columns = [
    data_table.column("details.name", "Ingredient"),
    data_table.column("on_hand", "On hand", width: 104, cell_class: "on-hand"),
    data_table.column("held", "Held", width: 80, cell_class: "held"),
    data_table.column("free", "Free", width: 80, cell_class: "free"),
    data_table.column("batch", "Just prepared", width: 190, has_data: false),
    data_table.actions_column("More"),
  ]

  // A table drops its ticks when it's searched. So this one has the ticks and the order, and is
  // never searched, and `found` says which of its rows to draw.
  live table = data_table.table(
    trays,
    tray => tray.id,
    @columns,
    default_sort: "details.name",
    is_paged: false,
    selectable: true,
  )
  var search = ""
  live found = data_table.table(
    trays,
    tray => tray.id,
    @columns,
    Query { ..@table.shown_query, search: @search },
    default_sort: "details.name",
    is_paged: false,
    selectable: true,
    on.query: @search = value.search,
  )

  // The heading's box and a Shift-click go by this.
  task show_found {
    restart on @found.positions

    @table.set_shown(@found.positions)
  }

  action discard_leftovers() {
    skip if running

    var ticked = @table.rows_when_selected()
    locale.sort_by(edit ticked, tray => tray.details.name)
    portions = ticked.sum(tray => tray.free).with_noun("portion", "portions")
    from_each = locale.list(ticked.map(tray => "{tray.free} of {tray.details.name}"))
    detail = "{from_each}. Waiting tickets keep what they hold."
    if await dialog.confirm(
      "Throw out {portions}?",
      detail,
      accept: "Throw out",
      is_destructive: true,
    ) {
      @table.clear_selection()

      // allow(unchecked-edit): These are the rows as they were when they were ticked.
      await Server.pantry.discard_leftovers(Seen.of(ticked))
    }
  }

  <div class="row">
    <data_table.Search table={@found} label="Find an ingredient"/>
    <button class="end" disabled={@table.selected.is_empty()} on.click={discard_leftovers()}>
      "Throw out leftovers"
    </button>
  </div>
  <data_table.Table table={@table} label="Ingredients">
    view body() {
      <data_table.Rows table={@found}>
        view row(index, row) {
          <data_table.TableRow table={@table} index={index} row={row}>
            view cell(tray, field) {
              match field {
                "details.name" => <strong>
                  <Swatch kind={tray.details.kind}/>{tray.details.name}
                </strong>
                "batch" => <BatchForm id={tray.id} name={tray.details.name}/>
                "actions" => <TrayMenu tray={tray} on.open={on.open(value)}/>
                else => "{@table.cell_text(tray, field)}"
              }
            }
          </data_table.TableRow>
        }
      </data_table.Rows>
    }
  </data_table.Table>
  if @found.total == 0 { <data_table.NoRows table={@found} empty=""/> }
}

view TrayMenu(tray: Tray, on.open: OpenDialog) {
  live decision = calls.deciding_on(tray)

  action remove() {
    skip if running

    if await dialog.confirm(
      "Remove {tray.details.name}?",
      accept: "Remove it",
      is_destructive: true,
    ) {
      await Server.pantry.remove(@decision.seen)
    }
  }

  <Menu class="ghost icon" aria-label="More for {tray.details.name}">
    view label() { <Icon name={icons.ellipsis}/> }
    <MenuItem on.click={on.open(:recounting(tray.id))}>"Correct the count"</MenuItem>
    <MenuItem on.click={on.open(:editing(tray.id))}>"Edit"</MenuItem>
    <MenuItem on.click={remove()}>"Remove"</MenuItem>
  </Menu>
}
