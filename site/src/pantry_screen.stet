// The staff's count of every bread and filling.
import icons { Icon }
import extra/data_table
import ../../src/pantry { Tray }
import ./layout { Shell }
import ./pantry_forms { NewIngredientDialog }

view PantryScreen() at "/pantry" in Shell {
  live trays = await Server.pantry.trays()
  var is_adding = false

  <title>"Pantry"</title>
  <header>
    <hgroup>
      <h1>"Pantry"</h1>
      <p>"Enter what you've prepared, and the menu keeps up."</p>
    </hgroup>
    <button class="primary" on.click={@is_adding = true}>
      <Icon name={icons.plus}/>
      "New ingredient"
    </button>
  </header>
  if @trays.is_empty() {
    <p class="empty">"The pantry is empty. Begin with a bread and a filling."</p>
  } else {
    <TrayTable trays={@trays}/>
  }
  if @is_adding { <NewIngredientDialog on.close={@is_adding = false}/> }
}

view TrayTable(trays: List<Tray>) {
  live columns = [
    data_table.column("details.name", "Ingredient"),
    data_table.column("on_hand", "On hand", cell_class: "on-hand"),
  ]
  live table = data_table.table(
    trays,
    tray => tray.id,
    @columns,
    default_sort: "details.name",
    is_paged: false,
  )

  <data_table.Search table={@table} label="Find an ingredient"/>
  <data_table.Table table={@table} label="Ingredients">
    view cell(tray, field) {
      match field {
        "details.name" => <strong>{tray.details.name}</strong>
        else => "{@table.cell_text(tray, field)}"
      }
    }
  </data_table.Table>
}
