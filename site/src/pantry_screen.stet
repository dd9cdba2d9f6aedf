// The staff's count of every bread and filling.
import icons { Icon }
import ../../src/account
import ../../src/menu
import ../../src/pantry
import ../../src/sample
import ./blockers_panel { BlockersPanel, LinkToBlockers }
import ./layout { Shell }
import ./pantry_forms { IngredientDialog, NewIngredientDialog, OpenDialog, RecountDialog }
import ./tray_table { TrayTable }

view PantryScreen() at "/pantry" in Shell {
  live trays = await Server.pantry.trays()
  live menu = await Server.menu.today()
  live is_admin = await Server.account.is_admin()
  var open: OpenDialog? = none

  <title>"Pantry"</title>
  <header>
    <hgroup>
      <h1>"Pantry"</h1>
      <p>
        "Enter the portions you've prepared. Waiting tickets hold some, and the rest are free to order."
      </p>
    </hgroup>
    <button class="primary" on.click={@open = :adding}>
      <Icon name={icons.plus}/>
      "New ingredient"
    </button>
  </header>
  <LinkToBlockers menu={@menu}/>
  if @trays.is_empty() {
    <div class="empty">
      <p>"The pantry is empty. Begin with a bread and a filling."</p>
      if @is_admin {
        <button on.click={await Server.sample.load()}>"Load a sample deli"</button>
      }
    </div>
  } else {
    <div class="with-blockers">
      <div class="stack"><TrayTable trays={@trays} on.open={@open = value}/></div>
      <BlockersPanel menu={@menu}/>
    </div>
  }
  if @open == :adding { <NewIngredientDialog on.close={@open = none}/> }
  for tray in @trays {
    if @open == :recounting(tray.id) { <RecountDialog tray={tray} on.close={@open = none}/> }
    if @open == :editing(tray.id) { <IngredientDialog tray={tray} on.close={@open = none}/> }
  }
}
