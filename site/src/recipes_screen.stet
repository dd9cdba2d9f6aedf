// The staff's list of sandwiches, in the menu's order.
import calls
import icons { Icon }
import extra/sortable { Sortable }
import widgets/dialog
import ../../src/pantry { Tray }
import ../../src/recipes { Card }
import ../../src/state { Recipe }
import ./layout { Shell }
import ./wording { dollars, portions_of }

view RecipesScreen() at "/recipes" in Shell {
  live cards = await Server.recipes.cards()
  live trays = await Server.pantry.trays()

  <title>"Recipes"</title>
  <header>
    <hgroup>
      <h1>"Recipes"</h1>
      <p>"What goes into each sandwich. Drag them into the order you want on the menu."</p>
    </hgroup>
    <a class="button primary" href="/recipes/new"><Icon name={icons.plus}/>"New sandwich"</a>
  </header>
  if @cards.is_empty() {
    <p class="empty">"There are no sandwiches yet."</p>
  } else {
    <Sortable
      items={@cards}
      id={card => card.id}
      name={card => card.recipe.name}
      label="Sandwiches"
      by_handle_only={true}
      on.move={await Server.recipes.move(value.id, value.before)}
    >
      view row(card) { <RecipeRow card={card} trays={@trays}/> }
    </Sortable>
  }
}

view RecipeRow(card: Card, trays: List<Tray>) {
  live name = card.recipe.name
  live decision = calls.deciding_on(card)
  live is_listed =
    Server.recipes.set_listed.pending_for(card.id)?.is_listed else card.recipe.is_listed

  <div class="recipe">
    <div class="about">
      <h2>{@name} " " <span class="muted">{dollars(card.recipe.price)}</span></h2>
      <p class="muted">{contents(card.recipe, trays)}</p>
    </div>
    <div class="row">
      <label>
        <input
          type="checkbox"
          role="switch"
          aria-label="{@name} is on the menu"
          checked={@is_listed}
          on.change={Server.recipes.set_listed(card.id, checked)}
        />
        "On the menu"
      </label>
      <a class="button" href="/recipes/edit/{card.id}" aria-label="Edit {@name}">"Edit"</a>
      <button
        class="ghost icon"
        aria-label="Delete {@name}"
        on.click={
          detail = "Orders that are already in will still be made."
          if await dialog.confirm(
            "Delete {@name}?",
            detail,
            accept: "Delete",
            is_destructive: true,
          ) {
            await Server.recipes.delete(@decision.seen)
          }
        }
      >
        <Icon name={icons.trash_2}/>
      </button>
    </div>
  </div>
}

// Gives a line such as "Rye, 2 × Ham, Swiss (optional)".
fn contents(recipe: Recipe, trays: [Tray]) -> Text {
  var line = portions_of(name_of(trays, recipe.bread_id), recipe.bread_portions)
  for filling in recipe.fillings {
    line.add(", {portions_of(name_of(trays, filling.id), filling.portions)}")
    if filling.is_optional { line.add(" (optional)") }
  }

  line
}

pub fn name_of(trays: [Tray], id: Str) -> Text {
  trays.first_where(tray => tray.id == id)?.details.name else "A removed ingredient"
}
