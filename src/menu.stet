// The menu and what's left for it, which anyone may see.
import ../share/availability { Stock }
import ../share/food { Serving }
import ../share/sandwich { Layer, Sandwich }
import ./state { Recipe, State }

pub data Menu { sandwiches: List<Sandwich>, stock: Stock, is_open: Bool }

export query today(db: State) -> Menu by anyone { current(db) }

pub fn current(db: State) -> Menu {
  sandwiches = listed(db)
  var portions = Map<Text, Size>()
  for layer in sandwiches.flat_map(sandwich => sandwich.layers) {
    portions[layer.id] = db.ingredient_in_recipe(layer.id).free()
  }

  Menu { sandwiches, stock: Stock { portions }, is_open: db.is_open }
}

pub fn listed(db: State) -> List<Sandwich> {
  on_menu = db.recipes_in_order().filter(((_, recipe)) => recipe.is_listed)
  on_menu.map(((id, recipe)) => sandwich_of(db, id, recipe))
}

fn sandwich_of(db: State, id: Str, recipe: Recipe) -> Sandwich {
  var layers: List<Layer> = [layer_of(db, recipe.bread_id, recipe.bread_portions)]
  for filling in recipe.fillings {
    layers.push(layer_of(db, filling.id, filling.portions, filling.is_optional))
  }

  Sandwich { id, name: recipe.name, description: recipe.description, price: recipe.price, layers }
}

fn layer_of(db: State, id: Str, serving: Serving, is_optional: Bool = false) -> Layer {
  state.Ingredient { name, kind, extra_price, .. } = db.ingredient_in_recipe(id)
  Layer { id, name, kind, serving, is_optional, extra_price }
}
