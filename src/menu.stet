// The menu and what's left for it, which anyone may see.
import ../share/availability { Stock }
import ../share/food { Serving }
import ../share/lines { Item, Part }
import ../share/sandwich { Layer, Sandwich, extra_cents, is_made_from, is_well_formed }
import ./state { Recipe, State }

pub data Menu { sandwiches: List<Sandwich>, stock: Stock, is_open: Bool }

export query today(db: State) -> Menu by anyone {
  claim succeeds and result.sandwiches == listed(db) and result.is_open == db.is_open

  // The stock is the portions that nobody holds.
  claim succeeds and every sandwich in result.sandwiches {
    every layer in sandwich.layers {
      db.ingredients.row(layer.id) is some(tray)
        and result.stock.free(layer.id) == tray.on_hand - tray.held
    }
  }

  sandwiches = listed(db)
  var portions = Map<Text, Size>()
  layers = sandwiches.flat_map(sandwich => sandwich.layers)
  for done, layer in layers {
    invariant every earlier in layers[..done] { portions.has(earlier.id) }
    invariant every id, count in portions { db.ingredients.row(id)?.free() == count }

    portions[layer.id] = db.ingredient_in_recipe(layer.id).free()
  }

  Menu { sandwiches, stock: Stock { portions }, is_open: db.is_open }
}

pub fn listed(db: State) -> List<Sandwich> {
  claim every sandwich in result {
    db.recipes.row(sandwich.id) is some(recipe)
      and recipe.is_listed
      and follows(sandwich, recipe, db)
  }

  claim every id in db.menu_order {
    if db.recipes.row(id)?.is_listed == true { result.any(it => it.id == id) }
  }

  on_menu = db.recipes_in_order().filter(((_, recipe)) => recipe.is_listed)
  on_menu.map(((id, recipe)) => sandwich_of(db, id, recipe))
}

fn sandwich_of(db: State, id: Str, recipe: Recipe) -> Sandwich {
  claim result.id == id and follows(result, recipe, db)

  var layers: List<Layer> = [layer_of(db, recipe.bread_id, recipe.bread_portions)]
  for filling in recipe.fillings {
    layers.push(layer_of(db, filling.id, filling.portions, filling.is_optional))
  }

  Sandwich { id, name: recipe.name, description: recipe.description, price: recipe.price, layers }
}

fn layer_of(db: State, id: Str, serving: Serving, is_optional: Bool = false) -> Layer {
  state.Ingredient { name, kind, extra_price, .. } = db.ingredient_in_recipe(id)
  Layer { id, name, kind, serving, is_optional, extra_price }
}

// ## For the claims

// The sandwich is just what staff wrote down, with the names and prices that are in the pantry.
pub spec fn follows(sandwich: Sandwich, recipe: Recipe, db: State) -> Bool {
  (sandwich.name, sandwich.description, sandwich.price)
      == (recipe.name, recipe.description, recipe.price)
    and sandwich.layers.size == recipe.fillings.size + 1
    and is_layer(sandwich.layers[0], db, recipe.bread_id, recipe.bread_portions, false)
    and every i, filling in recipe.fillings {
      is_layer(sandwich.layers[i + 1], db, filling.id, filling.portions, filling.is_optional)
    }
}

spec fn is_layer(layer: Layer, db: State, id: Str, serving: Int, is_optional: Bool) -> Bool {
  tray = db.ingredients.row(id) else return false
  layer.id == id
    and layer.serving == serving
    and layer.is_optional == is_optional
    and layer.name == tray.name
    and layer.kind == tray.kind
    and layer.extra_price == tray.extra_price
}

// So what share/ proves of well-formed sandwiches is true of every one on the menu.
pub proof fn menu_is_well_formed(sandwich: Sandwich, recipe: Recipe, db: State) {
  require follows(sandwich, recipe, db) and db.has_ingredients_for(recipe)

  claim is_well_formed(sandwich)
}

// The items that can be made from a sandwich on the menu are just those that the rules allow.
pub proof fn sells_what_it_shows(db: State, sandwich: Sandwich, item: Item) {
  require db.recipes.row(sandwich.id) is some(recipe)
    and recipe.is_listed
    and follows(sandwich, recipe, db)
  require item.sandwich_id == sandwich.id

  claim is_made_from(item, sandwich) == db.sells(item)

  extras_agree(db, sandwich.layers, item.parts)
}

// The menu prices a double by its layer, and the rules by its tray.
proof fn extras_agree(db: State, layers: [Layer], parts: [Part]) {
  spec line_up = layers.size == parts.size and every i, layer in layers {
    parts[i].id == layer.id
      and parts[i].serving == layer.serving
      and db.ingredients.row(layer.id)?.extra_price == layer.extra_price
  }

  claim if line_up {
    extra_cents(layers, parts) == parts.sum(part => db.extra_cents(part))
  }

  if layers.size > 0 and parts.size > 0 {
    extras_agree(db, layers[..layers.size - 1], parts[..parts.size - 1])
  }
}
