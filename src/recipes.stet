// What goes into each sandwich, as staff write it down.
import calls { Edit, Seen }
import unicode
import server/backend { Staff, Tx }
import ./state { Recipe, State }

pub data Card { key id: Text, recipe: Recipe }

// Gives them in the menu's order.
export query cards(_: Staff, db: State) -> List<Card> {
  db.recipes_in_order().map(((id, recipe)) => Card { id, recipe })
}

export query one(_: Staff, db: State, id: Text) -> Recipe { find(db, id) }

fn find(db: State, id: Str) -> Recipe {
  db.recipes.get(id) else fail calls.not_found("That sandwich has been deleted.")
}

// allow(mass-assignment): A recipe has no field that staff may not set.
export mutation add(_: Staff, edit db: State, edit tx: Tx, recipe: Recipe) -> Text {
  id = tx.new_id()
  save(edit db, id, recipe)
  db.menu_order.push(id)
  id
}

// allow(mass-assignment): A recipe has no field that staff may not set.
export mutation update(_: Staff, edit db: State, id: Text, change: Edit<Recipe>) -> Recipe {
  recipe = change.over(find(db, id))
  save(edit db, id, recipe)
  recipe
}

fn save(edit db: State, id: Str, recipe: Recipe) {
  namesake = db.recipes.find(it => it.name, unicode.name_key(recipe.name))
  if namesake is some((other_id, other)) and other_id != id {
    fail calls.invalid("There's already a sandwich called {other.name}.", field: "name")
  }

  if not db.has_ingredients_for(recipe) {
    fail calls.invalid(
      "Choose a bread and fillings that are in the pantry. One may have been removed."
    )
  }

  db.recipes.put(id, recipe)
}

export mutation set_listed(_: Staff, edit db: State, id: Text, is_listed: Bool) {
  db.recipes.put(id, Recipe { ..find(db, id), is_listed })
}

// Puts a sandwich just before another on the menu, or else at its end.
export mutation move(_: Staff, edit db: State, id: Text, before_id: Text?) {
  claim if succeeds {
    any i, placed in db.menu_order { placed == id and db.menu_order.get(i + 1) == before_id }
  }

  _ = find(db, id)
  db.menu_order.retain(other => other != id)
  position = match before_id {
    some(next) => db.menu_order.find(next)
      else fail calls.invalid("The menu has changed, so nothing was moved.")
    none => db.menu_order.size
  }

  db.menu_order.insert(position, id)
}

// allow(mass-assignment): The recipe that was seen is only compared.
export mutation delete(_: Staff, edit db: State, seen: Seen<Card>) {
  id = seen.value.id
  recipe = db.recipes.get(id) else return
  seen.check_unchanged(Card { id, recipe })
  db.recipes.remove(id)
  db.menu_order.retain(other => other != id)
}
