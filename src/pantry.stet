// The bread and fillings that staff have prepared.
import calls { Edit, Seen }
import fields
import unicode
import server/backend { Staff, Tx }
import ../share/food { Kind, Name, Price }
import ./state { Ingredient, Portions, State }

pub type Batch = Int where 1 <= it <= 9_999, "Enter how many portions you've just prepared."

pub data Details { name: Name, kind: Kind, extra_price: Price = 0 }
pub Details is fields.Fields

pub data Tray { key id: Text, details: Details, on_hand: Portions, held: Int, free: Int }
pub Tray is fields.Fields

export query trays(_: Staff, db: State) -> List<Tray> {
  db.ingredients.all().map(row => tray(row.key(), row.value()))
}

fn tray(id: Str, ingredient: Ingredient) -> Tray {
  Tray {
    id,
    details: details_of(ingredient),
    on_hand: ingredient.on_hand,
    held: ingredient.held,
    free: ingredient.free(),
  }
}

fn details_of(ingredient: Ingredient) -> Details {
  Details { name: ingredient.name, kind: ingredient.kind, extra_price: ingredient.extra_price }
}

export mutation add(
  _: Staff,
  edit db: State,
  edit tx: Tx,
  details: Details,
  on_hand: Portions,
) -> Text {
  Details { name, kind, extra_price } = details
  id = tx.new_id()
  check_name_is_free(db, id, name)
  db.ingredients.insert(id, Ingredient { name, kind, extra_price, on_hand })
  id
}

fn check_name_is_free(db: State, id: Str, name: Str) {
  (other_id, other) = db.ingredients.find(it => it.name, unicode.name_key(name)) else return
  if other_id != id {
    fail calls.invalid("The pantry already has {other.name}.", field: "name")
  }
}

fn find(db: State, id: Str) -> Ingredient {
  db.ingredients.get(id) else fail calls.not_found("That ingredient has been removed.")
}

// A batch is added to whatever is there, so two people can each enter theirs at the same time.
export mutation add_batch(_: Staff, edit db: State, id: Text, portions: Batch) {
  var ingredient = find(db, id)
  ingredient.on_hand = Portions.of(ingredient.on_hand + portions)
    else fail calls.invalid("That would make more than 9,999 portions.", field: "portions")
  db.ingredients.put(id, ingredient)
}

export mutation recount(_: Staff, edit db: State, id: Text, count: Edit<Portions>) -> Portions {
  ingredient = find(db, id)
  on_hand = count.over(ingredient.on_hand)
  check_holds_are_covered(ingredient, on_hand)
  db.ingredients.put(id, Ingredient { ..ingredient, on_hand })
  on_hand
}

// Empties these trays, as at the end of a day, but for the portions that waiting tickets hold.
export mutation discard_leftovers(_: Staff, edit db: State, seen: Seen<List<Tray>>) {
  current = seen.value.map(it => tray(it.id, find(db, it.id)))
  seen.check_unchanged(
    current,
    "A count has changed since you ticked it, so nothing was thrown out.",
  )
  for ticked in current {
    invariant every id: Text {
      db.ingredients.row(id)?.held == (old db).ingredients.row(id)?.held
    }

    ingredient = find(db, ticked.id)
    db.ingredients.put(ticked.id, Ingredient { ..ingredient, on_hand: ingredient.held })
  }
}

export mutation update(_: Staff, edit db: State, id: Text, change: Edit<Details>) -> Details {
  ingredient = find(db, id)
  details = change.over(details_of(ingredient))
  Details { name, kind, extra_price } = details
  check_name_is_free(db, id, name)
  if kind.is_bread != ingredient.kind.is_bread { check_is_unused(db, id, ingredient.name) }
  db.ingredients.put(id, Ingredient { ..ingredient, name, kind, extra_price })
  details
}

export mutation remove(_: Staff, edit db: State, seen: Seen<Tray>) {
  id = seen.value.id
  ingredient = db.ingredients.get(id) else return
  seen.check_unchanged(tray(id, ingredient))
  check_is_unused(db, id, ingredient.name)
  check_holds_are_covered(ingredient, 0)
  db.ingredients.remove(id)
}

fn check_holds_are_covered(ingredient: Ingredient, on_hand: Int) {
  if ingredient.held <= on_hand { return }
  held = ingredient.held.with_noun("portion", "portions")
  fail calls.invalid(
    "Waiting tickets hold {held} of {ingredient.name}. First cancel any that can't be made."
  )
}

fn check_is_unused(db: State, id: Str, name: Str) {
  users = db.recipes.all().values().filter(recipe => recipe.uses(id))
  if users.is_empty() { return }
  fail calls.invalid(
    "First take {name} out of these recipes: {users.map(it => it.name).join(", ")}."
  )
}
