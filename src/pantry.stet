// The bread and fillings that staff have prepared.
import calls
import fields
import unicode
import server/backend { Staff, Tx }
import ../share/food { Kind, Name, Price }
import ./state { Ingredient, Portions, State }

pub data Details { name: Name, kind: Kind, extra_price: Price = 0 }
pub Details is fields.Fields

pub data Tray { key id: Text, details: Details, on_hand: Portions }
pub Tray is fields.Fields

export query trays(_: Staff, db: State) -> List<Tray> {
  db.ingredients.all().map(row => tray(row.key(), row.value()))
}

fn tray(id: Str, ingredient: Ingredient) -> Tray {
  Tray { id, details: details_of(ingredient), on_hand: ingredient.on_hand }
}

fn details_of(ingredient: Ingredient) -> Details {
  Details { name: ingredient.name, kind: ingredient.kind, extra_price: ingredient.extra_price }
}

export mutation add(
  _: Staff,
  edit db: State,
  edit tx: Tx,
  details: Details,
  on_hand: Portions,
) -> Text {
  Details { name, kind, extra_price } = details
  id = tx.new_id()
  check_name_is_free(db, id, name)
  db.ingredients.insert(id, Ingredient { name, kind, extra_price, on_hand })
  id
}

fn check_name_is_free(db: State, id: Str, name: Str) {
  (other_id, other) = db.ingredients.find(it => it.name, unicode.name_key(name)) else return
  if other_id != id {
    fail calls.invalid("The pantry already has {other.name}.", field: "name")
  }
}
