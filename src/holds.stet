// Setting portions aside for orders. Nothing else changes what an ingredient has `held`.
import calls
import ../share/lines { Tally }
import ./state { Ingredient, Ingredients }

// Sets all of these portions aside, or else fails and says what's short.
pub fn hold(edit ingredients: Ingredients, portions: Tally) {
  // The rules would all be kept if every order were refused, so this says exactly when one is.
  claim succeeds == every id, needed in portions {
    (old ingredients).row(id) is some(ingredient) and ingredient.held + needed <= ingredient.on_hand
  }

  claim if succeeds {
    every id: Text {
      has_moved(old ingredients, ingredients, id, portions.get(id) else 0, 0)
    }
  }

  for id, needed in portions {
    invariant every other: Text {
      so_far = if _rest.has(other) { 0 } else { portions.get(other) else 0 }
      has_moved(old ingredients, ingredients, other, so_far, 0)
    }

    var ingredient = ingredients.get(id) else panic("what's on the menu is in the pantry")
    if needed > ingredient.free() { fail calls.invalid(shortage(ingredient, needed)) }
    ingredient.held += needed
    ingredients.put(id, ingredient)
  }
}

// Frees the portions that an order held, for others to order.
pub fn release(edit ingredients: Ingredients, portions: Tally) {
  claim every id: Text {
    has_moved(old ingredients, ingredients, id, -(portions.get(id) else 0), 0)
  }

  for id, count in portions {
    invariant every other: Text {
      so_far = if _rest.has(other) { 0 } else { portions.get(other) else 0 }
      has_moved(old ingredients, ingredients, other, -so_far, 0)
    }

    var ingredient = ingredients.get(id) else panic("an order only holds what's in the pantry")
    ingredient.held -= count
    ingredients.put(id, ingredient)
  }
}

// Takes the portions that an order held out of their trays.
pub fn use_up(edit ingredients: Ingredients, portions: Tally) {
  claim every id: Text {
    used = portions.get(id) else 0
    has_moved(old ingredients, ingredients, id, -used, -used)
  }

  for id, count in portions {
    invariant every other: Text {
      so_far = if _rest.has(other) { 0 } else { portions.get(other) else 0 }
      has_moved(old ingredients, ingredients, other, -so_far, -so_far)
    }

    var ingredient = ingredients.get(id) else panic("an order only holds what's in the pantry")
    ingredient.held -= count
    ingredient.on_hand -= count
    ingredients.put(id, ingredient)
  }
}

// Whether an ingredient's two counts have gone up by this much, and the rest of it is the same.
pub spec fn has_moved(
  before: Ingredients,
  after: Ingredients,
  id: Str,
  held: Int,
  on_hand: Int,
) -> Bool {
  match (before.row(id), after.row(id)) {
    (some(was), some(now)) => now.held == was.held + held
      and now.on_hand == was.on_hand + on_hand
      and (now.name, now.kind, now.extra_price) == (was.name, was.kind, was.extra_price)
    (none, none) => held == 0
    else => false
  }
}

fn shortage(ingredient: Ingredient, needed: Int) -> Text {
  reason = if ingredient.free() == 0 {
    "we've just run out of {ingredient.name}"
  } else {
    "that takes {needed} portions of {ingredient.name}, and we're down to {ingredient.free()}"
  }

  "Sorry, {reason}. Nothing has been ordered."
}
