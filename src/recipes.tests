import server/scenarios { TestClient }
import ./main { play }
import ./pantry { tray_named }
import ./small_deli { open_deli }

with scenarios

pub fn card_named(staff: TestClient, name: Str) -> Card {
  everything = staff.send(Server.recipes.cards())
  copy (everything.first_where(it => it.recipe.name == name) else panic("there's no such recipe"))
}

pub fn change_recipe(staff: TestClient, name: Str, change: fn(edit Recipe)) {
  card = card_named(staff, name)
  var changed = copy card.recipe
  change(edit changed)
  _ = staff.send(Server.recipes.update(card.id, Edit.of(card.recipe, changed)))
}

fn names(staff: TestClient) -> List<Text> {
  staff.send(Server.recipes.cards()).map(card => Text(card.recipe.name))
}

test "a recipe needs a name of its own, bread for its bread, and fillings from the pantry" {
  play(() => {
    deli = open_deli()
    expect change_recipe(deli.staff, "Green Melt", it => it.name = "ham deluxe") fails e
      and e.message == "There's already a sandwich called Ham Deluxe."
    expect change_recipe(deli.staff, "Green Melt", it => it.bread_id = deli.ham) fails e
      and e.message.starts_with("Choose a bread and fillings")
    for id in [copy deli.roll, "nothing"] {
      expect change_recipe(deli.staff, "Green Melt", it => it.fillings = [Filling { id }]) fails e
        and e.message.starts_with("Choose a bread and fillings")
    }
  })
}

test "an ingredient that's in a recipe can't be removed, or turned into bread" {
  play(() => {
    deli = open_deli()
    ham = tray_named(deli.staff, "Ham")
    refusal = "First take Ham out of these recipes: Ham and Swiss, Ham Deluxe."
    expect deli.staff.send(Server.pantry.remove(Seen.of(ham))) fails e and e.message == refusal
    as_bread = Edit.of(ham.details, pantry.Details { ..ham.details, kind: :roll })
    expect deli.staff.send(Server.pantry.update(ham.id, as_bread)) fails e and e.message == refusal
  })
}

test "staff put the menu in order, and can't delete a recipe that changed unseen" {
  play(() => {
    staff = open_deli().staff
    (deluxe, melt) = (card_named(staff, "Ham Deluxe"), card_named(staff, "Green Melt"))
    staff.send(Server.recipes.move(melt.id, deluxe.id))
    expect names(staff) == ["Ham and Swiss", "Green Melt", "Ham Deluxe"]
    staff.send(Server.recipes.move(melt.id, none))
    expect names(staff) == ["Ham and Swiss", "Ham Deluxe", "Green Melt"]

    change_recipe(staff, "Green Melt", it => it.price = 9)
    expect staff.send(Server.recipes.delete(Seen.of(melt))) fails e
      and e.code == "changed_elsewhere"
    staff.send(Server.recipes.delete(Seen.of(deluxe)))
    expect names(staff) == ["Ham and Swiss", "Green Melt"]
  })
}
