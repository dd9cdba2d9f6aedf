// Staff change the recipes and their order. recipe_editor.tests has the form for one.
import test_tabs { css }
import server/scenarios { TestClient }
import ./helpers/delis { open_small_deli }
import ./helpers/requests { card_named, change_recipe, tray_named }
import ./main { play }
import ./pantry
import ./state { Filling }

with scenarios

fn names(staff: TestClient) -> List<Text> {
  staff.send(Server.recipes.cards()).map(card => Text(card.recipe.name))
}

test "a recipe needs a name of its own, bread for its bread, and fillings from the pantry" {
  play(() => {
    deli = open_small_deli()
    expect change_recipe(deli.staff, "Green Melt", it => it.name = "ham deluxe") fails e
      and e.message == "There's already a sandwich called Ham Deluxe."
    expect change_recipe(deli.staff, "Green Melt", it => it.bread_id = deli.ham) fails e
      and e.message.starts_with("Choose a bread and fillings")
    for id in [copy deli.roll, "nothing"] {
      expect change_recipe(deli.staff, "Green Melt", it => it.fillings = [Filling { id }]) fails e
        and e.message.starts_with("Choose a bread and fillings")
    }
  })
}

test "an ingredient that's in a recipe can't be removed, or turned into bread" {
  play(() => {
    deli = open_small_deli()
    ham = tray_named(deli.staff, "Ham")
    refusal = "First take Ham out of these recipes: Ham and Swiss, Ham Deluxe."
    expect deli.staff.send(Server.pantry.remove(Seen.of(ham))) fails e and e.message == refusal
    as_bread = Edit.of(ham.details, pantry.Details { ..ham.details, kind: :roll })
    expect deli.staff.send(Server.pantry.update(ham.id, as_bread)) fails e and e.message == refusal
  })
}

test "staff put the menu in order, and can't delete a recipe that changed unseen" {
  play(() => {
    staff = open_small_deli().staff
    (deluxe, melt) = (card_named(staff, "Ham Deluxe"), card_named(staff, "Green Melt"))
    staff.send(Server.recipes.move(melt.id, deluxe.id))
    expect names(staff) == ["Ham and Swiss", "Green Melt", "Ham Deluxe"]
    staff.send(Server.recipes.move(melt.id, none))
    expect names(staff) == ["Ham and Swiss", "Ham Deluxe", "Green Melt"]

    change_recipe(staff, "Green Melt", it => it.price = 9)
    expect staff.send(Server.recipes.delete(Seen.of(melt))) fails e
      and e.code == "changed_elsewhere"
    staff.send(Server.recipes.delete(Seen.of(deluxe)))
    expect names(staff) == ["Ham and Swiss", "Green Melt"]
  })
}

test "a sandwich that's dropped in front of one that has gone stays where it was" {
  play(() => {
    staff = open_small_deli().staff
    (first, deluxe) = (card_named(staff, "Ham and Swiss"), card_named(staff, "Ham Deluxe"))
    staff.send(Server.recipes.delete(Seen.of(first)))
    reply = staff.post_call(Server.recipes.move(deluxe.id, first.id))
    expect names(staff) == ["Ham Deluxe", "Green Melt"]
    expect reply.contains("The menu has changed, so nothing was moved.")
  })
}

// ## Through the page

test "staff edit a recipe, take it off the menu, and delete it" with test_tabs {
  play(() => {
    staff = open_small_deli().staff
    tab = staff.open_tab("/recipes")
    tab.click("Edit Ham and Swiss")
    tab.click("Remove Ham")
    tab.click("Swiss is optional")
    tab.click("Save")
    expect tab.texts(css(".recipe p"))[0] == "Rye, Swiss"

    tab.click("Ham and Swiss is on the menu")
    expect not card_named(staff, "Ham and Swiss").recipe.is_listed
    tab.click("Delete Ham and Swiss")
    tab.click("Delete")
    expect names(staff) == ["Ham Deluxe", "Green Melt"]
  })
}

test "staff move a sandwich down the menu" with test_tabs {
  play(() => {
    staff = open_small_deli().staff
    tab = staff.open_tab("/recipes")
    tab.press_in("Move Ham and Swiss", "space")
    tab.press("down")
    tab.press("space")
    expect names(staff) == ["Ham Deluxe", "Ham and Swiss", "Green Melt"]
  })
}
