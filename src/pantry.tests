// Staff keep the pantry. leftovers.tests has ticking trays and throwing them out.
import tasks
import test_tabs { BrowserTab, css }
import server/scenarios { TestClient }
import ./account { joined, signed_in }
import ./helpers/delis { open_small_deli }
import ./helpers/requests { card_named, change_recipe, menu_line, ordering, tray_named }
import ./kitchen
import ./main { play }
import ./recipes

with scenarios

fn add_by_form(tab: BrowserTab, name: Str, portions: Str) {
  tab.click("New ingredient")
  tab.type("Name", name)
  tab.type("Kind", "Dark loaf")
  tab.type("Portions prepared", portions)
  tab.click("Add to pantry")
}

test "an ingredient can't be removed while a recipe has it, even one that's off the menu" {
  play(() => {
    deli = open_small_deli()
    change_recipe(deli.staff, "Ham Deluxe", it => it.is_listed = false)
    roll = tray_named(deli.staff, "Roll")
    expect deli.staff.send(Server.pantry.remove(Seen.of(roll))) fails e
      and e.message == "First take Roll out of these recipes: Ham Deluxe."
  })
}

test "an ingredient that a ticket holds can't be removed, even after its recipe has gone" {
  play(() => {
    deli = open_small_deli()
    number = joined("ann").send(ordering([menu_line("Ham Deluxe")]))
    deli.staff.send(Server.recipes.delete(Seen.of(card_named(deli.staff, "Ham Deluxe"))))
    roll = tray_named(deli.staff, "Roll")
    expect deli.staff.send(Server.pantry.remove(Seen.of(roll))) fails e
      and e.message.starts_with("Waiting tickets hold 1 portion of Roll.")
    deli.staff.send(Server.kitchen.advance(number, :making))
  })
}

test "staff add an ingredient to an empty pantry" with test_tabs {
  play(() => {
    tab = signed_in("admin").open_tab("/pantry")
    expect tab.has_text(css("main"), "The pantry is empty")
    add_by_form(tab, "Rye", "12")
    expect tab.texts(css("tbody strong")) == ["Rye"]
    expect tab.texts(css("td.on-hand")) == ["12"]
  })
}

test "a second ingredient can't take a name that differs only in case" with test_tabs {
  play(() => {
    tab = signed_in("admin").open_tab("/pantry")
    add_by_form(tab, "Rye", "12")
    add_by_form(tab, " RYE", "3")
    expect tab.is_visible("The pantry already has Rye.")
  })
}

test "a count below zero is explained" with test_tabs {
  play(() => {
    tab = signed_in("admin").open_tab("/pantry")
    add_by_form(tab, "Rye", "-1")
    expect tab.is_visible("Enter a whole number from 0 to 9,999.")
  })
}

fn add_rye(staff: TestClient) -> Text {
  staff.send(Server.pantry.add(Details { name: "Rye", kind: :dark_loaf }, 12))
}

test "staff add a batch, correct the count, rename an ingredient and remove it" with test_tabs {
  play(() => {
    tab = signed_in("admin").open_tab("/pantry")
    add_by_form(tab, "Rye", "12")
    tab.type("New portions of Rye", "5")
    tab.click("Add to Rye")
    expect tab.texts(css("td.on-hand")) == ["17"] and tab.value("New portions of Rye") == ""

    tab.click("More for Rye")
    tab.click("Correct the count")
    tab.type("Portions on hand", "4")
    tab.click("Save")
    expect tab.texts(css("td.on-hand")) == ["4"]

    tab.click("More for Rye")
    tab.click("Edit")
    tab.type("Name", "Dark rye")
    tab.click("Save")
    expect tab.texts(css("tbody strong")) == ["Dark rye"] and tab.texts(css("td.on-hand")) == ["4"]

    tab.click("More for Dark rye")
    tab.click("Remove")
    tab.click("Remove it")
    expect tab.has_text(css("main"), "The pantry is empty")
  })
}

test "batches that are entered at the same time all count" {
  play(() => {
    admin = signed_in("admin")
    rye = add_rye(admin)
    _ = tasks.map_index(4, _ => admin.post_call(Server.pantry.add_batch(rye, 3)))
    expect tray_named(admin, "Rye").on_hand == 24
    expect admin.send(Server.pantry.add_batch(rye, 9_976)) fails e
      and e.message == "That would make more than 9,999 portions."
  })
}

test "staff can't count fewer portions than orders hold" {
  play(() => {
    deli = open_small_deli()
    _ = joined("ann").send(ordering([menu_line("Ham and Swiss")]))
    expect deli.staff.send(Server.pantry.recount(deli.ham, Edit<Portions>.of(7, 1))) fails e
      and e.message.starts_with("Waiting tickets hold 2 portions of Ham.")
    expect deli.staff.send(Server.pantry.recount(deli.ham, Edit<Portions>.of(7, 2))) == 2
    expect deli.free() == [9, 8, 0, 3, 1]
  })
}

test "a screen that missed a batch can't recount over it, throw it out or remove it" {
  play(() => {
    admin = signed_in("admin")
    rye = add_rye(admin)
    seen = tray_named(admin, "Rye")
    admin.send(Server.pantry.add_batch(rye, 6))
    expect admin.send(Server.pantry.recount(rye, Edit<Portions>.of(12, 10))) fails e
      and e.code == "changed_elsewhere"
    expect admin.send(Server.pantry.discard_leftovers(Seen<List<Tray>>.of([seen]))) fails e
      and e.message.starts_with("A count has changed")
    expect admin.send(Server.pantry.remove(Seen.of(seen))) fails e and e.code == "changed_elsewhere"
    expect tray_named(admin, "Rye").on_hand == 18
  })
}

test "the pantry shows what's on hand, what's held and what's free" with test_tabs {
  play(() => {
    deli = open_small_deli()
    _ = joined("ann").send(ordering([menu_line("Ham and Swiss", 2)]))
    tab = deli.staff.open_tab("/pantry")
    expect tab.texts(css("tbody strong")) == ["Avocado", "Ham", "Roll", "Rye", "Swiss"]
    expect tab.texts(css("td.on-hand")) == ["1", "7", "8", "10", "4"]
    expect tab.texts(css("td.held")) == ["0", "4", "0", "2", "2"]
    expect tab.texts(css("td.free")) == ["1", "3", "8", "8", "2"]
  })
}
