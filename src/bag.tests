// Customers fill a bag and change it. bag_when_ordered.tests has what an order then does to it.
import json
import test_tabs { BrowserTab, css, open_tab }
import server/scenarios { TestClient, wait }
import ./account { joined }
import ./helpers/delis { open_sample_deli, open_small_deli }
import ./helpers/requests { change_recipe, menu_line, ordering, tray_named }
import ./helpers/tabs { bag_in, click_all, is_bag_empty, menu_card, menu_counts, texts_become }
import ./main { play }
import ./pantry

with scenarios, test_tabs

const problems = css("#bag .problem")

test "a bag adds up, lasts through a reload, and comes off the counts without holding anything" {
  play(() => {
    deli = open_small_deli()
    tab = open_tab("/")
    click_all(tab, ["Add Ham and Swiss", "Add Ham Deluxe", "Add Ham and Swiss"])
    tab.click("Add Ham Deluxe without Avocado")
    tab.reload()
    expect bag_in(tab)
      == ["2 × Ham and Swiss", "1 × Ham Deluxe", "1 × Ham Deluxe, No Avocado", "$35.00"]
    expect tab.texts(css("#bag .number")) == ["$16.00", "$9.50", "$9.50"]
    expect texts_become(tab, menu_counts, [
      "None after your bag",
      "1 left without Avocado",
      "None after your bag",
    ])
    expect deli.free() == [10, 8, 7, 4, 1]

    tab.click("Remove Ham and Swiss")
    expect texts_become(tab, menu_counts, [
      "2 left",
      "5 left without Avocado",
      "None after your bag",
    ])
  })
}

test "a bag says which lines have run out, changed or left the menu" {
  play(() => {
    deli = open_small_deli()
    tab = open_tab("/")
    click_all(tab, ["Add Ham and Swiss", "Add Green Melt"])
    _ = joined("bo").send(ordering([menu_line("Ham Deluxe")]))
    expect texts_become(tab, problems, ["There's no longer enough Avocado for this."])

    change_recipe(deli.staff, "Ham and Swiss", it => it.price = 9)
    change_recipe(deli.staff, "Green Melt", it => it.is_listed = false)
    expect texts_become(tab, problems, [
      "Its recipe or price has changed since you chose it.",
      "This has left the menu.",
    ])
  })
}

test "a line in the bag is short if what's left after the earlier lines won't make all of it" {
  play(() => {
    deli = open_small_deli()
    tab = open_tab("/")
    for label in ["Add Ham Deluxe", "Add Ham and Swiss", "Add Ham and Swiss"] {
      tab.click(label)
      wait(1s)
    }

    tab.resize(390, 800)
    expect tab.texts(css(".to-bag span")) == ["Your bag: 3 sandwiches", "$25.50"]

    // This leaves four portions of ham, and the bag needs five.
    _ = joined("bo").send(ordering([menu_line("Ham Deluxe", 3, [(deli.avocado, :off)])]))
    expect texts_become(tab, problems, ["There's no longer enough Ham for this."])
  })
}

test "updating a stale line shows the new bread and price, and keeps the choices" {
  play(() => {
    deli = open_small_deli()
    tab = open_tab("/")
    click_all(tab, ["Customize Ham and Swiss", "Swiss: None", "Add · $8.00"])
    change_recipe(deli.staff, "Ham and Swiss", it => {
      it.bread_id = deli.roll
      it.price = 9
    })

    wait(3s)
    tab.click("Change Ham and Swiss")
    expect tab.is_visible("On Roll")
    tab.click("Update · $9.00")
    expect bag_in(tab) == ["1 × Ham and Swiss, No Swiss", "$9.00"]
      and texts_become(tab, problems, [])
  })
}

test "a line takes 20 of a sandwich, the next starts another, and both are ordered" {
  play(() => {
    staff = open_sample_deli()
    for (name, portions) in [("Ciabatta", 20), ("Tomato", 20), ("Basil", 20), ("Mozzarella", 40)] {
      staff.send(Server.pantry.add_batch(tray_named(staff, name).id, portions))
    }

    tab = joined("ann").open_tab("/")
    for _ in 0..21 { tab.click("Add Caprese") }
    expect bag_in(tab) == ["20 × Caprese", "1 × Caprese", "$231.00"]
    expect tab.texts(menu_card(4)) == ["4 left", "Caprese"]

    click_all(tab, ["Check out", "Place order", "Menu"])
    expect is_bag_empty(tab)
    expect ["Mozzarella", "Ciabatta", "Tomato", "Basil"].map(name => tray_named(staff, name).held)
      == [42, 21, 21, 21]
  })
}

test "a bag that's full says so, and stays as it was" {
  play(() => {
    _ = open_small_deli()
    tab = open_tab("/")
    full = json.fill(`{"id": "full", "lines": ?}`, List.filled(20, menu_line("Green Melt")))
    tab.store(:device, "bag", full)
    tab.click("Add Ham Deluxe without Avocado")
    expect tab.has_text(css("body"), "Your bag is full.") and tab.count(css("#bag strong")) == 20
  })
}

// Gives a tab that shows a Ham and Swiss in its bag. It was asleep, as a phone's tab can be, while
// another one emptied the bag and added a Ham Deluxe.
fn tab_that_slept(customer: TestClient) -> BrowserTab {
  tab = customer.open_tab("/")
  tab.click("Add Ham Deluxe")
  newer_bag = tab.stored(:device, "bag")
  click_all(tab, ["Remove Ham Deluxe", "Add Ham and Swiss"])
  tab.store(:device, "bag", newer_bag, is_heard: false)
  tab
}

table LateStep | presses: List<Text>                        | bag_after: List<Text> {
  add          | ["Add Green Melt"]                         | ["1 × Ham Deluxe", "1 × Green Melt"]
  remove       | ["Remove Ham and Swiss"]                   | ["1 × Ham Deluxe"]
  change       | ["Change Ham and Swiss", "Update · $8.00"] | ["1 × Ham Deluxe", "1 × Ham and Swiss"]
  order        | ["Check out", "Place order"]               | ["1 × Ham Deluxe"]
}

test "a tab that missed a change to the bag doesn't undo it" (step: LateStep) {
  play(() => {
    _ = open_small_deli()
    tab = tab_that_slept(joined("ann"))
    click_all(tab, step.presses)
    tab.visit("/")
    expect tab.texts(css("#bag strong")) == step.bag_after
  })
}
