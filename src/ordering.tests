// Customers use the page to fill a bag, order it, and follow their order.
import json
import test_tabs { BrowserTab, css, open_tab }
import server/scenarios { TestClient, becomes_true, wait }
import ./account { joined }
import ./helpers/delis { open_small_deli }
import ./helpers/requests { change_recipe, menu_line, ordering }
import ./helpers/tabs { bag_in, click_all, menu_counts, order_news, texts_become }
import ./kitchen
import ./main { play }
import ./orders

with scenarios, test_tabs

const problems = css("#bag .problem")

test "a bag adds up, lasts through a reload, and comes off the counts without holding anything" {
  play(() => {
    deli = open_small_deli()
    tab = open_tab("/")
    click_all(tab, ["Add Ham and Swiss", "Add Ham Deluxe", "Add Ham and Swiss"])
    tab.click("Add Ham Deluxe without Avocado")
    tab.reload()
    expect bag_in(tab)
      == ["2 × Ham and Swiss", "1 × Ham Deluxe", "1 × Ham Deluxe, No Avocado", "$35.00"]
    expect tab.texts(css("#bag .number")) == ["$16.00", "$9.50", "$9.50"]
    expect texts_become(tab, menu_counts, [
      "None after your bag",
      "1 left without Avocado",
      "None after your bag",
    ])
    expect deli.free() == [10, 8, 7, 4, 1]

    tab.click("Remove Ham and Swiss")
    expect texts_become(tab, menu_counts, [
      "2 left",
      "5 left without Avocado",
      "None after your bag",
    ])
  })
}

test "a bag says which lines have run out, changed or left the menu" {
  play(() => {
    deli = open_small_deli()
    tab = open_tab("/")
    click_all(tab, ["Add Ham and Swiss", "Add Green Melt"])
    _ = joined("bo").send(ordering([menu_line("Ham Deluxe")]))
    expect texts_become(tab, problems, ["There's no longer enough Avocado for this."])

    change_recipe(deli.staff, "Ham and Swiss", it => it.price = 9)
    change_recipe(deli.staff, "Green Melt", it => it.is_listed = false)
    expect texts_become(tab, problems, [
      "Its recipe or price has changed since you chose it.",
      "This has left the menu.",
    ])
  })
}

test "a line is short if what's left after the earlier lines won't make all of it" {
  play(() => {
    deli = open_small_deli()
    tab = open_tab("/")
    for label in ["Add Ham Deluxe", "Add Ham and Swiss", "Add Ham and Swiss"] {
      tab.click(label)
      wait(1s)
    }

    tab.resize(390, 800)
    expect tab.texts(css(".to-bag span")) == ["Your bag: 3 sandwiches", "$25.50"]

    // This leaves four portions of ham, and the bag needs five.
    _ = joined("bo").send(ordering([menu_line("Ham Deluxe", 3, [(deli.avocado, :off)])]))
    expect texts_become(tab, problems, ["There's no longer enough Ham for this."])
  })
}

test "the count, the price and the picture follow each filling that's left off or doubled" {
  play(() => {
    _ = open_small_deli()
    tab = open_tab("/")
    tab.click("Customize Ham and Swiss")
    expect tab.is_visible("We can make 3 this way.")
    expect tab.texts(css("dialog small")) == ["Double for $2.50", "Double for $0.75"]
    tab.click("Ham: Double")
    expect tab.is_visible("We can make 1 this way.") and tab.is_disabled("One more")
    expect tab.is_enabled("Add · $10.50") and tab.count(css("dialog [data-kind=ham]")) == 4

    click_all(tab, ["Ham: None", "Swiss: Double", "One more"])
    expect tab.is_visible("We can make 2 this way.")
    tab.click("Ham: Double")
    expect tab.is_disabled("Add · $22.50")
    tab.click("Ham: None")
    tab.click("Add · $17.50")
    expect bag_in(tab) == ["2 × Ham and Swiss, No Ham, Double Swiss", "$17.50"]
  })
}

test "a line that's being changed isn't counted against itself" {
  play(() => {
    _ = open_small_deli()
    tab = open_tab("/")
    tab.click("Add Green Melt")
    tab.click("Change Green Melt")
    expect tab.is_visible("We can make 1 this way.") and tab.is_disabled("Avocado: Double")
    tab.click("Swiss: Double")
    tab.click("Update · $8.00")
    expect bag_in(tab) == ["1 × Green Melt, Double Swiss", "$8.00"]
  })
}

test "the customizer counts what's left after the rest of the bag" {
  play(() => {
    _ = open_small_deli()
    tab = open_tab("/")
    click_all(tab, ["Add Ham and Swiss", "Customize Ham Deluxe", "Avocado: None"])
    expect tab.is_visible("We can make 5 this way.")
    tab.click("Add · $9.50")
    tab.click("Change Ham Deluxe")
    expect tab.is_visible("We can make 5 this way.")
  })
}

test "a filling that isn't optional is only left off if the customer says so" {
  play(() => {
    _ = open_small_deli()
    _ = joined("bo").send(ordering([menu_line("Ham Deluxe")]))
    tab = open_tab("/")
    expect not tab.is_visible("Add Green Melt")
    tab.click("Customize Green Melt")
    expect tab.has_text(css("dialog"), "There isn't enough Avocado.")
      and tab.is_disabled("Add · $7.25")
    tab.click("Avocado: None")
    expect tab.is_visible("We can make 4 this way.") and tab.is_enabled("Add · $7.25")
  })
}

test "a customer follows their order, and can't cancel once it's started" {
  play(() => {
    (deli, ann) = (open_small_deli(), joined("ann"))
    tab = ann.open_tab("/orders")
    expect tab.is_visible("You haven't ordered anything yet.")
    _ = ann.send(ordering([
      menu_line("Ham and Swiss", 2, [(deli.swiss, :double)]),
      menu_line("Ham Deluxe"),
    ]))
    expect texts_become(tab, order_news, [
      "Your portions are set aside. We'll make it as soon as we can.",
    ])
    expect tab.texts(css(".receipt :is(strong, .change, output)"))
      == ["2 × Ham and Swiss", "Double Swiss", "1 × Ham Deluxe", "$27.00"]

    deli.staff.send(Server.kitchen.advance(1, :making))
    expect texts_become(tab, order_news, ["We're making it now."])
      and not tab.is_visible("Cancel order #1")
    expect tab.texts(css(".reached")) == ["Waiting", "Being made"]
    deli.staff.send(Server.kitchen.advance(1, :ready))
    expect texts_become(tab, order_news, ["It's ready! Pay at the counter, under the name Pat."])
    expect tab.title() == "Your order is ready!"
  })
}

test "a customer cancels an order, but is told if the kitchen got there first" {
  play(() => {
    (deli, ann) = (open_small_deli(), joined("ann"))
    for name in ["Ham and Swiss", "Ham Deluxe"] { _ = ann.send(ordering([menu_line(name)])) }
    tab = ann.open_tab("/orders")
    tab.click("Cancel order #1")
    tab.click("Cancel it")
    expect tab.is_visible("You canceled this order.")

    tab.click("Cancel order #2")
    tab.set_network(:late_request(2s))
    tab.click("Cancel it")
    deli.staff.send(Server.kitchen.advance(2, :making))
    expect becomes_true(5s, () => tab.has_text(css("body"), "We've already started order #2"))
    expect deli.free() == [10, 7, 6, 4, 0]
  })
}

test "a customer who is still deciding when the kitchen starts is told that it's too late" {
  play(() => {
    (deli, ann) = (open_small_deli(), joined("ann"))
    _ = ann.send(ordering([menu_line("Ham Deluxe")]))
    tab = ann.open_tab("/orders")
    tab.click("Cancel order #1")
    deli.staff.send(Server.kitchen.advance(1, :making))
    expect texts_become(tab, order_news, ["We're making it now."])
      and not tab.is_visible("Cancel it")
    expect tab.has_text(css("body"), "This page changed before you could answer")
  })
}

test "older orders are on a second page" {
  play(() => {
    (_, ann) = (open_small_deli(), joined("ann"))
    for _ in 0..22 {
      ann.send(Server.orders.cancel(ann.send(ordering([menu_line("Ham Deluxe")]))))
    }

    tab = ann.open_tab("/orders")
    expect tab.texts(css("h2"))[0] == "Order #22"
    tab.click("Older orders")
    expect tab.texts(css("h2")) == ["Order #2", "Order #1"]
  })
}

test "updating a stale line shows the new bread and price, and keeps the choices" {
  play(() => {
    deli = open_small_deli()
    tab = open_tab("/")
    click_all(tab, ["Customize Ham and Swiss", "Swiss: None", "Add · $8.00"])
    change_recipe(deli.staff, "Ham and Swiss", it => {
      it.bread_id = deli.roll
      it.price = 9
    })

    wait(3s)
    tab.click("Change Ham and Swiss")
    expect tab.is_visible("On Roll")
    tab.click("Update · $9.00")
    expect bag_in(tab) == ["1 × Ham and Swiss, No Swiss", "$9.00"]
      and texts_become(tab, problems, [])
  })
}

test "a bag that's full says so, and stays as it was" {
  play(() => {
    _ = open_small_deli()
    tab = open_tab("/")
    full = json.fill(`{"id": "full", "lines": ?}`, List.filled(20, menu_line("Green Melt")))
    tab.store(:device, "bag", full)
    tab.click("Add Ham Deluxe without Avocado")
    expect tab.has_text(css("body"), "Your bag is full.") and tab.count(css("#bag strong")) == 20
  })
}

// Gives a tab that shows a Ham and Swiss in its bag. It was asleep, as a phone's tab can be, while
// another one emptied the bag and added a Ham Deluxe.
fn tab_that_slept(customer: TestClient) -> BrowserTab {
  tab = customer.open_tab("/")
  tab.click("Add Ham Deluxe")
  newer_bag = tab.stored(:device, "bag")
  click_all(tab, ["Remove Ham Deluxe", "Add Ham and Swiss"])
  tab.store(:device, "bag", newer_bag, is_heard: false)
  tab
}

table LateStep | presses: List<Text>                        | bag_after: List<Text> {
  add          | ["Add Green Melt"]                         | ["1 × Ham Deluxe", "1 × Green Melt"]
  remove       | ["Remove Ham and Swiss"]                   | ["1 × Ham Deluxe"]
  change       | ["Change Ham and Swiss", "Update · $8.00"] | ["1 × Ham Deluxe", "1 × Ham and Swiss"]
  order        | ["Check out", "Place order"]               | ["1 × Ham Deluxe"]
}

test "a tab that missed a change to the bag doesn't undo it" (step: LateStep) {
  play(() => {
    _ = open_small_deli()
    tab = tab_that_slept(joined("ann"))
    click_all(tab, step.presses)
    tab.visit("/")
    expect tab.texts(css("#bag strong")) == step.bag_after
  })
}
