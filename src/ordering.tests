// Customers use the page to fill a bag, order it, and follow their order.
import test_tabs { BrowserTab, css, open_tab }
import server/scenarios { becomes_true }
import ./account { joined }
import ./main { play }
import ./menu { counts_become }
import ./recipes { change_recipe }
import ./small_deli { menu_line, open_deli, ordering }

with scenarios, test_tabs

fn bag_lines(tab: BrowserTab) -> List<Text> {
  tab.texts(css("#bag strong, #bag .change, #bag output"))
}

test "a bag adds up, lasts through a reload, and comes off the counts without holding anything" {
  play(() => {
    deli = open_deli()
    tab = open_tab("/")
    for label in ["Add Ham and Swiss", "Add Ham Deluxe", "Add Ham and Swiss"] { tab.click(label) }
    tab.click("Add Ham Deluxe without Avocado")
    tab.reload()
    expect bag_lines(tab)
      == ["2 × Ham and Swiss", "1 × Ham Deluxe", "1 × Ham Deluxe", "No Avocado", "$35.00"]
    expect tab.texts(css("#bag .number")) == ["$16.00", "$9.50", "$9.50"]
    expect counts_become(tab, [
      "None after your bag",
      "1 left without Avocado",
      "None after your bag",
    ])
    expect deli.free() == [10, 8, 7, 4, 1]

    tab.click("Remove Ham and Swiss")
    expect counts_become(tab, ["2 left", "5 left without Avocado", "None after your bag"])
  })
}

test "a bag says which lines have run out, changed or left the menu" {
  play(() => {
    deli = open_deli()
    tab = open_tab("/")
    for label in ["Add Ham and Swiss", "Add Green Melt"] { tab.click(label) }
    _ = joined("bo").send(ordering([menu_line("Ham Deluxe")]))
    expect problems_become(tab, ["There's no longer enough Avocado for this."])

    change_recipe(deli.staff, "Ham and Swiss", it => it.price = 9)
    change_recipe(deli.staff, "Green Melt", it => it.is_listed = false)
    expect problems_become(tab, [
      "Its recipe or price has changed since you chose it.",
      "This has left the menu.",
    ])
  })
}

fn problems_become(tab: BrowserTab, expected: List<Text>) -> Bool {
  becomes_true(3s, () => tab.texts(css("#bag .problem")) == expected)
}

test "the count, the price and the picture follow each filling that's left off or doubled" {
  play(() => {
    _ = open_deli()
    tab = open_tab("/")
    tab.click("Customize Ham and Swiss")
    expect tab.is_visible("We can make 3 this way.")
    tab.click("Ham: Double")
    expect tab.is_visible("We can make 1 this way.") and tab.is_disabled("One more")
    expect tab.is_enabled("Add · $10.50") and tab.count(css("dialog [data-kind=ham]")) == 4

    for label in ["Ham: None", "Swiss: Double", "One more"] { tab.click(label) }
    expect tab.is_visible("We can make 2 this way.")
    tab.click("Ham: Double")
    expect tab.is_disabled("Add · $22.50")
    tab.click("Ham: None")
    tab.click("Add · $17.50")
    expect bag_lines(tab) == ["2 × Ham and Swiss", "No Ham", "Double Swiss", "$17.50"]
  })
}

test "a line that's being changed isn't counted against itself" {
  play(() => {
    _ = open_deli()
    tab = open_tab("/")
    tab.click("Add Green Melt")
    tab.click("Change Green Melt")
    expect tab.is_visible("We can make 1 this way.") and tab.is_disabled("Avocado: Double")
    tab.click("Swiss: Double")
    tab.click("Update · $8.00")
    expect bag_lines(tab) == ["1 × Green Melt", "Double Swiss", "$8.00"]
  })
}

test "a filling that isn't optional is only left off if the customer says so" {
  play(() => {
    _ = open_deli()
    _ = joined("bo").send(ordering([menu_line("Ham Deluxe")]))
    tab = open_tab("/")
    expect not tab.is_visible("Add Green Melt")
    tab.click("Customize Green Melt")
    expect tab.has_text(css("dialog"), "There isn't enough Avocado.")
      and tab.is_disabled("Add · $7.25")
    tab.click("Avocado: None")
    expect tab.is_visible("We can make 4 this way.") and tab.is_enabled("Add · $7.25")
  })
}
