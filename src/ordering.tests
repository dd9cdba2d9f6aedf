// Customers use the page to fill a bag, order it, and follow their order.
import test_tabs { BrowserTab, css, open_tab }
import server/scenarios { becomes_true }
import ./account { joined }
import ./main { play }
import ./menu { counts_become }
import ./recipes { change_recipe }
import ./small_deli { menu_line, open_deli, ordering }

with scenarios, test_tabs

fn bag_lines(tab: BrowserTab) -> List<Text> {
  tab.texts(css("#bag strong, #bag .change, #bag output"))
}

test "a bag adds up, lasts through a reload, and comes off the counts without holding anything" {
  play(() => {
    deli = open_deli()
    tab = open_tab("/")
    for label in ["Add Ham and Swiss", "Add Ham Deluxe", "Add Ham and Swiss"] { tab.click(label) }
    tab.click("Add Ham Deluxe without Avocado")
    tab.reload()
    expect bag_lines(tab)
      == ["2 × Ham and Swiss", "1 × Ham Deluxe", "1 × Ham Deluxe", "No Avocado", "$35.00"]
    expect tab.texts(css("#bag .number")) == ["$16.00", "$9.50", "$9.50"]
    expect counts_become(tab, [
      "None after your bag",
      "1 left without Avocado",
      "None after your bag",
    ])
    expect deli.free() == [10, 8, 7, 4, 1]

    tab.click("Remove Ham and Swiss")
    expect counts_become(tab, ["2 left", "5 left without Avocado", "None after your bag"])
  })
}

test "a bag says which lines have run out, changed or left the menu" {
  play(() => {
    deli = open_deli()
    tab = open_tab("/")
    for label in ["Add Ham and Swiss", "Add Green Melt"] { tab.click(label) }
    _ = joined("bo").send(ordering([menu_line("Ham Deluxe")]))
    expect problems_become(tab, ["There's no longer enough Avocado for this."])

    change_recipe(deli.staff, "Ham and Swiss", it => it.price = 9)
    change_recipe(deli.staff, "Green Melt", it => it.is_listed = false)
    expect problems_become(tab, [
      "Its recipe or price has changed since you chose it.",
      "This has left the menu.",
    ])
  })
}

fn problems_become(tab: BrowserTab, expected: List<Text>) -> Bool {
  becomes_true(3s, () => tab.texts(css("#bag .problem")) == expected)
}
