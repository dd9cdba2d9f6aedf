// Staff tick trays and search the pantry, and then throw out leftovers. These use the sample deli.
import test_tabs { BrowserTab, css }
import server/scenarios { TestClient, anonymous, wait }
import ./account { joined }
import ./checkout { click_all }
import ./main { play }
import ./menu
import ./pantry { tray_named }
import ./sample { open_sample_deli }
import ./small_deli { menu_line, ordering }

with scenarios, test_tabs

const search = "Find an ingredient"
const throw_out = "Throw out leftovers"

fn asks(tab: BrowserTab, total: Str, trays: Str) -> Bool {
  tab.is_visible("Throw out {total}?")
    and tab.is_visible("{trays}. Waiting tickets keep what they hold.")
}

fn counts(staff: TestClient, name: Str) -> (Int, Int) {
  tray = tray_named(staff, name)
  (tray.on_hand, tray.held)
}

fn sold_out() -> List<Text> {
  today = anonymous().send(Server.menu.today())
  today.sandwiches.filter(it => today.stock.offer(it).count == 0).map(it => Text(it.name))
}

test "a ticked tray is thrown out even if a search hides it" {
  play(() => {
    staff = open_sample_deli()
    _ = joined("ann").send(ordering([menu_line("Tuna Melt")]))
    tab = staff.open_tab("/pantry")
    tab.click("Select Tuna salad")
    tab.type(search, "ham")
    click_all(tab, ["Select Ham", throw_out])
    expect asks(tab, "22 portions", "15 of Ham and 7 of Tuna salad")
    tab.click("Throw out")
    expect counts(staff, "Ham") == (0, 0) and counts(staff, "Tuna salad") == (1, 1)
    expect sold_out() == ["Tuna Melt", "Green Goddess", "Ham & Swiss"]
    expect tab.is_disabled(throw_out)
  })
}

test "a tick lasts through a search, and through a question that's canceled" {
  play(() => {
    staff = open_sample_deli()
    tab = staff.open_tab("/pantry")
    tab.click("Select Tuna salad")
    tab.type(search, "ham")
    expect tab.is_enabled(throw_out)
    tab.click(throw_out)
    expect asks(tab, "8 portions", "8 of Tuna salad")
    tab.click("Cancel")
    tab.type(search, "")
    expect tab.is_checked("Select Tuna salad") and counts(staff, "Tuna salad") == (8, 0)
  })
}
