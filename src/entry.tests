// What becomes of the checkout's name, time and note when an order goes in. These use the sample
// deli, open from 11:00 AM to 2:00 PM.
import test_server { every_time }
import test_tabs { BrowserTab, css }
import server/scenarios { TestClient, becomes_true, wait }
import ./account { joined }
import ./booking { monday }
import ./checkout { at_checkout, click_all }
import ./hours { set_hours }
import ./kitchen
import ./main { play }
import ./sample { open_sample_deli }

with scenarios, test_tabs

data Entered { name: Text = "ann", time: Text = "11:15 AM", note: Text = "" }

fn open_for_lunch() -> TestClient {
  staff = open_sample_deli()
  set_hours(staff)
  staff
}

fn shown(tab: BrowserTab) -> Entered {
  Entered {
    name: tab.value("Name to call out"),
    time: tab.texts(css(".times [aria-pressed=true]")).join(", "),
    note: tab.value("Note for the kitchen"),
  }
}

fn slips(staff: TestClient) -> List<(Text, Moment, Text)> {
  tickets = staff.send(Server.kitchen.open_tickets()).sorted_by(it => it.number)
  tickets.map(it => (it.name, it.due_at, it.note))
}

// The order stays on its way until `let_in`.
fn hold_up_order(tab: BrowserTab) {
  tab.set_network(:lost_request(every_time))
  tab.click("Place order")
}

fn let_in(tab: BrowserTab) {
  tab.set_network(:ok)
  expect becomes_true(20s, () => tab.address() == "/orders")
  wait(3s)
}

test "what's entered for the next order stays when an earlier one goes in" {
  play(() => {
    (staff, ann) = (open_for_lunch(), joined("ann"))
    (tab, second) = (at_checkout(ann, "Caprese"), ann.open_tab("/"))
    hold_up_order(tab)
    click_all(second, ["Add The Reuben", "Check out", "1:00 PM"])
    second.type("Name to call out", "Annie")
    second.type("Note for the kitchen", "Nut allergy")
    let_in(tab)
    expect second.texts(css("#bag strong")) == ["1 × The Reuben"]
    expect shown(second) == Entered { name: "Annie", time: "1:00 PM", note: "Nut allergy" }

    second.click("Place order")
    expect slips(staff) == [("ann", monday("11:15"), ""), ("Annie", monday("13:00"), "Nut allergy")]
    click_all(second, ["Menu", "Add Caprese", "Check out"])
    expect shown(second) == Entered {}
  })
}

test "an order's own time and note stay for what it leaves in the bag" {
  play(() => {
    (staff, ann) = (open_for_lunch(), joined("ann"))
    (tab, second) = (at_checkout(ann, "Caprese"), ann.open_tab("/"))
    tab.click("12:00 PM")
    tab.type("Note for the kitchen", "Nut allergy")
    hold_up_order(tab)
    click_all(second, ["Add The Reuben", "Check out"])
    let_in(tab)
    expect slips(staff) == [("ann", monday("12:00"), "Nut allergy")]
    expect shown(second) == Entered { time: "12:00 PM", note: "Nut allergy" }
    second.reload()
    wait(3s)
    expect shown(second) == Entered { time: "12:00 PM", note: "Nut allergy" }
  })
}
