// What happens to the bag between Place order and the answer. These use the sample deli.
import test_tabs { BrowserTab, css }
import server/scenarios { TestClient, wait }
import ../share/lines { total }
import ./account { joined }
import ./checkout { at_checkout, click_all }
import ./main { play }
import ./sample { open_sample_deli }
import ./kitchen

with scenarios, test_tabs

const sending = "Sending your order…"

fn place_slowly(tab: BrowserTab) {
  tab.set_network(:late_request(8s))
  tab.click("Place order")
}

// Its lines and then its total, or nothing if it's empty.
fn bag_of(tab: BrowserTab) -> List<Text> { tab.texts(css("#bag :is(strong, output)")) }

fn on_the_board(staff: TestClient) -> List<Text> {
  staff.send(Server.kitchen.open_tickets()).map(ticket => {
    sandwiches = ticket.lines.map(line => "{line.quantity} {line.item.name}").join(", ")
    "#{ticket.number}: {sandwiches}, {total(ticket.lines)}"
  })
}

test "the checkout's bag is locked while its order is on the way, and is then emptied" {
  play(() => {
    (staff, tab) = (open_sample_deli(), joined("ann").open_tab("/"))
    click_all(tab, ["Add Caprese", "Add The Reuben", "Check out"])
    buttons = ["Change Caprese", "Remove Caprese", "Change The Reuben", "Remove The Reuben"]
    expect not tab.is_visible(sending) and buttons.all(label => tab.is_enabled(label))
    place_slowly(tab)
    expect tab.is_visible(sending) and buttons.all(label => tab.is_disabled(label))

    wait(10s)
    expect on_the_board(staff) == ["#1: 1 Caprese, 1 The Reuben, 25.00"]
    tab.click("Menu")
    expect tab.has_text(css("#bag"), "Nothing here yet.")
  })
}

test "what's added in a second tab stays in the bag, and what was ordered leaves it" {
  play(() => {
    (staff, ann) = (open_sample_deli(), joined("ann"))
    (tab, second) = (at_checkout(ann, "Caprese"), ann.open_tab("/"))
    place_slowly(tab)
    click_all(second, ["Add Caprese", "Add The Reuben"])
    expect on_the_board(staff).is_empty()

    wait(10s)
    expect on_the_board(staff) == ["#1: 1 Caprese, 11.00"]
    tab.click("Menu")
    rest: List<Text> = ["1 × Caprese", "1 × The Reuben", "$25.00"]
    expect bag_of(tab) == rest and bag_of(second) == rest
    tab.reload()
    second.reload()
    wait(3s)
    expect bag_of(tab) == rest and bag_of(second) == rest

    click_all(second, ["Check out", "Place order"])
    expect on_the_board(staff)[1..] == ["#2: 1 Caprese, 1 The Reuben, 25.00"]
    expect tab.has_text(css("#bag"), "Nothing here yet.")
  })
}

test "an order that's refused leaves the bag as it was, and free to be changed" {
  play(() => {
    (staff, tab) = (open_sample_deli(), at_checkout(joined("ann"), "Caprese"))
    place_slowly(tab)
    staff.send(Server.kitchen.set_open(false))
    wait(10s)
    expect tab.is_visible("Sorry, we've stopped taking orders for now.")
    expect bag_of(tab) == ["1 × Caprese", "$11.00"] and not tab.is_visible(sending)
    tab.click("Remove Caprese")
    expect tab.has_text(css("#bag"), "Nothing here yet.") and on_the_board(staff).is_empty()
  })
}
