// What happens to the bag between Place order and the answer.
import json
import test_server { every_time }
import test_tabs { BrowserTab, css, open_tab }
import server/scenarios { TestClient, becomes_true, wait }
import ../share/lines { total }
import ./account { joined, sign_in_by_form }
import ./helpers/delis { open_sample_deli, open_small_deli }
import ./helpers/requests { menu_line }
import ./helpers/tabs { at_checkout, bag_in, click_all, hold_up_order, is_bag_empty }
import ./kitchen
import ./main { play }
import ./orders { Pickup }
import ./pantry

with scenarios, test_tabs

const sending = "Sending your order…"

fn place_slowly(tab: BrowserTab) {
  tab.set_network(:late_request(8s))
  tab.click("Place order")
}

fn on_the_board(staff: TestClient) -> List<Text> {
  staff.send(Server.kitchen.open_tickets()).map(ticket => {
    sandwiches = ticket.lines.map(line => "{line.quantity} {line.item.name}").join(", ")
    "#{ticket.number}: {sandwiches}, {total(ticket.lines)}"
  })
}

test "the checkout's bag is locked while its order is on the way, and is then emptied" {
  play(() => {
    (staff, tab) = (open_sample_deli(), joined("ann").open_tab("/"))
    click_all(tab, ["Add Caprese", "Add The Reuben", "Check out"])
    buttons = ["Change Caprese", "Remove Caprese", "Change The Reuben", "Remove The Reuben"]
    expect not tab.is_visible(sending) and buttons.all(label => tab.is_enabled(label))
    place_slowly(tab)
    expect tab.is_visible(sending) and buttons.all(label => tab.is_disabled(label))

    wait(10s)
    expect on_the_board(staff) == ["#1: 1 Caprese, 1 The Reuben, 25.00"]
    tab.click("Menu")
    expect is_bag_empty(tab)
  })
}

test "what's added in a second tab stays in the bag, and what was ordered leaves it" {
  play(() => {
    (staff, ann) = (open_sample_deli(), joined("ann"))
    (tab, second) = (at_checkout(ann, "Caprese"), ann.open_tab("/"))
    place_slowly(tab)
    click_all(second, ["Add Caprese", "Add The Reuben"])
    expect on_the_board(staff).is_empty()

    wait(10s)
    expect on_the_board(staff) == ["#1: 1 Caprese, 11.00"]
    tab.click("Menu")
    rest: List<Text> = ["1 × Caprese", "1 × The Reuben", "$25.00"]
    expect bag_in(tab) == rest and bag_in(second) == rest
    tab.reload()
    second.reload()
    wait(3s)
    expect bag_in(tab) == rest and bag_in(second) == rest

    click_all(second, ["Check out", "Place order"])
    expect on_the_board(staff)[1..] == ["#2: 1 Caprese, 1 The Reuben, 25.00"]
    expect is_bag_empty(tab)
  })
}

test "an order that's refused leaves the bag as it was, and free to be changed" {
  play(() => {
    (staff, tab) = (open_sample_deli(), at_checkout(joined("ann"), "Caprese"))
    place_slowly(tab)
    staff.send(Server.kitchen.set_open(false))
    wait(10s)
    expect tab.is_visible("Sorry, we've stopped taking orders for now.")
    expect bag_in(tab) == ["1 × Caprese", "$11.00"] and not tab.is_visible(sending)
    tab.click("Remove Caprese")
    expect is_bag_empty(tab) and on_the_board(staff).is_empty()
  })
}

test "a reload unlocks the bag, and takes nothing out for an order that never arrived" {
  play(() => {
    (staff, tab) = (open_sample_deli(), at_checkout(joined("ann"), "Caprese"))
    tab.set_allowed(:dialogs, true)
    hold_up_order(tab)
    tab.reload()
    tab.set_network(:ok)
    expect tab.is_enabled("Remove Caprese") and not tab.is_visible(sending)
    wait(1m)
    expect bag_in(tab) == ["1 × Caprese", "$11.00"] and on_the_board(staff).is_empty()

    tab.click("Place order")
    tab.click("Menu")
    expect is_bag_empty(tab)
    expect on_the_board(staff) == ["#1: 1 Caprese, 11.00"]
  })
}

test "if the page is reloaded before it hears that its order went in, the bag is still emptied" {
  play(() => {
    deli = open_small_deli()
    tab = at_checkout(joined("ann"), "Ham and Swiss")
    tab.set_allowed(:dialogs, true)
    tab.set_network(:lost_reply(9))
    tab.click("Place order")
    tab.set_network(:ok)
    tab.reload()
    expect becomes_true(5s, () => is_bag_empty(tab))
    expect deli.free() == [9, 8, 5, 3, 1]
  })
}

test "a bag that's changed while its order is on the way isn't taken for that order" {
  play(() => {
    (deli, ann) = (open_small_deli(), joined("ann"))
    (tab, second) = (at_checkout(ann, "Ham and Swiss"), ann.open_tab("/"))
    tab.set_network(:late_request(5s))
    tab.click("Place order")
    click_all(second, ["Change Ham and Swiss", "Swiss: Double", "Update · $8.75"])
    tab.set_network(:ok)
    wait(20s)
    expect tab.is_visible("Order #1") and deli.free() == [9, 8, 5, 3, 1]

    click_all(tab, ["Menu", "Check out", "Place order"])
    expect tab.is_visible("Order #2") and deli.free() == [8, 8, 3, 1, 1]
  })
}

test "a tab that slept through an order can send it again, but that takes nothing more out" {
  play(() => {
    (staff, ann) = (open_sample_deli(), joined("ann"))
    tab = at_checkout(ann, "Caprese")
    tab.set_network(:offline)

    // The tab that's awake is in another browser, so that the first doesn't hear what it stores.
    awake = open_tab("/sign-in", browser: "awake")
    sign_in_by_form(awake, "ann", "a-password")
    awake.store(:device, "bag", tab.stored(:device, "bag"))
    click_all(awake, ["Check out", "Place order", "Menu", "Add Caprese"])
    tab.store(:device, "bag", awake.stored(:device, "bag"), is_heard: false)

    tab.click("Place order")
    tab.set_network(:ok)
    expect becomes_true(20s, () => tab.address() == "/orders")
    tab.visit("/")
    expect bag_in(tab) == ["1 × Caprese", "$11.00"]
    expect on_the_board(staff) == ["#1: 1 Caprese, 11.00"]
  })
}

test "a bag that was saved with no record of being sent is emptied if it was ordered" {
  play(() => {
    (_, ann) = (open_sample_deli(), joined("ann"))
    (tab, lines) = (ann.open_tab("/"), [menu_line("Caprese")])
    tab.store(:device, "bag", json.fill(`{"id": "old", "lines": ?}`, lines[..]))
    expect bag_in(tab) == ["1 × Caprese", "$11.00"]
    _ = ann.send(Server.orders.place("old", lines, Pickup { name: "Ann" }))
    expect becomes_true(3s, () => is_bag_empty(tab))
  })
}

// ## Whatever happens on the way

table Choice    | shown: Str          | dollars: Int {
  caprese       | "Caprese"           | 11
  reuben        | "The Reuben"        | 14
  plain_caprese | "Caprese, No Basil" | 11
}

type Change = add(Choice) | remove(Choice)

// All but the last two go in. A tab that's reloaded or closed hasn't heard so by then.
type Fate = answered | reloaded | closed | all_tabs_closed | refused | never_sent

test "an order takes just its own sandwiches out of the bag, once, and only if it goes in" (
  changes: [Change; 3],
  fate: Fate,
) {
  set_time_limit(5m)
  check_bag_after(changes, fate)
}

// This reload needs Chromium, which is too slow for generated changes.
test "an order takes just its own sandwiches out of the bag, though a second tab is reloaded" (
  fate: Fate,
) {
  set_time_limit(5m)
  check_bag_after([:remove(:reuben), :add(:caprese)], fate, reloads_second: true)
}

fn check_bag_after(changes: [Change], fate: Fate, reloads_second: Bool = false) {
  play(() => {
    (staff, ann) = (open_sample_deli(), joined("ann"))
    staff.send(Server.pantry.add_batch("sample-mozzarella", 10))
    var tab = ann.open_tab("/"), second = ann.open_tab("/")
    tab.set_allowed(:dialogs, true)

    // This is the model, which has a count for each Choice.
    ordered = [2, 1, 0]
    var counts = [0, 0, 0]
    for choice in [Choice.caprese, :caprese, :reuben] {
      make_change(tab, edit counts, :add(choice))
    }

    tab.click("Check out")
    hold_up_order(tab)
    for change in changes { make_change(second, edit counts, change) }
    if reloads_second { second.reload() }
    expect on_the_board(staff).is_empty() and tab.is_visible(sending)

    if fate is :refused { staff.send(Server.kitchen.set_open(false)) }
    if fate is :all_tabs_closed { second.close() }
    if fate is :never_sent { wait(1m) }
    if fate is :reloaded | :closed | :all_tabs_closed {
      tab.set_network(:lost_reply(every_time))
      expect becomes_true(20s, () => not on_the_board(staff).is_empty())
      if fate is :reloaded { tab.reload() } else { tab.close() }
    }

    if fate is :closed | :all_tabs_closed { tab = ann.open_tab("/checkout") }
    if fate is :all_tabs_closed { second = ann.open_tab("/") }
    tab.set_network(:ok)
    wait(20s)

    if fate is :refused | :never_sent {
      expect on_the_board(staff).is_empty()
    } else {
      expect on_the_board(staff) == ["#1: 2 Caprese, 1 The Reuben, 36.00"]
      for i in 0..3 { counts[i] = max(0, counts[i] - ordered[i]) }
    }

    expect shows(second, counts)
    expect not tab.is_visible(sending) and tab.count(css("#bag button:disabled")) == 0

    // The order has no claim on one that's added afterward.
    make_change(second, edit counts, :add(:caprese))
    tab.visit("/")
    second.reload()
    wait(3s)
    expect shows(tab, counts) and shows(second, counts)
  })
}

// This changes the bag from the menu, and changes the model to match.
fn make_change(tab: BrowserTab, edit counts: [Int; 3], change: Change) {
  wait(1s)
  match change {
    :add(choice) => {
      click_all(tab, match choice {
        :caprese => ["Add Caprese"]
        :reuben => ["Add The Reuben"]
        :plain_caprese => ["Customize Caprese", "Basil: None", "Add · $11.00"]
      })

      counts[Int(choice)] += 1
    }
    :remove(choice) => {
      position = bag_in(tab).find_where(line => line.ends_with(choice.shown)) else return
      tab.click(css("#bag li:nth-child({position + 1}) button", text: "Remove"))
      counts[Int(choice)] = 0
    }
  }
}

fn shows(tab: BrowserTab, counts: [Int]) -> Bool {
  present = Choice.all.filter(it => counts[Int(it)] > 0)
  var expected = present.map(it => "{counts[Int(it)]} × {it.shown}")
  dollars = present.sum(it => counts[Int(it)] * it.dollars)
  if not present.is_empty() { expected.push("${dollars}.00") }
  bag_in(tab).sorted() == expected.sorted()
}
