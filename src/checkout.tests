// Customers use the page to order their bags.
import test_tabs { css, open_tab }
import server/scenarios { becomes_true, wait }
import ./account { join_by_form, joined, sign_in_by_form }
import ./helpers/delis { open_small_deli }
import ./helpers/requests { menu_line, ordering }
import ./helpers/tabs { at_checkout, click_all, is_bag_empty }
import ./kitchen
import ./main { play }
import ./orders
import ./pantry

with scenarios, test_tabs

test "a visitor fills a bag, joins, and orders it for later" {
  play(() => {
    deli = open_small_deli()
    tab = open_tab("/")
    tab.click("Add Green Melt")
    tab.click("Check out")
    join_by_form(tab, "ann")
    tab.type("Pickup", "10:15 AM")
    tab.type("Note for the kitchen", "Cut in half")
    tab.click("Place order")
    expect tab.address() == "/orders" and tab.has_text(css(".receipt"), "We'll make it for 10:15")

    [ticket] = deli.staff.send(Server.kitchen.open_tickets()) else panic("there's one ticket")
    expect ticket.name == "ann" and ticket.note == "Cut in half"
    expect "{ticket.due_at}".starts_with("2027-03-01T10:15:00") and deli.free() == [8, 8, 7, 3, 0]
    tab.click("Menu")
    expect is_bag_empty(tab)
  })
}

test "whoever loses the last avocado is told, keeps their bag, and can order without it" {
  play(() => {
    deli = open_small_deli()
    (ann, bo) = (at_checkout(joined("ann"), "Green Melt"), at_checkout(joined("bo"), "Ham Deluxe"))

    // Bo clicks first, on a slow connection, and Ann's order overtakes his.
    bo.set_network(:late_request(2s))
    bo.click("Place order")
    ann.click("Place order")
    expect becomes_true(5s, () => bo.has_text(css("body"), "we've just run out of Avocado"))
    bo.set_network(:ok)
    wait(5s)
    expect bo.is_disabled("Place order") and deli.free() == [8, 8, 7, 3, 0]

    click_all(bo, ["Change Ham Deluxe", "Avocado: None", "Update · $9.50", "Place order"])

    expect bo.is_visible("Order #2") and deli.free() == [8, 7, 6, 3, 0]
  })
}

test "an order is placed once, whatever the network does" {
  play(() => {
    deli = open_small_deli()
    tab = at_checkout(joined("ann"), "Ham and Swiss")
    tab.set_network(each(:lost_request(1), :lost_reply(1), :repeat(5s)))
    tab.click("Place order")
    wait(45s)
    expect tab.address() == "/orders" and deli.free() == [9, 8, 5, 3, 1]
  })
}

test "if the page is reloaded before it hears that its order went in, the bag is still emptied" {
  play(() => {
    deli = open_small_deli()
    tab = at_checkout(joined("ann"), "Ham and Swiss")
    tab.set_allowed(:dialogs, true)
    tab.set_network(:lost_reply(9))
    tab.click("Place order")
    tab.set_network(:ok)
    tab.reload()
    expect becomes_true(5s, () => is_bag_empty(tab))
    expect deli.free() == [9, 8, 5, 3, 1]
  })
}

test "a bag that's changed while its order is on the way isn't taken for that order" {
  play(() => {
    (deli, ann) = (open_small_deli(), joined("ann"))
    (tab, second) = (at_checkout(ann, "Ham and Swiss"), ann.open_tab("/"))
    tab.set_network(:late_request(5s))
    tab.click("Place order")
    click_all(second, ["Change Ham and Swiss", "Swiss: Double", "Update · $8.75"])
    tab.set_network(:ok)
    wait(20s)
    expect tab.is_visible("Order #1") and deli.free() == [9, 8, 5, 3, 1]

    click_all(tab, ["Menu", "Check out", "Place order"])
    expect tab.is_visible("Order #2") and deli.free() == [8, 8, 3, 1, 1]
  })
}

test "a pickup time that passes while the page is open is explained" {
  play(() => {
    _ = open_small_deli()
    tab = at_checkout(joined("ann"), "Ham and Swiss")
    tab.type("Pickup", "9:30 AM")
    tab.hide()
    wait(1h)
    tab.show()
    tab.click("Place order")
    expect tab.is_visible("That time has passed. Choose a later one.")
  })
}

test "nobody can order while staff have paused ordering, but they can cancel" {
  play(() => {
    (deli, ann) = (open_small_deli(), joined("ann"))
    number = ann.send(ordering([menu_line("Ham Deluxe")]))
    (tab, board) = (at_checkout(ann, "Ham and Swiss"), deli.staff.open_tab("/tickets"))
    board.click("Taking orders")
    expect becomes_true(3s, () => tab.has_text(css("main"), "We aren't taking orders right now."))
    expect tab.is_disabled("Place order")
    expect ann.send(ordering([menu_line("Ham and Swiss")])) fails e
      and e.message == "Sorry, we've stopped taking orders for now."

    ann.send(Server.orders.cancel(number))
    wait(2s)
    board.click("Taking orders")
    expect becomes_true(3s, () => tab.is_enabled("Place order"))
  })
}

test "a note that comes too late for its bag's order isn't dropped without a word" {
  play(() => {
    (deli, ann) = (open_small_deli(), joined("ann"))
    (tab, slow_tab) = (at_checkout(ann, "Ham and Swiss"), ann.open_tab("/checkout"))
    slow_tab.type("Note for the kitchen", "Sesame allergy")
    slow_tab.set_network(:late_request(4s))
    slow_tab.click("Place order")
    tab.type("Note for the kitchen", "")
    tab.click("Place order")
    wait(8s)
    expect deli.staff.send(Server.kitchen.open_tickets()).map(it => it.note) == [""]
    expect slow_tab.has_text(css("main"), "This bag is already order #1, with different details.")
  })
}

test "the pickup time and the note last through going back for another sandwich" {
  play(() => {
    deli = open_small_deli()
    tab = at_checkout(joined("ann"), "Ham and Swiss")
    tab.type("Pickup", "12:15 PM")
    tab.type("Note for the kitchen", "Sesame allergy")
    click_all(tab, ["Back to the menu", "Add Ham Deluxe", "Check out", "Place order"])

    [ticket] = deli.staff.send(Server.kitchen.open_tickets()) else panic("there's one ticket")
    expect "{ticket.due_at}".starts_with("2027-03-01T12:15:00") and ticket.note == "Sesame allergy"
  })
}

test "a chosen time is still shown when it's too near to be offered, and refused once it has passed" {
  play(() => {
    _ = open_small_deli()
    tab = at_checkout(joined("ann"), "Ham and Swiss")
    tab.type("Pickup", "9:30 AM")
    tab.click("Back to the menu")
    tab.hide()
    wait(1h)
    tab.show()
    click_all(tab, ["Check out", "Place order"])
    expect tab.is_visible("That time has passed. Choose a later one.")
    tab.type("Pickup", "As soon as possible")
    tab.click("Place order")
    expect tab.has_text(css(".receipt"), "as soon as we can")
  })
}

test "the next person at a device gets the bag, but not the note" {
  play(() => {
    (_, _, _, tab) = (open_small_deli(), joined("ann"), joined("bo"), open_tab("/sign-in"))
    sign_in_by_form(tab, "ann", "a-password")
    click_all(tab, ["Add Ham and Swiss", "Check out"])
    tab.type("Note for the kitchen", "Sesame allergy")
    click_all(tab, ["Account", "Sign out", "Sign in"])
    sign_in_by_form(tab, "bo", "a-password")
    tab.click("Check out")
    expect tab.is_enabled("Place order") and not tab.screen().contains("Sesame")
  })
}

test "a note isn't lost with its tab" {
  play(() => {
    (_, ann) = (open_small_deli(), joined("ann"))
    tab = at_checkout(ann, "Ham and Swiss")
    tab.type("Note for the kitchen", "Sesame allergy")
    wait(2s)
    tab.close()
    reopened = ann.open_tab("/checkout")
    expect becomes_true(5s, () => reopened.value("Note for the kitchen") == "Sesame allergy")
  })
}

test "someone whose device has no room to store anything can still order" {
  play(() => {
    deli = open_small_deli()
    tab = joined("ann").open_tab("/")
    tab.set_storage_full(true)
    click_all(tab, ["Add Ham and Swiss", "Add Ham Deluxe", "Check out"])
    tab.type("Note for the kitchen", "Sesame allergy")
    tab.type("Name to call out", "Annie")
    click_all(tab, ["Place order", "Menu"])
    [ticket] = deli.staff.send(Server.kitchen.open_tickets()) else panic("there's one ticket")
    expect ticket.lines.size == 2 and ticket.name == "Annie" and ticket.note == "Sesame allergy"
    expect is_bag_empty(tab)
  })
}

type Detour = add_a_sandwich | change_a_line | look_at_orders | reload | linger | bo_orders

test "whatever comes between, the kitchen gets what was entered, and the next order starts afresh" (
  detours: [Detour; 3],
) {
  set_time_limit(5m)
  play(() => {
    (deli, bo) = (open_small_deli(), joined("bo"))
    for id in [copy deli.ham, copy deli.avocado] { deli.staff.send(Server.pantry.add_batch(id, 9)) }
    tab = at_checkout(joined("ann"), "Ham and Swiss")
    tab.type("Name to call out", "Annie")
    tab.type("Pickup", "10:00 AM")
    tab.type("Note for the kitchen", "Sesame allergy")
    for detour in detours {
      match detour {
        :add_a_sandwich => click_all(tab, ["Back to the menu", "Add Ham Deluxe", "Check out"])
        :change_a_line => click_all(tab, ["Change Ham and Swiss", "Swiss: None", "Update · $8.00"])
        :look_at_orders => {
          tab.click("My orders")
          tab.back()
        }
        :reload => tab.reload()
        :linger => wait(16m)
        :bo_orders => _ = bo.send(ordering([menu_line("Ham Deluxe")]))
      }
    }

    expect not tab.screen().contains("You had typed")
    tab.click("Place order")
    tickets = deli.staff.send(Server.kitchen.open_tickets())
    [ticket] = tickets.filter(it => it.name != "Pat") else panic("Ann has one ticket")
    expect ticket.name == "Annie" and ticket.note == "Sesame allergy"
    expect "{ticket.due_at}".starts_with("2027-03-01T10:00:00")

    click_all(tab, ["Menu", "Add Ham Deluxe", "Check out"])
    fields = ["Name to call out", "Pickup", "Note for the kitchen"]
    expect fields.map(label => tab.value(label)) == ["ann", "", ""]
  })
}
