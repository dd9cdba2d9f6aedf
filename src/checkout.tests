// Customers place their orders at the checkout. checkout_fields.tests has what becomes of the name,
// time and note, and checkout_times.tests has which times are offered.
import test_tabs { css, open_tab }
import server/scenarios { becomes_true, wait }
import ./account { join_by_form, joined }
import ./helpers/delis { open_small_deli }
import ./helpers/requests { menu_line, ordering }
import ./helpers/tabs { at_checkout, click_all, is_bag_empty }
import ./kitchen
import ./main { play }
import ./orders

with scenarios, test_tabs

test "a visitor fills a bag, joins, and orders it for later" {
  play(() => {
    deli = open_small_deli()
    tab = open_tab("/")
    tab.click("Add Green Melt")
    tab.click("Check out")
    join_by_form(tab, "ann")
    tab.type("Pickup", "10:15 AM")
    tab.type("Note for the kitchen", "Cut in half")
    tab.click("Place order")
    expect tab.address() == "/orders" and tab.has_text(css(".receipt"), "We'll make it for 10:15")

    [ticket] = deli.staff.send(Server.kitchen.open_tickets()) else panic("there's one ticket")
    expect ticket.name == "ann" and ticket.note == "Cut in half"
    expect "{ticket.due_at}".starts_with("2027-03-01T10:15:00") and deli.free() == [8, 8, 7, 3, 0]
    tab.click("Menu")
    expect is_bag_empty(tab)
  })
}

test "whoever loses the last avocado is told, keeps their bag, and can order without it" {
  play(() => {
    deli = open_small_deli()
    (ann, bo) = (at_checkout(joined("ann"), "Green Melt"), at_checkout(joined("bo"), "Ham Deluxe"))

    // Bo clicks first, on a slow connection, and Ann's order overtakes his.
    bo.set_network(:late_request(2s))
    bo.click("Place order")
    ann.click("Place order")
    expect becomes_true(5s, () => bo.has_text(css("body"), "we've just run out of Avocado"))
    bo.set_network(:ok)
    wait(5s)
    expect bo.is_disabled("Place order") and deli.free() == [8, 8, 7, 3, 0]

    click_all(bo, ["Change Ham Deluxe", "Avocado: None", "Update · $9.50", "Place order"])

    expect bo.is_visible("Order #2") and deli.free() == [8, 7, 6, 3, 0]
  })
}

test "an order is placed once, whatever the network does" {
  play(() => {
    deli = open_small_deli()
    tab = at_checkout(joined("ann"), "Ham and Swiss")
    tab.set_network(each(:lost_request(1), :lost_reply(1), :repeat(5s)))
    tab.click("Place order")
    wait(45s)
    expect tab.address() == "/orders" and deli.free() == [9, 8, 5, 3, 1]
  })
}

test "nobody can order while staff have paused ordering, but they can cancel" {
  play(() => {
    (deli, ann) = (open_small_deli(), joined("ann"))
    number = ann.send(ordering([menu_line("Ham Deluxe")]))
    (tab, board) = (at_checkout(ann, "Ham and Swiss"), deli.staff.open_tab("/tickets"))
    board.click("Taking orders")
    expect becomes_true(3s, () => tab.has_text(css("main"), "We aren't taking orders right now."))
    expect tab.is_disabled("Place order")
    expect ann.send(ordering([menu_line("Ham and Swiss")])) fails e
      and e.message == "Sorry, we've stopped taking orders for now."

    ann.send(Server.orders.cancel(number))
    wait(2s)
    board.click("Taking orders")
    expect becomes_true(3s, () => tab.is_enabled("Place order"))
  })
}

test "someone whose device has no room to store anything can still order" {
  play(() => {
    deli = open_small_deli()
    tab = joined("ann").open_tab("/")
    tab.set_storage_full(true)
    click_all(tab, ["Add Ham and Swiss", "Add Ham Deluxe", "Check out"])
    tab.type("Note for the kitchen", "Sesame allergy")
    tab.type("Name to call out", "Annie")
    click_all(tab, ["Place order", "Menu"])
    [ticket] = deli.staff.send(Server.kitchen.open_tickets()) else panic("there's one ticket")
    expect ticket.lines.size == 2 and ticket.name == "Annie" and ticket.note == "Sesame allergy"
    expect is_bag_empty(tab)
  })
}
