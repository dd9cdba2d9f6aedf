// Customers follow and cancel their orders on My orders.
import test_tabs { css }
import server/scenarios { becomes_true }
import ./account { joined }
import ./helpers/delis { open_small_deli }
import ./helpers/requests { menu_line, ordering }
import ./helpers/tabs { order_news, texts_become }
import ./kitchen
import ./main { play }
import ./orders

with scenarios, test_tabs

test "a customer follows their order, and can't cancel once it's started" {
  play(() => {
    (deli, ann) = (open_small_deli(), joined("ann"))
    tab = ann.open_tab("/orders")
    expect tab.is_visible("You haven't ordered anything yet.")
    _ = ann.send(ordering([
      menu_line("Ham and Swiss", 2, [(deli.swiss, :double)]),
      menu_line("Ham Deluxe"),
    ]))
    expect texts_become(tab, order_news, [
      "Your portions are set aside. We'll make it as soon as we can.",
    ])
    expect tab.texts(css(".receipt :is(strong, .change, output)"))
      == ["2 × Ham and Swiss", "Double Swiss", "1 × Ham Deluxe", "$27.00"]

    deli.staff.send(Server.kitchen.advance(1, :making))
    expect texts_become(tab, order_news, ["We're making it now."])
      and not tab.is_visible("Cancel order #1")
    expect tab.texts(css(".reached")) == ["Waiting", "Being made"]
    deli.staff.send(Server.kitchen.advance(1, :ready))
    expect texts_become(tab, order_news, ["It's ready! Pay at the counter, under the name Pat."])
    expect tab.title() == "Your order is ready!"
  })
}

test "a customer cancels an order, but is told if the kitchen got there first" {
  play(() => {
    (deli, ann) = (open_small_deli(), joined("ann"))
    for name in ["Ham and Swiss", "Ham Deluxe"] { _ = ann.send(ordering([menu_line(name)])) }
    tab = ann.open_tab("/orders")
    tab.click("Cancel order #1")
    tab.click("Cancel it")
    expect tab.is_visible("You canceled this order.")

    tab.click("Cancel order #2")
    tab.set_network(:late_request(2s))
    tab.click("Cancel it")
    deli.staff.send(Server.kitchen.advance(2, :making))
    expect becomes_true(5s, () => tab.has_text(css("body"), "We've already started order #2"))
    expect deli.free() == [10, 7, 6, 4, 0]
  })
}

test "a customer who is still deciding when the kitchen starts is told that it's too late" {
  play(() => {
    (deli, ann) = (open_small_deli(), joined("ann"))
    _ = ann.send(ordering([menu_line("Ham Deluxe")]))
    tab = ann.open_tab("/orders")
    tab.click("Cancel order #1")
    deli.staff.send(Server.kitchen.advance(1, :making))
    expect texts_become(tab, order_news, ["We're making it now."])
      and not tab.is_visible("Cancel it")
    expect tab.has_text(css("body"), "This page changed before you could answer")
  })
}

test "a customer's older orders are on a second page" {
  play(() => {
    (_, ann) = (open_small_deli(), joined("ann"))
    for _ in 0..22 {
      ann.send(Server.orders.cancel(ann.send(ordering([menu_line("Ham Deluxe")]))))
    }

    tab = ann.open_tab("/orders")
    expect tab.texts(css("h2"))[0] == "Order #22"
    tab.click("Older orders")
    expect tab.texts(css("h2")) == ["Order #2", "Order #1"]
  })
}
