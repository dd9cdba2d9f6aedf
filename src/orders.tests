// Customers place and cancel orders, by the routes. checkout.tests and my_orders.tests have the
// same through the page, and booking.tests has an order's time.
import tasks
import server/scenarios { anonymous, kill, start, wait }
import ./account { joined }
import ./helpers/delis { open_small_deli }
import ./helpers/racing { Lag, race }
import ./helpers/requests { change_recipe, menu_line, ordering }
import ./main { play }
import ./pantry

with scenarios

test "an order holds just what it needs, counting doubles and omissions" {
  play(() => {
    deli = open_small_deli()
    all_cheese = menu_line("Ham and Swiss", 2, [(deli.ham, :off), (deli.swiss, :double)])
    extra_ham = menu_line("Ham Deluxe", 3, [(deli.ham, :double), (deli.avocado, :off)])
    expect joined("ann").send(ordering([all_cheese, extra_ham])) == 1
    expect deli.free() == [8, 5, 1, 0, 1] and deli.on_hand() == [10, 8, 7, 4, 1]
  })
}

test "lines that each fit, but not together, are refused whole" {
  play(() => {
    deli = open_small_deli()
    expect joined("ann").send(ordering([menu_line("Ham Deluxe"), menu_line("Green Melt")])) fails e
      and e.message.contains("that takes 2 portions of Avocado, and we're down to 1.")
    expect deli.free() == [10, 8, 7, 4, 1]
  })
}

test "of two people who race for the last avocado in different sandwiches, just one gets it" (
  lags: [Lag; 2],
) {
  play(() => {
    deli = open_small_deli()
    (people, wishes) =
      ([joined("ann"), joined("bo")], [menu_line("Ham Deluxe"), menu_line("Green Melt")])
    replies = race(List.filled_by(2, i => people[i].new_call(ordering([wishes[i]]))), lags)
    expect replies.count(reply => reply.status() == 200) == 1
    expect replies.count(reply => reply.contains("just run out of Avocado")) == 1
    expect deli.free()
      == if replies[0].status() == 200 { [10, 7, 6, 4, 0] } else { [8, 8, 7, 3, 0] }
  })
}

test "when six people order at once, four get the four portions of Swiss" (lags: [Lag; 6]) {
  set_time_limit(5m)
  play(() => {
    deli = open_small_deli()
    people = ["ann", "bo", "cy", "di", "ed", "flo"].map(name => joined(name))
    wishes = [
      menu_line("Ham and Swiss", 1, [(deli.ham, :off)]),
      menu_line("Green Melt", 1, [(deli.avocado, :off)]),
    ]
    replies = race(List.filled_by(6, i => people[i].new_call(ordering([wishes[i % 2]]))), lags)
    expect replies.count(reply => reply.status() == 200) == 4 and deli.free()[3] == 0

    // Then everyone tries to cancel every order.
    _ = tasks.map_index(24, i => people[i % 6].post_call(Server.orders.cancel(i / 6 + 1)))
    expect deli.free() == [10, 8, 7, 4, 1]
  })
}

test "a bag is ordered once, even if the server crashes or its disk fails" {
  play(() => {
    (deli, ann) = (open_small_deli(), joined("ann"))
    same_bag = ordering([menu_line("Ham and Swiss")])
    _ = simulate(() => ann.post_call(same_bag))
    expect ann.send(same_bag) == 1
    kill()
    start([])
    expect ann.send(same_bag) == 1 and deli.free() == [9, 8, 5, 3, 1]
  })
}

test "a bag that's sent again has to be just as it was" {
  play(() => {
    (deli, ann) = (open_small_deli(), joined("ann"))
    (line, pickup) = (menu_line("Ham and Swiss"), Pickup { name: "Ann", time: Clock.now() + 1h })
    expect ann.send(Server.orders.place("bag", [line], pickup)) == 1
    altered = [
      Server.orders.place("bag", [line, line], pickup),
      Server.orders.place("bag", [line], Pickup { ..pickup, name: "Annie" }),
      Server.orders.place("bag", [line], Pickup { ..pickup, time: none }),
      Server.orders.place("bag", [line], Pickup { ..pickup, note: "Sesame allergy" }),
    ]

    for call in altered {
      expect ann.send(call) fails e and e.message.starts_with("This bag is already order #1")
    }

    wait(2h)
    kill()
    start([])
    expect ann.send(Server.orders.place("bag", [line], pickup)) == 1
    expect deli.free() == [9, 8, 5, 3, 1]
  })
}

test "a customer may leave off any filling, even one that has sold the sandwich out" {
  play(() => {
    (deli, ann) = (open_small_deli(), joined("ann"))
    _ = ann.send(ordering([menu_line("Green Melt")]))
    _ = ann.send(ordering([menu_line("Green Melt", 1, [(deli.avocado, :off)])]))
    expect deli.free() == [6, 8, 7, 2, 0]
  })
}

test "a sandwich isn't ordered if its price or recipe has changed, or it has left the menu" {
  play(() => {
    (deli, ann) = (open_small_deli(), joined("ann"))
    seen = ["Ham and Swiss", "Ham Deluxe", "Green Melt"].map(name => menu_line(name))
    change_recipe(deli.staff, "Ham and Swiss", it => it.price = 12)
    change_recipe(deli.staff, "Ham Deluxe", it => it.bread_id = deli.rye)
    change_recipe(deli.staff, "Green Melt", it => it.is_listed = false)
    for line in seen {
      expect ann.send(ordering([line])) fails e
        and e.message.starts_with("{line.item.name} has changed")
    }
  })
}

test "a caller can't order without an account, name their own price or skip the bread" {
  play(() => {
    (deli, mal) = (open_small_deli(), joined("mal"))
    honest = menu_line("Ham Deluxe")
    expect anonymous().send(ordering([honest])) fails e and e.kind is :signed_out

    var cheap = copy honest, breadless = copy honest
    cheap.item.price = 0.01
    breadless.item.parts[0].amount = :off
    for forged in [cheap, breadless] {
      expect mal.send(ordering([forged])) fails e and e.kind is :invalid
    }

    expect deli.free() == [10, 8, 7, 4, 1]
  })
}

test "canceling returns just what was held, once, though the recipe has changed" {
  play(() => {
    (deli, ann) = (open_small_deli(), joined("ann"))
    _ = joined("bo").send(ordering([menu_line("Ham Deluxe")]))
    number =
      ann.send(ordering([menu_line("Ham and Swiss", 1, [(deli.ham, :double), (deli.swiss, :off)])]))
    expect deli.free() == [9, 7, 2, 4, 0]

    change_recipe(deli.staff, "Ham and Swiss", it => it.fillings[0].portions = 3)
    _ = tasks.map_index(3, _ => ann.post_call(Server.orders.cancel(number)))
    expect deli.free() == [10, 7, 6, 4, 0] and deli.on_hand() == [10, 8, 7, 4, 1]
    expect ann.send(Server.orders.mine(none)).tickets.map(it => it.status) == [:canceled]
  })
}

test "a customer can't see or cancel someone else's order" {
  play(() => {
    (deli, bo) = (open_small_deli(), joined("bo"))
    number = joined("ann").send(ordering([menu_line("Ham Deluxe")]))
    expect bo.send(Server.orders.mine(none)).tickets.is_empty()
    expect bo.send(Server.orders.cancel(number)) fails e and e.kind is :not_found
    expect deli.free() == [10, 7, 6, 4, 0]
  })
}

test "one customer can't fill the server by ordering and canceling over and over" {
  play(() => {
    (_, mal, line) = (open_small_deli(), joined("mal"), menu_line("Ham Deluxe"))
    for _ in 0..25 { mal.send(Server.orders.cancel(mal.send(ordering([line])))) }
    kill()
    start([])
    expect mal.send(ordering([line])) fails e and e.message.starts_with("You've canceled 25 orders")
    expect joined("ann").send(ordering([line])) == 26

    wait(24h)
    expect mal.send(ordering([menu_line("Ham and Swiss")])) == 27
  })
}

test "a customer can still order all that's left one sandwich at a time, and cancel it all" {
  play(() => {
    (deli, ann) = (open_small_deli(), joined("ann"))
    for id in [copy deli.roll, copy deli.ham] { deli.staff.send(Server.pantry.add_batch(id, 53)) }
    line = menu_line("Ham Deluxe", 1, [(deli.avocado, :off)])
    for number in 1..=60 { expect ann.send(ordering([line])) == number }
    for number in 1..=60 { ann.send(Server.orders.cancel(number)) }
    expect deli.free() == [10, 61, 60, 4, 1]
  })
}
