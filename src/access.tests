import calls { Edit, Seen }
import test_tabs { css, open_tab }
import server/access_test { Customer }
import server/scenarios { TestClient, anonymous, checkpoint }
import server/two_worlds
import ../share/food { Kind }
import ../share/status { NextStatus }
import ../share/week { every_day }
import ./account { joined, mailed_code, signed_in }
import ./helpers/delis { open_sample_deli, open_small_deli }
import ./helpers/requests {
  card_named, lunch_hours, menu_line, order_as_annie, ordering, ordering_for, set_hours,
}
import ./hours { Settings }
import ./kitchen
import ./main { play }
import ./orders { Pickup }
import ./pantry { Details }
import ./people { invited }
import ./recipes
import ./reset
import ./sample
import ./state { Filling, Recipe }

// This fails if a user can see or change what's another's, or use what's only for staff. It finds
// each export by itself, so only what's meant to be shared is listed here.
test "each route keeps users apart" with scenarios {
  set_time_limit(5m)
  access_test.run(play_in_deli, set_up_users, [
    :shared("/_calls/account/join"),
    :shared("/_calls/reset/*"),
    :shared("/_calls/menu/today"),
    :shared("/_calls/hours/today"),
    :shared("/_calls/hours/room_left"),

    // Each customer's bag ids are their own, so using another's just makes a new order. Refusing it
    // would tell of theirs, which is ruled out by "another customer can't tell what was ordered,
    // for when, or in which bag".
    :shared_input("POST /_calls/orders/place", "bag_id"),
  ])
}

test "a customer isn't shown the staff's screens" with scenarios, test_tabs {
  play(() => {
    (_, ann) = (open_small_deli(), joined("ann"))
    expect ann.open_tab("/").texts(css("nav a")) == ["Menu", "My orders"]
    for address in ["/tickets", "/pantry", "/recipes", "/hours"] {
      expect ann.open_tab(address).is_visible("Go to the menu")
    }
  })
}

test "nothing that's sent to a customer or a visitor has another's address"
    with scenarios, test_tabs {
  play(() => {
    (staff, ann) = (open_sample_deli(), joined("ann"))
    order_as_annie(ann)
    order_as_annie(joined("joann"))
    for tab in [ann.open_tab("/"), open_tab("/", browser: "visitor")] {
      for screen in [
        "/orders", "/checkout", "/account", "/tickets", "/tickets/history", "/people",
      ] {
        tab.visit(screen)
        expect tab.count(css(".account")) == 0
      }

      expect not tab.received_text().contains("joann")
    }

    expect ann.send(Server.kitchen.open_tickets()) fails e and e.kind is :forbidden
    expect anonymous().send(Server.kitchen.open_tickets()) fails e and e.kind is :signed_out
    expect staff.open_tab("/tickets").received_text().contains("joann@example.com")
  })
}

// ## Secrets
// access_test lets a `:shared` route send anything. two_worlds plays a scene twice, changing only
// a secret, and fails if any route then sends an outsider something different.

test "only staff can tell what a member's email address is" with scenarios {
  set_time_limit(5m)
  two_worlds.run(play_in_deli, worlds => {
    (admin, (bo, _)) = (signed_in("admin"), invited("bo"))
    _ = worlds.secretly_either(
      owner: admin,
      outsiders: [bo, anonymous()],
      () => admin.post_call(Server.people.invite("Ann", "ann@example.com", :customer)),
      () => admin.post_call(Server.people.invite("Ann", "amy@example.com", :customer)),
    )

    // two_worlds finds no arguments for an order by itself.
    for outsider in [bo, anonymous()] {
      _ = outsider.post_call(Server.orders.place("bag", [menu_line("Ham and Swiss")], Pickup {
        name: "ann@example.com",
      }))
    }

    try_staff_calls(admin, [bo, anonymous()])
  })
}

test "another customer can't tell what name or note is on an order" with scenarios {
  set_time_limit(5m)
  two_worlds.run(play_in_deli, worlds => {
    (ann, bo, line) = (joined("ann"), joined("bo"), menu_line("Ham and Swiss"))
    _ = worlds.secretly_either(
      owner: ann,
      outsiders: [bo, anonymous()],
      () => ann.post_call(Server.orders.place("bag", [line], Pickup {
        name: "Ann",
        note: "Celiac",
      })),
      () => ann.post_call(Server.orders.place("bag", [line], Pickup { name: "Annie" })),
    )
    expect bo.send(Server.orders.place("bag", [line], Pickup { name: "Ann" })) == 2
    use_a_reset_link(bo)
  })
}

// The menu's counts show how many portions have gone, so both orders take the same ones.
test "another customer can't tell what was ordered, for when, or in which bag" with scenarios {
  set_time_limit(5m)
  two_worlds.run(play, worlds => {
    (deli, ann, bo) = (open_small_deli(), joined("ann"), joined("bo"))
    two_regular = menu_line("Ham and Swiss", 2)
    all_ham = menu_line("Ham and Swiss", 1, [(deli.ham, :double), (deli.swiss, :off)])
    all_swiss = menu_line("Ham and Swiss", 1, [(deli.ham, :off), (deli.swiss, :double)])
    (soon, later) = (Pickup { name: "Ann" }, Pickup { name: "Ann", time: Clock.now() + 2h })
    _ = worlds.secretly_either(
      owner: ann,
      outsiders: [bo, anonymous()],
      () => ann.post_call(Server.orders.place("lunch", [two_regular], soon)),
      () => ann.post_call(Server.orders.place("supper", [all_ham, all_swiss], later)),
    )
    _ = bo.post_call(Server.orders.cancel(1))
    expect bo.send(Server.orders.number_for_bag("lunch")) is none
    expect bo.send(Server.orders.place("lunch", [all_swiss], soon)) == 2
    use_a_reset_link(bo)
  })
}

test "another customer can't tell which account placed an order" with scenarios {
  set_time_limit(5m)
  two_worlds.run(play_in_deli, worlds => {
    (admin, ann, joann, bo) = (signed_in("admin"), joined("ann"), joined("joann"), joined("bo"))
    placing = Server.orders.place("bag", [menu_line("Ham and Swiss")], Pickup { name: "Annie" })
    _ = worlds.secretly_either(
      owner: admin,
      outsiders: [bo, anonymous()],
      () => ann.post_call(placing),
      () => joann.post_call(placing),
    )
    expect bo.send(placing) == 2
    try_staff_calls(admin, [bo, anonymous()])
    use_a_reset_link(bo)
  })
}

test "another customer can't tell whose orders took the room" with scenarios {
  set_time_limit(5m)
  two_worlds.run(play_in_deli, worlds => {
    (admin, ann, joann, bo) = (signed_in("admin"), joined("ann"), joined("joann"), joined("bo"))
    set_hours(admin, Settings { ..lunch_hours(), pace: 1 })
    placing = ordering_for("12:00", 2, "Ham and Swiss")
    _ = worlds.secretly_either(
      owner: admin,
      outsiders: [bo, anonymous()],
      () => ann.post_call(placing),
      () => joann.post_call(placing),
    )
    expect bo.send(ordering_for("12:00", 1, "Ham and Swiss")) == 2
    try_staff_calls(admin, [bo, anonymous()])
    use_a_reset_link(bo)
  })
}

// two_worlds finds no arguments for these by itself.
fn try_staff_calls(admin: TestClient, outsiders: [TestClient]) {
  trays = admin.send(Server.pantry.trays())
  for outsider in outsiders {
    _ = outsider.post_call(Server.pantry.discard_leftovers(Seen.of(trays)))
    _ = outsider.post_call(Server.sample.load())
    _ = outsider.post_call(Server.kitchen.remake(1, 0))
  }
}

// two_worlds can't make up a mailed code. This uses a third person's, since it signs them out.
fn use_a_reset_link(outsider: TestClient) {
  (_, since) = (joined("cy"), checkpoint())
  outsider.send(Server.reset.send_link("cy@example.com"))
  using_it = Server.reset.set_password(mailed_code("cy", since), "another-password")
  outsider.send(using_it)
  _ = anonymous().post_call(using_it)
}

fn play_in_deli(scene: fn()) {
  play(() => {
    _ = open_small_deli()
    scene()
  })
}

// ## The users that access_test tries each route with

// List what a lower role may use after `except`, so that a route that's added later is refused too.
const only_for_admins = """
  /_calls/people/* except /_calls/people/list /_calls/people/invite /_calls/people/withdraw
  /_calls/people/set_disabled
  """

// This is called for each of two users, on one server. If the test can't make an export work, it
// prints a line to add here, and a release waits for that.
fn set_up_users(name: Str) -> Customer {
  (user, signed_out, admin) = (joined(name), joined("old-{name}"), signed_in("admin"))
  expect signed_out.post("/_calls/sign_out", "").status() == 204
  ((clerk, _), (leaver, leaver_id)) =
    (invited("clerk-{name}", :staff), invited("left-{name}", :staff))
  set_hours(clerk, Settings { zone: "UTC", week: every_day("00:00", "23:45"), pace: 999 })
  time = Clock.now().round_up(15m) + 2h
  pickup = Pickup { name: "{name} junior", time, note: "{name} can't eat sesame" }
  _ = user.send(ordering([menu_line("Ham and Swiss")], pickup))
  work_a_ticket_through(user, clerk, pickup)
  try_every_kind(clerk, name)
  order_the_works(user, clerk, pickup)
  Customer {
    people: [user],
    staff: [copy admin, copy clerk],  // They may see every user's data.
    staff_only: [
      "/_calls/people/*",
      "/_calls/history/*",
      "/_calls/kitchen/*",
      "/_calls/pantry/*",
      "/_calls/recipes/*",
      "/_calls/sample/*",
      "/_calls/hours/* except /_calls/hours/today /_calls/hours/room_left",
    ],
    refused: [
      (signed_out, "/_calls/account/my_name"),
      (copy clerk, "/_calls/sample/*"),
      (clerk, only_for_admins),
    ],
    leavers: [(leaver, admin.new_call(Server.people.set_disabled(leaver_id, true)))],
  }
}

// The test would never get a ticket this far by itself.
fn work_a_ticket_through(customer: TestClient, clerk: TestClient, pickup: Pickup) {
  line = menu_line("Ham and Swiss")
  for part in line.item.parts {
    clerk.send(Server.pantry.add_batch(part.id, 2 * part.serving))
  }

  number = customer.send(ordering([line], pickup))
  for status in NextStatus.all {
    clerk.send(Server.kitchen.advance(number, status))
    if status is :making { clerk.send(Server.kitchen.remake(number, 0)) }
  }
}

// Only an ingredient that no recipe has can turn from a bread into a filling.
fn try_every_kind(clerk: TestClient, name: Str) {
  var details = Details { name: "Special {name.size}", kind: :spread }
  id = clerk.send(Server.pantry.add(details, 1))
  for kind in Kind.all {
    details = clerk.send(Server.pantry.update(id, Edit.of(details, Details { ..details, kind })))
  }
}

// An order has to match the menu, and a move has to name two sandwiches, so the test can't make up
// either one's other arguments.
fn order_the_works(customer: TestClient, clerk: TestClient, pickup: Pickup) {
  name: Text = "The Works {pickup.name.size}"
  ids = Kind.all.filter(kind => kind is :roll or not kind.is_bread).map(kind => {
    clerk.send(Server.pantry.add(Details { name: "{kind.label} for {name}", kind }, 99))
  })

  fillings = ids[1..].map(id => Filling { id })
  id = clerk.send(Server.recipes.add(Recipe { name, price: 20, bread_id: ids[0], fillings }))
  clerk.send(Server.recipes.move(id, card_named(clerk, "Green Melt").id))
  line = menu_line(name, 1, [(ids[1], :double)])
  _ = customer.send(ordering([line], Pickup { ..pickup, time: Clock.now().round_up(15m) + 1h }))
}
