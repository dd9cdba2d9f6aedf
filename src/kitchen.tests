import json
import tasks
import test_tabs { css, open_tab }
import server/scenarios { wait }
import ./account { joined, sign_in_by_form }
import ./helpers/delis { open_small_deli }
import ./helpers/racing { Lag, race }
import ./helpers/requests { card_named, change_recipe, menu_line, ordering, tray_named }
import ./helpers/tabs { texts_become }
import ./main { play }
import ./orders { Pickup }
import ./pantry
import ./people { invited }
import ./recipes

with scenarios

test "starting a ticket uses up what it held, and its customer can no longer cancel" {
  play(() => {
    (deli, ann) = (open_small_deli(), joined("ann"))
    number = ann.send(ordering([menu_line("Ham and Swiss", 2, [(deli.swiss, :double)])]))
    change_recipe(deli.staff, "Ham and Swiss", it => it.bread_id = deli.roll)
    for status in NextStatus.all {
      deli.staff.send(Server.kitchen.advance(number, status))
      expect ann.send(Server.orders.cancel(number)) fails e and e.message.contains("too late")
      expect deli.on_hand() == [8, 8, 3, 0, 1] and deli.free() == [8, 8, 3, 0, 1]
    }

    expect deli.staff.send(Server.kitchen.open_tickets()).is_empty()
    expect deli.staff.send(Server.kitchen.cancel(number, Seen.of(Status.picked_up), "")) fails e
      and e.message == "Ticket #1 has already been picked up."
  })
}

test "a ticket can't skip a step or be started twice, and only staff can move it" {
  play(() => {
    (deli, ann) = (open_small_deli(), joined("ann"))
    number = ann.send(ordering([menu_line("Ham Deluxe")]))
    expect ann.send(Server.kitchen.advance(number, :making)) fails e and e.kind is :forbidden
    expect deli.staff.send(Server.kitchen.advance(number, :ready)) fails e
      and e.message == "Ticket #1 hasn't been started."
    for status in ["waiting", "canceled", "written_off"] {
      body = json.fill(`{"number": ?, "status": ?}`, number, status)
      expect deli.staff.post("/_calls/kitchen/advance", body).status() == 400
    }

    replies = tasks.map_index(2, _ => deli.staff.post_call(Server.kitchen.advance(number, :making)))
    expect replies.count(reply => reply.contains("Ticket #1 has already been started.")) == 1
    expect deli.on_hand() == [10, 7, 6, 4, 0]
  })
}

test "if a cancel races a start, the portions are either all returned or all used" (
  lags: [Lag; 2],
) {
  play(() => {
    (deli, ann) = (open_small_deli(), joined("ann"))
    number = ann.send(ordering([menu_line("Ham Deluxe")]))
    canceling = ann.new_call(Server.orders.cancel(number))
    replies = race([canceling, deli.staff.new_call(Server.kitchen.advance(number, :making))], lags)
    expect replies.count(reply => reply.status() == 200) == 1
    left = if replies[0].status() == 200 { [10, 8, 7, 4, 1] } else { [10, 7, 6, 4, 0] }
    expect deli.on_hand() == left and deli.free() == left
  })
}

test "when staff cancel a ticket, its portions go back only if it wasn't started" {
  play(() => {
    (deli, ann) = (open_small_deli(), joined("ann"))
    for name in ["Ham and Swiss", "Ham Deluxe"] { _ = ann.send(ordering([menu_line(name)])) }
    deli.staff.send(Server.kitchen.advance(2, :making))
    deli.staff.send(Server.kitchen.cancel(1, Seen.of(Status.waiting), "We dropped the ham."))
    expect deli.staff.send(Server.kitchen.cancel(2, Seen.of(Status.waiting), "")) fails e
      and e.message == "Ticket #2 has already been started."
    deli.staff.send(Server.kitchen.cancel(2, Seen.of(Status.making), ""))
    ann.send(Server.orders.cancel(2))
    expect deli.free() == [10, 7, 6, 4, 0] and deli.on_hand() == [10, 7, 6, 4, 0]
  })
}

test "an ingredient that a ticket holds can't be removed, even after its recipe has gone" {
  play(() => {
    deli = open_small_deli()
    number = joined("ann").send(ordering([menu_line("Ham Deluxe")]))
    deli.staff.send(Server.recipes.delete(Seen.of(card_named(deli.staff, "Ham Deluxe"))))
    roll = tray_named(deli.staff, "Roll")
    expect deli.staff.send(Server.pantry.remove(Seen.of(roll))) fails e
      and e.message.starts_with("Waiting tickets hold 1 portion of Roll.")
    deli.staff.send(Server.kitchen.advance(number, :making))
  })
}

test "tickets come in the order they're due, where as soon as possible means ten minutes" {
  play(() => {
    (deli, ann) = (open_small_deli(), joined("ann"))
    for time in [some(Clock.now() + 1h), none, some(Clock.now() + 5m)] {
      _ = ann.send(ordering([menu_line("Ham and Swiss")], Pickup { name: "Ann", time }))
    }

    expect deli.staff.send(Server.kitchen.open_tickets()).map(it => it.number) == [3, 2, 1]
  })
}

// ## Through the page

test "a ticket appears as it's ordered, and a cook works it through to pickup" with test_tabs {
  play(() => {
    deli = open_small_deli()
    tab = invited("sam", :staff).0.open_tab("/tickets")
    line = menu_line("Ham Deluxe", 2, [(deli.ham, :double), (deli.avocado, :off)])
    _ = joined("ann")
      .send(ordering([line, menu_line("Green Melt")], Pickup { name: "Ann", note: "Toasted" }))
    expect texts_become(tab, css(".rail-waiting h3"), ["#1 Ann"])
    expect tab.texts(css(".ticket :is(output, strong, .change, .build, .note)")) == [
      "$28.75",
      "2 × Ham Deluxe",
      "Double Ham",
      "No Avocado",
      "Roll, 2 × Ham",
      "1 × Green Melt",
      "2 × Rye, Swiss, Avocado",
      "Toasted",
    ]

    wait(1s)
    tab.click("Start #1")
    expect tab.texts(css(".rail h2")) == ["Waiting 0", "Being made 1", "Ready 0"]
    expect tab.title() == "Tickets"
    tab.click("Mark ready #1")
    expect tab.texts(css(".rail-ready h3")) == ["#1 Ann"]
    tab.click("Picked up #1")
    expect tab.count(css(".ticket")) == 0 and deli.on_hand() == [8, 6, 3, 3, 0]
  })
}

test "a ticket is marked late once it's due" with test_tabs {
  play(() => {
    (deli, ann) = (open_small_deli(), joined("ann"))
    _ = ann.send(ordering([menu_line("Ham and Swiss")], Pickup {
      name: "Ann",
      time: Clock.now() + 1h,
    }))

    _ = ann.send(ordering([menu_line("Ham Deluxe")]))
    tab = deli.staff.open_tab("/tickets")
    expect tab.texts(css(".when .badge")) == ["For 10:00 AM"] and tab.title() == "(2) Tickets"
    wait(11m)
    expect tab.texts(css(".when .badge")) == ["Late", "For 10:00 AM"]
  })
}

test "staff cancel a ticket, and its customer reads why" with test_tabs {
  play(() => {
    (deli, ann) = (open_small_deli(), joined("ann"))
    _ = ann.send(ordering([menu_line("Ham Deluxe")]))
    tab = deli.staff.open_tab("/tickets")
    tab.click("Cancel #1")
    expect tab.has_text(css("dialog"), "its portions go back on the menu")
    tab.type("Tell the customer why", "The avocado was brown.")
    tab.click("Cancel ticket")
    expect deli.free() == [10, 8, 7, 4, 1]
    expect ann.open_tab("/orders")
      .is_visible("The deli canceled this order. The avocado was brown.")
  })
}

test "a customer isn't shown the staff's screens" with test_tabs {
  play(() => {
    (_, ann) = (open_small_deli(), joined("ann"))
    expect ann.open_tab("/").texts(css("nav a")) == ["Menu", "My orders"]
    for address in ["/tickets", "/pantry", "/recipes", "/hours"] {
      expect ann.open_tab(address).is_visible("Go to the menu")
    }
  })
}

test "staff see what's blocking the most sandwiches, and prepare more of it" with test_tabs {
  play(() => {
    (deli, ann) = (open_small_deli(), joined("ann"))
    tab = deli.staff.open_tab("/tickets")
    expect tab.is_visible("Nothing is in the way.")
    expect tab.texts(css(".low > span")) == ["Ham", "7 free", "Avocado", "1 free"]

    _ = ann.send(ordering([menu_line("Ham Deluxe"), menu_line("Ham and Swiss", 3)]))
    ham: List<Text> = ["Ham", "Sells out 2: Ham and Swiss, Ham Deluxe"]
    avocado: List<Text> = ["Avocado", "Sells out 1: Green Melt"]
    shown = css(".blocker :is(strong, .effect)")
    expect texts_become(tab, shown, ham + avocado)
    expect tab.texts(css(".blocker .muted")) == ["0 free", "0 free"]

    // Seven portions of rye would make only three Green Melts.
    expect tab.texts(css(".low > span")) == ["Swiss", "1 free", "Rye", "7 free"]

    wait(1s)
    tab.type("New portions of Ham", "2")
    tab.click("Add to Ham")
    expect tab.texts(shown) == avocado + ["Left off 1: Ham Deluxe"]
    tab.resize(390, 800)
    expect tab.is_visible("Avocado is blocking the menu most. See what's short.")
  })
}

test "staff sign in to the board, whose title counts new tickets even while it's hidden"
    with test_tabs {
  play(() => {
    (_, ann, tab) = (open_small_deli(), joined("ann"), open_tab("/sign-in"))
    sign_in_by_form(tab, "admin", "a-password")
    expect tab.address() == "/tickets" and tab.title() == "Tickets"
    tab.hide()
    wait(1m)
    _ = ann.send(ordering([menu_line("Ham Deluxe")]))
    wait(31s)
    expect tab.title() == "(1) Tickets"
  })
}
