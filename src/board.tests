// The board, where staff work through the open tickets. kitchen.tests has its routes, and
// remake.tests and blocking.tests have those parts of it.
import test_tabs { BrowserTab, css, open_tab }
import server/scenarios { becomes_true, kill, move_clock, start, wait }
import ../share/status { NextStatus }
import ../share/week { every_day, open_day }
import ./account { joined, sign_in_by_form }
import ./helpers/delis {
  open_sample_deli, open_small_deli, open_stocked_deli, open_stocked_deli_with_hours,
}
import ./helpers/requests {
  change_hours, menu_line, on_hand_and_held, order_as_annie, ordering, ordering_for, recount,
  set_hours,
}
import ./helpers/tabs {
  at_checkout_with_capreses, booked_lines, click_all, history_accounts, menu_card, offered_times,
  texts_become,
}
import ./kitchen
import ./main { play }
import ./orders { Pickup }
import ./people { id_of, invited }

with scenarios, test_tabs

test "a ticket appears as it's ordered, and a cook works it through to pickup" {
  play(() => {
    deli = open_small_deli()
    tab = invited("sam", :staff).0.open_tab("/tickets")
    line = menu_line("Ham Deluxe", 2, [(deli.ham, :double), (deli.avocado, :off)])
    _ = joined("ann")
      .send(ordering([line, menu_line("Green Melt")], Pickup { name: "Ann", note: "Toasted" }))
    expect texts_become(tab, css(".rail-waiting h3"), ["#1 Ann"])
    expect tab.texts(css(".ticket :is(output, strong, .change, .build, .note)")) == [
      "$28.75",
      "2 × Ham Deluxe",
      "Double Ham",
      "No Avocado",
      "Roll, 2 × Ham",
      "1 × Green Melt",
      "2 × Rye, Swiss, Avocado",
      "Toasted",
    ]

    wait(1s)
    tab.click("Start #1")
    expect tab.texts(css(".rail h2")) == ["Waiting 0", "Being made 1", "Ready 0"]
    expect tab.title() == "Tickets"
    tab.click("Mark ready #1")
    expect tab.texts(css(".rail-ready h3")) == ["#1 Ann"]
    tab.click("Picked up #1")
    expect tab.count(css(".ticket")) == 0 and deli.on_hand() == [8, 6, 3, 3, 0]
  })
}

test "a ticket is marked late once it's due" {
  play(() => {
    (deli, ann) = (open_small_deli(), joined("ann"))
    _ = ann.send(ordering([menu_line("Ham and Swiss")], Pickup {
      name: "Ann",
      time: Clock.now() + 1h,
    }))

    _ = ann.send(ordering([menu_line("Ham Deluxe")]))
    tab = deli.staff.open_tab("/tickets")
    expect tab.texts(css(".when .badge")) == ["For 10:00 AM"] and tab.title() == "(2) Tickets"
    wait(11m)
    expect tab.texts(css(".when .badge")) == ["Late", "For 10:00 AM"]
  })
}

test "staff cancel a ticket, and its customer reads why" {
  play(() => {
    (deli, ann) = (open_small_deli(), joined("ann"))
    _ = ann.send(ordering([menu_line("Ham Deluxe")]))
    tab = deli.staff.open_tab("/tickets")
    tab.click("Cancel #1")
    expect tab.has_text(css("dialog"), "its portions go back on the menu")
    tab.type("Tell the customer why", "The avocado was brown.")
    tab.click("Cancel ticket")
    expect deli.free() == [10, 8, 7, 4, 1]
    expect ann.open_tab("/orders")
      .is_visible("The deli canceled this order. The avocado was brown.")
  })
}

test "one ticket is picked up and a started one is written off, and everyone reads which" {
  play(() => {
    (staff, ann) = (open_sample_deli(), joined("ann"))
    for name in ["Caprese", "The Reuben"] { _ = ann.send(ordering([menu_line(name)])) }
    board = staff.open_tab("/tickets")
    for label in ["Start #1", "Start #2", "Mark ready #2", "Picked up #2", "Cancel #1"] {
      wait(1s)
      board.click(label)
    }

    expect board.is_visible("It has been started, so its portions are written off.")
    board.click("Cancel ticket")
    expect ann.open_tab("/orders").texts(css(".receipt :is(h2, .news)"))
      == ["Order #2", "Picked up. Thank you!", "Order #1", "The deli canceled this order."]

    board.click("All tickets")
    expect board.texts(css("tbody :is(strong, .badge)"))
      == ["#2 Pat", "Picked up", "#1 Pat", "Written off"]
    expect on_hand_and_held(staff, "Mozzarella") == (8, 0)
  })
}

test "staff sign in to the board, whose title counts new tickets even while it's hidden" {
  play(() => {
    (_, ann, tab) = (open_small_deli(), joined("ann"), open_tab("/sign-in"))
    sign_in_by_form(tab, "admin", "a-password")
    expect tab.address() == "/tickets" and tab.title() == "Tickets"
    tab.hide()
    wait(1m)
    _ = ann.send(ordering([menu_line("Ham Deluxe")]))
    wait(31s)
    expect tab.title() == "(1) Tickets"
  })
}

// ## Which account placed each order

fn tickets_on(board: BrowserTab) -> List<Text> { board.texts(css(".ticket :is(h3, .account)")) }

const ann_ticket: List<Text> = ["#1 Annie", "Account: ann@example.com"]
const joann_ticket: List<Text> = ["#2 Annie", "Account: joann@example.com"]

test "the board tells two Annies apart, and a new ticket comes with its account" {
  play(() => {
    (staff, ann, joann) = (open_sample_deli(), joined("ann"), joined("joann"))
    order_as_annie(ann)
    board = staff.open_tab("/tickets")
    expect tickets_on(board) == ann_ticket
    order_as_annie(joann)
    expect becomes_true(3s, () => board.is_visible("#2 Annie"))
    expect tickets_on(board) == ann_ticket + joann_ticket

    wait(1s)
    board.click("Start #1")
    expect tickets_on(board) == joann_ticket + ann_ticket
  })
}

test "a disabled account's ticket still waits, with its address, until staff cancel it" {
  play(() => {
    staff = open_sample_deli()
    order_as_annie(joined("joann"))
    staff.send(Server.people.set_disabled(id_of(staff, "joann"), true))
    (board, menu) = (staff.open_tab("/tickets"), open_tab("/", browser: "visitor"))
    expect board.texts(css(".rail-waiting .account")) == ["Account: joann@example.com"]
    expect texts_become(menu, menu_card(4), ["4 left", "Caprese"])

    click_all(board, ["Cancel #1", "Cancel ticket"])
    expect texts_become(menu, menu_card(4), ["5 left", "Caprese"])
    board.click("All tickets")
    expect board.texts(history_accounts) == ["#1 Annie", "Account: joann@example.com"]
  })
}

// ## The room that's booked

// Each ticket's heading and then its badges.
const badges = css(".ticket :is(h3, .when .badge)")

test "the board lists a quarter hour until it ends, and a waiting ticket says when to start" {
  play(() => {
    staff = open_stocked_deli_with_hours()
    board = staff.open_tab("/tickets")
    expect not board.is_visible("Sandwiches booked")
    _ = joined("ann").send(ordering_for("11:15"))
    expect texts_become(board, booked_lines, ["11:15 AM: 1 of 4"])
    expect texts_become(board, badges, ["#1 Pat", "For 11:15 AM", "Start by 11:00 AM"])

    staff.send(Server.kitchen.advance(1, :making))
    expect texts_become(board, badges, ["#1 Pat", "For 11:15 AM"])
    for status in [NextStatus.ready, :picked_up] { staff.send(Server.kitchen.advance(1, status)) }
    move_clock(2h + 14m)
    wait(5s)
    expect texts_become(board, booked_lines, ["11:15 AM: 1 of 4"])
    wait(1m)
    expect texts_become(board, booked_lines, [])
  })
}

test "the board follows orders that spill into earlier quarter hours, and their canceling" {
  play(() => {
    (staff, ann) = (open_stocked_deli_with_hours(), joined("ann"))
    _ = ann.send(ordering_for("12:00", 3))
    _ = joined("bob").send(ordering_for("12:00", 6))
    board = staff.open_tab("/tickets")
    expect texts_become(board, booked_lines, [
      "11:30 AM: 1 of 4", "11:45 AM: 4 of 4", "12:00 PM: 4 of 4",
    ])
    expect texts_become(board, badges, [
      "#1 Pat", "For 12:00 PM", "Start by 11:45 AM", "#2 Pat", "For 12:00 PM", "Start by 11:15 AM",
    ])

    expect board.count(css(".booked .danger")) == 0
    ann.send(Server.orders.cancel(1))
    without_ann: List<Text> = ["11:30 AM: 1 of 4", "11:45 AM: 4 of 4", "12:00 PM: 1 of 4"]
    expect texts_become(board, booked_lines, without_ann)
    wait(3s)
    click_all(board, ["Start #2", "Cancel #2", "Cancel ticket"])
    expect texts_become(board, badges, []) and texts_become(board, booked_lines, without_ann)
  })
}

test "the board has no line for an order that was refused for its portions" {
  play(() => {
    (staff, ann) = (open_stocked_deli_with_hours(), joined("ann"))
    _ = ann.send(ordering_for("11:15", 4))
    recount(staff, "Avocado", 0)
    expect ann.post_call(ordering_for("11:30", 1, "Green Goddess")).status() == 400
    expect texts_become(staff.open_tab("/tickets"), booked_lines, ["11:15 AM: 4 of 4"])
  })
}

test "orders stand when the pace falls and the day is cut short, and the board says so" {
  play(() => {
    staff = open_stocked_deli_with_hours()
    _ = joined("ann").send(ordering_for("12:00", 4))
    _ = joined("bob").send(ordering_for("14:00"))
    change_hours(staff, it => {
      it.pace = 2
      it.week.monday = open_day("11:00", "13:00")
    })

    _ = joined("cat").send(ordering_for("12:00", 2))
    for _ in 0..2 {
      board = staff.open_tab("/tickets")
      expect texts_become(board, booked_lines, [
        "11:45 AM: 2 of 2", "12:00 PM: 4 of 2", "2:00 PM: 1 of 2",
      ])
      expect board.texts(css(".booked .danger")) == ["12:00 PM: 4 of 2"]
      expect texts_become(board, badges, [
        "#1 Pat", "For 12:00 PM", "Start by 11:45 AM", "#3 Pat", "For 12:00 PM",
        "Start by 11:30 AM", "#2 Pat", "For 2:00 PM", "Start by 1:45 PM", "Outside hours",
      ])

      board.close()
      kill()
      start([])
    }

    change_hours(staff, it => it.week.monday = none)
    for status in [NextStatus.making, :ready] { staff.send(Server.kitchen.advance(1, status)) }
    expect staff.open_tab("/tickets").count(css(".badge", text: "Outside hours")) == 3
    expect staff.open_tab("/").is_visible("Closed today")
  })
}

test "orders from before the hours were saved stand, and take no room" {
  play(() => {
    staff = open_stocked_deli()
    _ = joined("ann").send(ordering([menu_line("Caprese")]))
    _ = joined("bob").send(ordering_for("12:00", 5))
    board = staff.open_tab("/tickets")
    expect texts_become(board, badges, ["#1 Pat", "#2 Pat", "For 12:00 PM"])
    set_hours(staff)
    expect texts_become(board, badges, ["#1 Pat", "Outside hours", "#2 Pat", "For 12:00 PM"])
    expect texts_become(board, booked_lines, [])
    expect at_checkout_with_capreses(joined("cat"), 16).texts(offered_times)[0] == "12:00 PM"
  })
}

test "the board gives the weekday of a quarter hour that isn't today, as far as 12 hours ahead" {
  play(() => {
    staff = open_stocked_deli_with_hours()
    change_hours(staff, it => {
      it.zone = "Asia/Tokyo"
      it.week = every_day("00:00", "23:45")
    })

    // It's 6:00 PM there, and midnight is no pickup time.
    ann = joined("ann")
    for (time, quantity) in [("15:15", 5), ("21:00", 1)] {
      _ = ann.send(ordering_for(time, quantity))
    }

    board = staff.open_tab("/tickets")
    expect texts_become(board, booked_lines, [
      "11:45 PM: 1 of 4",
      "12:15 AM on Tuesday: 4 of 4",
      "6:00 AM on Tuesday: 1 of 4",
    ])

    expect texts_become(board, badges, [
      "#1 Pat",
      "For 12:15 AM on Tuesday",
      "Start by 11:30 PM",
      "#2 Pat",
      "For 6:00 AM on Tuesday",
      "Start by 5:45 AM on Tuesday",
    ])
  })
}
