// The times that the checkout offers, and which of them an order is for.
import test_tabs { BrowserTab, css }
import server/scenarios { becomes_true, move_clock, wait }
import ./account { joined }
import ./helpers/delis {
  open_sample_deli, open_small_deli, open_stocked_deli, open_stocked_deli_with_hours,
}
import ./helpers/requests { due_times, ordering_for, portions_held, set_hours }
import ./helpers/tabs {
  at_checkout, at_checkout_with_capreses, booked_lines, click_all, offered_times, order_news,
  selected_time, set_capreses, texts_become,
}
import ./helpers/times { monday }
import ./main { play }
import ./orders

with scenarios, test_tabs

// ## Before the hours are saved

test "before the hours are saved, the checkout lists eight hours of times, which book no room" {
  play(() => {
    staff = open_sample_deli()
    tab = at_checkout(joined("ann"), "Caprese")
    expect tab.texts(css("select option")) == [
      "As soon as possible", "9:30 AM", "9:45 AM", "10:00 AM", "10:15 AM", "10:30 AM", "10:45 AM",
      "11:00 AM", "11:15 AM", "11:30 AM", "11:45 AM", "12:00 PM", "12:15 PM", "12:30 PM",
      "12:45 PM", "1:00 PM", "1:15 PM", "1:30 PM", "1:45 PM", "2:00 PM", "2:15 PM", "2:30 PM",
      "2:45 PM", "3:00 PM", "3:15 PM", "3:30 PM", "3:45 PM", "4:00 PM", "4:15 PM", "4:30 PM",
      "4:45 PM", "5:00 PM", "5:15 PM",
    ]

    tab.type("Pickup", "5:15 PM")
    tab.click("Place order")
    expect tab.texts(order_news) == ["Your portions are set aside. We'll make it for 5:15 PM."]
    board = staff.open_tab("/tickets")
    expect board.texts(css(".when .badge")) == ["For 5:15 PM"]
    expect not board.is_visible("Sandwiches booked") and board.texts(booked_lines).is_empty()
  })
}

test "before the hours are saved, a time that passes while the page is open is explained" {
  play(() => {
    _ = open_small_deli()
    tab = at_checkout(joined("ann"), "Ham and Swiss")
    tab.type("Pickup", "9:30 AM")
    tab.hide()
    wait(1h)
    tab.show()
    tab.click("Place order")
    expect tab.is_visible("That time has passed. Choose a later one.")
  })
}

test "before the hours are saved, a chosen time is still shown once it has passed, but is refused" {
  play(() => {
    _ = open_small_deli()
    tab = at_checkout(joined("ann"), "Ham and Swiss")
    tab.type("Pickup", "9:30 AM")
    tab.click("Back to the menu")
    tab.hide()
    wait(1h)
    tab.show()
    click_all(tab, ["Check out", "Place order"])
    expect tab.is_visible("That time has passed. Choose a later one.")
    tab.type("Pickup", "As soon as possible")
    tab.click("Place order")
    expect tab.has_text(css(".receipt"), "as soon as we can")
  })
}

// ## Once they are

const is_gone = "That time is no longer available. Choose another."
const has_no_time = "We have no pickup time for this bag in the next 12 hours."

fn alerts(tab: BrowserTab) -> List<Text> {
  tab.texts(css("form :is(.alert, .field-error, .form-error)"))
}

test "the checkout offers the day's pickup times, and orders for the soonest" {
  play(() => {
    staff = open_stocked_deli_with_hours()
    tab = at_checkout(joined("ann"), "Caprese")
    expect tab.texts(offered_times) == [
      "11:15 AM", "11:30 AM", "11:45 AM", "12:00 PM", "12:15 PM", "12:30 PM", "12:45 PM", "1:00 PM",
      "1:15 PM", "1:30 PM", "1:45 PM", "2:00 PM",
    ]

    expect tab.texts(selected_time) == ["11:15 AM"] and alerts(tab).is_empty()
    tab.click("Place order")
    expect tab.has_text(css(".receipt"), "We'll make it for 11:15 AM.")
    expect due_times(staff) == [monday("11:15")]
  })
}

test "the checkout's times keep up with the bag, and with other people's orders" {
  play(() => {
    (_, ann) = (open_stocked_deli_with_hours(), joined("ann"))
    _ = ann.send(ordering_for("12:00", 3))
    _ = joined("bob").send(ordering_for("12:00", 6))
    tab = at_checkout(joined("cat"), "Caprese")
    for (quantity, soonest) in [(7, "11:30 AM"), (8, "12:30 PM"), (16, "1:00 PM")] {
      set_capreses(tab, quantity)
      expect tab.texts(selected_time) == [soonest]
    }

    set_capreses(tab, 17)
    expect alerts(tab) == [has_no_time] and tab.is_disabled("Place order")
    set_capreses(tab, 8)
    ann.send(Server.orders.cancel(1))
    expect texts_become(tab, selected_time, ["12:00 PM"])
    expect tab.is_enabled("Place order")
  })
}

test "whoever loses the last place is told once, keeps their bag, and orders for another time" {
  play(() => {
    staff = open_stocked_deli_with_hours()
    _ = joined("ann").send(ordering_for("11:15", 3))
    (bob, cat) = (at_checkout(joined("bob"), "Caprese"), at_checkout(joined("cat"), "The Reuben"))
    has_picked = each(false, true)
    if has_picked { bob.click("11:15 AM") }

    // Bob clicks first, on a bad connection, and Cat's order overtakes his.
    bob.set_network(:lost_request(99))
    bob.click("Place order")
    cat.click("Place order")
    wait(3s)
    expect bob.texts(selected_time) == ["11:15 AM"] and alerts(bob) == ["Sending your order…"]
    expect bob.is_disabled("11:30 AM")
    bob.set_network(:ok)
    wait(10s)
    expect alerts(bob) == [is_gone] and bob.has_text(css("#bag"), "1 × Caprese")
    expect bob.texts(offered_times).size == 11 and bob.texts(offered_times)[0] == "11:30 AM"
    expect portions_held(staff) == 15 + 6 and bob.is_disabled("Place order") == has_picked

    expect bob.texts(selected_time).is_empty() == has_picked
    if has_picked { bob.click("11:30 AM") }
    expect bob.texts(selected_time) == ["11:30 AM"] and bob.is_enabled("Place order")
    bob.click("Place order")
    expect bob.has_text(css(".receipt"), "We'll make it for 11:30 AM.")
  })
}

test "a time that was picked never changes by itself, but the soonest moves on" {
  play(() => {
    (staff, ann) = (open_stocked_deli_with_hours(), joined("ann"))
    (bob, cat) = (at_checkout(joined("bob"), "Caprese"), at_checkout(joined("cat"), "Caprese"))
    bob.click("11:15 AM")
    _ = ann.send(ordering_for("11:15", 4))
    expect becomes_true(
      3s,
      () => alerts(bob) == [is_gone] and cat.texts(selected_time) == ["11:30 AM"],
    )
    expect alerts(cat).is_empty()
    for _ in 0..2 {
      expect bob.texts(selected_time).is_empty() and bob.is_disabled("Place order")
      expect bob.is_visible("You picked 11:15 AM.")
      expect alerts(bob) == [is_gone] and bob.texts(offered_times)[0] == "11:30 AM"
      bob.reload()
    }

    bob.click("1:00 PM")
    expect alerts(bob).is_empty()

    // An earlier time that comes free moves Cat's, and not Bob's.
    ann.send(Server.orders.cancel(1))
    expect texts_become(cat, selected_time, ["11:15 AM"])
    wait(3s)
    for tab in [bob, cat] { tab.click("Place order") }
    expect due_times(staff) == [monday("11:15"), monday("13:00")]
  })
}

test "an order is for the time that's shown, after another tab has picked a different one" {
  play(() => {
    (staff, ann) = (open_stocked_deli_with_hours(), joined("ann"))
    tab = at_checkout(ann, "Caprese")
    tab.click("12:00 PM")
    ann.open_tab("/checkout").click("1:00 PM")
    expect texts_become(tab, selected_time, ["1:00 PM"])
    tab.click("Place order")
    expect due_times(staff) == [monday("13:00")]

    // The next bag starts with the soonest again.
    click_all(tab, ["Menu", "Add Caprese", "Check out"])
    expect tab.texts(selected_time) == ["11:15 AM"]
  })
}

test "an order that fills its own time goes in once, and isn't called unavailable meanwhile" {
  set_time_limit(5m)
  play(() => {
    staff = open_stocked_deli_with_hours()
    tab = at_checkout_with_capreses(joined("ann"), 4)
    if each(false, true) { tab.click("11:15 AM") }
    tab.set_network(each(:lost_reply(3), :repeat(5s)))
    tab.click("Place order")
    expect not becomes_true(45s, () => tab.screen().contains("available"))
    expect tab.address() == "/orders" and due_times(staff) == [monday("11:15")]
  })
}

// This leaves the devices' clocks as they were, so the times have to go by the server's.
test "the checkout's times keep up with the clock" {
  play(() => {
    _ = open_stocked_deli_with_hours()
    (one, five) =
      (at_checkout(joined("ann"), "Caprese"), at_checkout_with_capreses(joined("bob"), 5))
    move_clock(2h + 4m)
    wait(3s)
    expect one.texts(selected_time) == ["11:15 AM"] and five.texts(selected_time) == ["11:30 AM"]
    wait(2m)
    expect one.texts(selected_time) == ["11:30 AM"] and five.texts(selected_time) == ["11:45 AM"]
    move_clock(2h + 45m)
    expect becomes_true(3s, () => alerts(one) == [has_no_time] and one.is_disabled("Place order"))
    move_clock(9h + 24m)
    expect texts_become(one, offered_times, ["11:15 AM on Tuesday"])
    expect one.is_enabled("Place order") and alerts(five) == [has_no_time]
  })
}

test "a checkout that's open when the hours are first saved goes over to them" {
  play(() => {
    staff = open_stocked_deli()
    (ann, bob) = (at_checkout(joined("ann"), "Caprese"), at_checkout(joined("bob"), "Caprese"))
    bob.type("Pickup", "9:30 AM")

    // Ann's order for as soon as possible arrives too late.
    ann.set_network(:late_request(5s))
    ann.click("Place order")
    set_hours(staff)
    ann.set_network(:ok)
    wait(8s)
    expect alerts(ann) == [is_gone]
      and ann.texts(selected_time) == ["11:15 AM"]
      and ann.texts(offered_times).size == 12
    expect alerts(bob) == [is_gone] and bob.is_disabled("Place order")
    expect due_times(staff).is_empty()
  })
}
