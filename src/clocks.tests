// The deli's times read by the server's rules for its zone, whatever rules the browser has.
import test_tabs { BrowserTab, css, open_blank_tab }
import tzdata
import zone { Zone }
import server/scenarios { becomes_true, move_clock, wait }
import ../share/week { every_day }
import ./account { joined, sign_in_by_form }
import ./helpers/delis { open_sample_deli, open_small_deli, open_stocked_deli_with_hours }
import ./helpers/requests {
  change_hours, due_times, lunch_hours, menu_line, ordering, ordering_for, set_hours,
}
import ./helpers/tabs { at_checkout, click_all, offered_times, selected_time }
import ./helpers/times { monday, utc }
import ./hours { Settings }
import ./main { play }
import ./orders { Pickup }

with scenarios, test_tabs

fn tab_in_tokyo(name: Str, address: Str) -> BrowserTab {
  tab = open_blank_tab("{name} in Tokyo")
  tab.set_time_zone("Asia/Tokyo")
  tab.visit("/sign-in")
  sign_in_by_form(tab, name, "a-password")
  tab.visit(address)
  tab
}

fn both_show(mine: BrowserTab, board: BrowserTab, time: Str) -> Bool {
  becomes_true(3s, () => {
    mine.is_visible("Your portions are set aside. We'll make it for {time}.")
      and board.is_visible("For {time}")
  })
}

test "a pickup time is shown in the deli's zone once it has one, with its day if that isn't today" {
  set_time_limit(5m)
  play(() => {
    (deli, ann) = (open_small_deli(), joined("ann"))
    time = Clock.now().round_down(1h) + 2h
    _ = ann.send(ordering([menu_line("Ham Deluxe")], Pickup { name: "Ann", time }))
    (mine, board) = (tab_in_tokyo("ann", "/orders"), tab_in_tokyo("admin", "/tickets"))
    expect both_show(mine, board, "8:00 PM")
    set_hours(deli.staff, Settings { ..lunch_hours(), zone: "Asia/Kathmandu" })
    expect both_show(mine, board, "4:45 PM")
    change_hours(deli.staff, it => it.zone = "Pacific/Honolulu")
    expect both_show(mine, board, "1:00 AM on Monday")
    move_clock(1h)  // That's the server's, so the devices are now wrong.
    expect both_show(mine, board, "1:00 AM")
  })
}

test "someone in Tokyo orders by New York's clocks, on the night that they go forward" {
  set_time_limit(5m)
  play(() => {
    (staff, _) = (open_stocked_deli_with_hours(), joined("ann"))
    change_hours(staff, it => it.zone = "America/New_York")
    wait(utc("2027-03-14T04:00") - Clock.now())
    tab = tab_in_tokyo("ann", "/")
    click_all(tab, ["Add Caprese", "Check out"])
    expect tab.texts(offered_times)
      == ["11:15 AM", "11:30 AM", "11:45 AM", "12:00 PM"].map(time => "{time} on Sunday")
    expect tab.texts(selected_time) == ["11:15 AM on Sunday"]
    tab.click("Place order")
    expect both_show(tab, tab_in_tokyo("admin", "/tickets"), "11:15 AM on Sunday")
    expect due_times(staff) == [utc("2027-03-14T15:15")]
  })
}

// Asking for a size moves a test to Chromium, whose rules for the zones aren't the server's.
fn use_chromium(tab: BrowserTab) { _ = tab.bounding_box(css("main")) }

fn times_on(board: BrowserTab) -> List<Text> {
  board.texts(css(":is(.booked li, .when .badge:not(.warning))"))
}

test "Havana's pickup times are those of its hours, though Chromium 156 has it an hour behind" {
  set_time_limit(5m)
  play(() => {
    staff = open_sample_deli()
    set_hours(staff, Settings { ..lunch_hours(), zone: "America/Havana" })
    tab = at_checkout(joined("ann"), "Caprese")
    use_chromium(tab)
    expect tab.texts(offered_times) == [
      "11:15 AM", "11:30 AM", "11:45 AM", "12:00 PM", "12:15 PM", "12:30 PM", "12:45 PM", "1:00 PM",
      "1:15 PM", "1:30 PM", "1:45 PM", "2:00 PM",
    ]

    tab.click("Place order")
    expect tab.has_text(css(".receipt"), "We'll make it for 11:15 AM.")
    board = staff.open_tab("/tickets")
    expect times_on(board) == ["11:15 AM: 1 of 4", "For 11:15 AM", "Start by 11:00 AM"]
  })
}

test "an order that's left waiting keeps its time after the clocks change" {
  play(() => {
    (staff, ann) = (open_sample_deli(), joined("ann"))
    set_hours(staff, Settings { ..lunch_hours(), zone: "America/New_York" })
    _ = ann.send(ordering_for("16:15"))
    move_clock(24h * 20)
    board = staff.open_tab("/tickets")
    expect times_on(board)[..2] == ["For 11:15 AM on Monday", "Start by 11:00 AM on Monday"]
  })
}

test "in every zone, the checkout, My orders and the board go by the server's clock" {
  set_time_limit(10m)
  play(() => {
    (staff, ann) = (open_sample_deli(), joined("ann"))
    set_hours(staff, Settings { ..lunch_hours(), week: every_day("00:00", "23:45") })
    _ = ann.send(ordering_for("16:00"))
    (checkout, mine) = (at_checkout(ann, "Caprese"), ann.open_tab("/orders"))
    board = staff.open_tab("/tickets")
    use_chromium(board)

    // Each part has every eighth zone, so that they can run side by side.
    part = each(0..8)
    var misread = List<Text>()
    for i, name in tzdata.names() {
      if i % 8 != part { continue }
      change_hours(staff, it => it.zone = name)
      zone_rules = tzdata.load(name) else panic("it's listed")
      (due, start) = (on_clock(zone_rules, monday("16:00")), on_clock(zone_rules, monday("15:45")))
      times = ann.send(Server.hours.room_left())?.keys() else []
      is_right = becomes_true(3s, () => {
        checkout.texts(offered_times) == times.map(time => on_clock(zone_rules, time))
          and mine.has_text(css(".receipt"), "We'll make it for {due}.")
          and times_on(board) == ["{due}: 1 of 4", "For {due}", "Start by {start}"]
      })

      if not is_right { misread.push(name) }
    }

    expect misread == []
  })
}

fn on_clock(zone_rules: Zone, at: Moment) -> Text {
  is_today = zone_rules.format("%F", at) == zone_rules.format("%F", Clock.now())
  zone_rules.format(if is_today { "%-I:%M %p" } else { "%-I:%M %p on %A" }, at)
}
