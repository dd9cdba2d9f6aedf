// The deli's times read by the server's rules for its zone, whatever rules the browser has.
import test_tabs { BrowserTab, css }
import tzdata
import zone { Zone }
import server/scenarios { becomes_true, move_clock }
import ../share/week { every_day }
import ./account { joined }
import ./helpers/delis { open_sample_deli }
import ./helpers/requests { change_hours, lunch_hours, ordering_for, set_hours }
import ./helpers/tabs { at_checkout, offered_times }
import ./helpers/times { monday }
import ./hours { Settings }
import ./main { play }

with scenarios, test_tabs

// Asking for a size moves a test to Chromium, whose rules for the zones aren't the server's.
fn use_chromium(tab: BrowserTab) { _ = tab.bounding_box(css("main")) }

fn times_on(board: BrowserTab) -> List<Text> {
  board.texts(css(":is(.booked li, .when .badge:not(.warning))"))
}

test "Havana's pickup times are those of its hours, though Chromium 156 has it an hour behind" {
  set_time_limit(5m)
  play(() => {
    staff = open_sample_deli()
    set_hours(staff, Settings { ..lunch_hours(), zone: "America/Havana" })
    tab = at_checkout(joined("ann"), "Caprese")
    use_chromium(tab)
    expect tab.texts(offered_times) == [
      "11:15 AM", "11:30 AM", "11:45 AM", "12:00 PM", "12:15 PM", "12:30 PM", "12:45 PM", "1:00 PM",
      "1:15 PM", "1:30 PM", "1:45 PM", "2:00 PM",
    ]

    tab.click("Place order")
    expect tab.has_text(css(".receipt"), "We'll make it for 11:15 AM.")
    board = staff.open_tab("/tickets")
    expect times_on(board) == ["11:15 AM: 1 of 4", "For 11:15 AM", "Start by 11:00 AM"]
  })
}

test "an order that's left waiting keeps its time after the clocks change" {
  play(() => {
    (staff, ann) = (open_sample_deli(), joined("ann"))
    set_hours(staff, Settings { ..lunch_hours(), zone: "America/New_York" })
    _ = ann.send(ordering_for("16:15"))
    move_clock(24h * 20)
    board = staff.open_tab("/tickets")
    expect times_on(board)[..2] == ["For 11:15 AM on Monday", "Start by 11:00 AM on Monday"]
  })
}

test "in every zone, the checkout, My orders and the board go by the server's clock" {
  set_time_limit(10m)
  play(() => {
    (staff, ann) = (open_sample_deli(), joined("ann"))
    set_hours(staff, Settings { ..lunch_hours(), week: every_day("00:00", "23:45") })
    _ = ann.send(ordering_for("16:00"))
    (checkout, mine) = (at_checkout(ann, "Caprese"), ann.open_tab("/orders"))
    board = staff.open_tab("/tickets")
    use_chromium(board)

    // Each part has every eighth zone, so that they can run side by side.
    part = each(0..8)
    var misread = List<Text>()
    for i, name in tzdata.names() {
      if i % 8 != part { continue }
      change_hours(staff, it => it.zone = name)
      clocks = tzdata.load(name) else panic("it's listed")
      (due, start) = (on_clock(clocks, monday("16:00")), on_clock(clocks, monday("15:45")))
      times = ann.send(Server.hours.room_left())?.keys() else []
      is_right = becomes_true(3s, () => {
        checkout.texts(offered_times) == times.map(time => on_clock(clocks, time))
          and mine.has_text(css(".receipt"), "We'll make it for {due}.")
          and times_on(board) == ["{due}: 1 of 4", "For {due}", "Start by {start}"]
      })

      if not is_right { misread.push(name) }
    }

    expect misread == []
  })
}

fn on_clock(clocks: Zone, at: Moment) -> Text {
  is_today = clocks.format("%F", at) == clocks.format("%F", Clock.now())
  clocks.format(if is_today { "%-I:%M %p" } else { "%-I:%M %p on %A" }, at)
}
