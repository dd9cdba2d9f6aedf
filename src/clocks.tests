// The deli's times read by the server's rules for its zone, whatever rules the browser has.
import test_tabs { BrowserTab, css }
import server/scenarios
import ./account { joined }
import ./checkout { at_checkout }
import ./hours { Settings, lunch_hours, set_hours }
import ./main { play }
import ./pickup { offered }
import ./sample { open_sample_deli }

with scenarios, test_tabs

// Asking for a size moves a test to Chromium, whose rules for the zones aren't the server's.
fn use_chromium(tab: BrowserTab) { _ = tab.bounding_box(css("main")) }

test "Havana's pickup times are those of its hours, though Chromium 156 has it an hour behind" {
  set_time_limit(5m)
  play(() => {
    staff = open_sample_deli()
    set_hours(staff, Settings { ..lunch_hours(), zone: "America/Havana" })
    tab = at_checkout(joined("ann"), "Caprese")
    use_chromium(tab)
    expect offered(tab) == [
      "11:15 AM", "11:30 AM", "11:45 AM", "12:00 PM", "12:15 PM", "12:30 PM", "12:45 PM", "1:00 PM",
      "1:15 PM", "1:30 PM", "1:45 PM", "2:00 PM",
    ]

    tab.click("Place order")
    expect tab.has_text(css(".receipt"), "We'll make it for 11:15 AM.")
    board = staff.open_tab("/tickets")
    expect board.texts(css(":is(.booked li, .when .badge)"))
      == ["11:15 AM: 1 of 4", "For 11:15 AM", "Start by 11:00 AM"]
  })
}
