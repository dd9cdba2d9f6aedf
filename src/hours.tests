// Staff set the hours, the zone and the pace.
import test_tabs { css, open_tab }
import server/scenarios { anonymous, kill, start, wait }
import ../share/week { open_day }
import ./account { joined, signed_in }
import ./helpers/delis { open_small_deli }
import ./helpers/requests { change_hours, lunch_hours, set_hours }
import ./helpers/tabs { texts_become }
import ./main { play }
import ./people { invited }

with scenarios, test_tabs

test "staff fill in the Hours screen, and it lasts through a restart" {
  set_time_limit(5m)
  play(() => {
    (sam, _) = invited("sam", :staff)
    tab = sam.open_tab("/")
    tab.click("Hours")
    tab.type("Time zone", "new york")
    tab.click(css("[role=option]", text: "America/New_York"))
    tab.type("Pace, in sandwiches each quarter hour", "999")
    for (day, opens, closes) in [("Monday", "11:00", "14:00"), ("Sunday", "00:00", "23:45")] {
      tab.click(day)
      tab.type("{day} opens", opens)
      tab.type("{day} closes", closes)
    }

    tab.click("Save")
    expect tab.is_visible("The hours are saved.")
    kill()
    start([])
    week = Week { monday: open_day("11:00", "14:00"), sunday: open_day("00:00", "23:45") }
    expect sam.send(Server.hours.settings())
      == Settings { zone: "America/New_York", week, pace: 999 }

    tab.reload()
    expect tab.value("Time zone") == "America/New_York" and tab.value("Monday closes") == "14:00"
    tab.click("Monday")
    tab.click("Save")
    expect sam.send(Server.hours.settings()).week == Week { ..week, monday: none }
  })
}

test "the Hours screen says what's wrong with an entry, and saves nothing" {
  set_time_limit(5m)
  play(() => {
    staff = signed_in("admin")
    set_hours(staff)
    tab = staff.open_tab("/hours")
    (field, typed, message) = each(
      ("Pace, in sandwiches each quarter hour", "0", "Enter a whole number from 1 to 999."),
      ("Pace, in sandwiches each quarter hour", "1000", "Enter a whole number from 1 to 999."),
      ("Monday closes", "11:00", "Closing has to be later in the day than opening."),
      ("Monday opens", "11:10", "Choose a time on a quarter hour, such as 11:00 or 11:15."),
      ("Time zone", "Mars/Olympus", "Choose a time zone from the list."),
    )

    tab.type(field, typed)
    tab.click("Save")
    expect tab.is_visible(message) and staff.send(Server.hours.settings()) == lunch_hours()
  })
}

test "the server refuses a bad pace, time or zone, and any change by a customer" {
  play(() => {
    staff = signed_in("admin")
    saving = Server.hours.save(Edit.of(Settings {}, lunch_hours()))
    good = staff.new_call(saving).body
    for (from, to) in [
      (`"pace":4`, `"pace":0`),
      (`"pace":4`, `"pace":1000`),
      (`"pace":4`, `"pace":null`),
      (`"14:00`, `"11:00`),
      (`"14:00`, `"10:45`),
      (`"14:00`, `"14:05`),
      (`"UTC"`, `"Mars/Olympus"`),
      (`"UTC"`, `null`),
    ] {
      expect staff.post("/_calls/hours/save", good.replace(from, to)).status() == 400
    }

    expect joined("ann").send(saving) fails e and e.kind is :forbidden
    expect anonymous().send(saving) fails e and e.kind is :signed_out
    expect staff.send(Server.hours.settings()) == Settings {}
    expect staff.post("/_calls/hours/save", good).status() == 200
  })
}

test "a save from a stale screen doesn't undo someone else's" {
  play(() => {
    staff = signed_in("admin")
    set_hours(staff)
    change_hours(staff, it => it.pace = 2)
    stale = Edit.of(lunch_hours(), Settings { ..lunch_hours(), zone: "Asia/Tokyo" })
    expect staff.send(Server.hours.save(stale)) fails e and e.code == "changed_elsewhere"
    expect staff.send(Server.hours.settings()) == Settings { ..lunch_hours(), pace: 2 }
  })
}

test "the menu gives the hours of the day that it is at the deli" {
  play(() => {
    (deli, tab) = (open_small_deli(), open_tab("/"))
    says = css(".hours")
    expect tab.texts(says).is_empty()
    week = Week { monday: open_day("11:00", "14:00"), sunday: open_day("08:30", "12:45") }
    set_hours(deli.staff, Settings { ..lunch_hours(), week })
    expect texts_become(tab, says, ["Open today 11:00 AM to 2:00 PM"])

    // In Honolulu it's still Sunday, for another hour.
    change_hours(deli.staff, it => it.zone = "Pacific/Honolulu")
    expect texts_become(tab, says, ["Open today 8:30 AM to 12:45 PM"])
    change_hours(deli.staff, it => it.week.monday = none)
    wait(1h)
    expect texts_become(tab, says, ["Closed today"])
  })
}

test "the clocks that the page is sent read as the zone does, at each change and between them" (
  years_on: u8,
  minutes_back: u32,
) {
  now = before_any_order + 24h * 365 * (1 + years_on % 40)
  for name in tzdata.names() {
    zone_rules = tzdata.load(name) else panic("it's listed")
    sent = clocks_for(zone_rules, now)
    var moments: List<Moment> = [now + 12h, max(before_any_order, now - 1m * minutes_back)]
    for near in copy moments {
      change = zone_rules.previous_change(near) else continue
      if change > before_any_order { moments += [change - 1ms, change] }
    }

    for at in moments {
      expect sent.read(at) == (zone_rules.to_local(at).date, zone_rules.to_local(at).time)
    }
  }
}
