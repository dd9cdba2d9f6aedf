// What the board tells staff about the room that's booked.
import test_tabs { css }
import server/scenarios { kill, move_clock, start, wait }
import ../share/status { NextStatus }
import ../share/week { every_day, open_day }
import ./account { joined }
import ./helpers/delis { open_stocked_deli, open_stocked_deli_with_hours }
import ./helpers/requests { change_hours, menu_line, ordering, ordering_for, recount, set_hours }
import ./helpers/tabs {
  at_checkout_with_capreses, booked_lines, click_all, offered_times, texts_become,
}
import ./helpers/times { monday }
import ./kitchen
import ./main { play }
import ./orders
import ./schedule { Schedule }

with scenarios, test_tabs

// Each ticket's heading and then its badges.
const badges = css(".ticket :is(h3, .when .badge)")

test "the board lists a quarter hour until it ends, and a waiting ticket says when to start" {
  play(() => {
    staff = open_stocked_deli_with_hours()
    board = staff.open_tab("/tickets")
    expect not board.is_visible("Sandwiches booked")
    _ = joined("ann").send(ordering_for("11:15"))
    expect texts_become(board, booked_lines, ["11:15 AM: 1 of 4"])
    expect texts_become(board, badges, ["#1 Pat", "For 11:15 AM", "Start by 11:00 AM"])

    staff.send(Server.kitchen.advance(1, :making))
    expect texts_become(board, badges, ["#1 Pat", "For 11:15 AM"])
    for status in [NextStatus.ready, :picked_up] { staff.send(Server.kitchen.advance(1, status)) }
    move_clock(2h + 14m)
    wait(5s)
    expect texts_become(board, booked_lines, ["11:15 AM: 1 of 4"])
    wait(1m)
    expect texts_become(board, booked_lines, [])
  })
}

test "the board follows orders that spill into earlier quarter hours, and their canceling" {
  play(() => {
    (staff, ann) = (open_stocked_deli_with_hours(), joined("ann"))
    _ = ann.send(ordering_for("12:00", 3))
    _ = joined("bob").send(ordering_for("12:00", 6))
    board = staff.open_tab("/tickets")
    expect texts_become(board, booked_lines, [
      "11:30 AM: 1 of 4", "11:45 AM: 4 of 4", "12:00 PM: 4 of 4",
    ])
    expect texts_become(board, badges, [
      "#1 Pat", "For 12:00 PM", "Start by 11:45 AM", "#2 Pat", "For 12:00 PM", "Start by 11:15 AM",
    ])

    expect board.count(css(".booked .danger")) == 0
    ann.send(Server.orders.cancel(1))
    without_ann: List<Text> = ["11:30 AM: 1 of 4", "11:45 AM: 4 of 4", "12:00 PM: 1 of 4"]
    expect texts_become(board, booked_lines, without_ann)
    wait(3s)
    click_all(board, ["Start #2", "Cancel #2", "Cancel ticket"])
    expect texts_become(board, badges, []) and texts_become(board, booked_lines, without_ann)
  })
}

test "the board has no line for an order that was refused for its portions" {
  play(() => {
    (staff, ann) = (open_stocked_deli_with_hours(), joined("ann"))
    _ = ann.send(ordering_for("11:15", 4))
    recount(staff, "Avocado", 0)
    expect ann.post_call(ordering_for("11:30", 1, "Green Goddess")).status() == 400
    expect texts_become(staff.open_tab("/tickets"), booked_lines, ["11:15 AM: 4 of 4"])
  })
}

test "orders stand when the pace falls and the day is cut short, and the board says so" {
  play(() => {
    staff = open_stocked_deli_with_hours()
    _ = joined("ann").send(ordering_for("12:00", 4))
    _ = joined("bob").send(ordering_for("14:00"))
    change_hours(staff, it => {
      it.pace = 2
      it.week.monday = open_day("11:00", "13:00")
    })

    _ = joined("cat").send(ordering_for("12:00", 2))
    for _ in 0..2 {
      board = staff.open_tab("/tickets")
      expect texts_become(board, booked_lines, [
        "11:45 AM: 2 of 2", "12:00 PM: 4 of 2", "2:00 PM: 1 of 2",
      ])
      expect board.texts(css(".booked .danger")) == ["12:00 PM: 4 of 2"]
      expect texts_become(board, badges, [
        "#1 Pat", "For 12:00 PM", "Start by 11:45 AM", "#3 Pat", "For 12:00 PM",
        "Start by 11:30 AM", "#2 Pat", "For 2:00 PM", "Start by 1:45 PM", "Outside hours",
      ])

      board.close()
      kill()
      start([])
    }

    change_hours(staff, it => it.week.monday = none)
    for status in [NextStatus.making, :ready] { staff.send(Server.kitchen.advance(1, status)) }
    expect staff.open_tab("/tickets").count(css(".badge", text: "Outside hours")) == 3
    expect staff.open_tab("/").is_visible("Closed today")
  })
}

test "orders from before the hours were saved stand, and take no room" {
  play(() => {
    staff = open_stocked_deli()
    _ = joined("ann").send(ordering([menu_line("Caprese")]))
    _ = joined("bob").send(ordering_for("12:00", 5))
    board = staff.open_tab("/tickets")
    expect texts_become(board, badges, ["#1 Pat", "#2 Pat", "For 12:00 PM"])
    set_hours(staff)
    expect texts_become(board, badges, ["#1 Pat", "Outside hours", "#2 Pat", "For 12:00 PM"])
    expect texts_become(board, booked_lines, [])
    expect at_checkout_with_capreses(joined("cat"), 16).texts(offered_times)[0] == "12:00 PM"
  })
}

test "the board gives the weekday of a quarter hour that isn't today, as far as 12 hours ahead" {
  play(() => {
    staff = open_stocked_deli_with_hours()
    change_hours(staff, it => {
      it.zone = "Asia/Tokyo"
      it.week = every_day("00:00", "23:45")
    })

    // It's 6:00 PM there, and midnight is no pickup time.
    ann = joined("ann")
    for (time, quantity) in [("15:15", 5), ("21:00", 1)] {
      _ = ann.send(ordering_for(time, quantity))
    }

    board = staff.open_tab("/tickets")
    expect texts_become(board, booked_lines, [
      "11:45 PM: 1 of 4",
      "12:15 AM on Tuesday: 4 of 4",
      "6:00 AM on Tuesday: 1 of 4",
    ])

    expect texts_become(board, badges, [
      "#1 Pat",
      "For 12:15 AM on Tuesday",
      "Start by 11:30 PM",
      "#2 Pat",
      "For 6:00 AM on Tuesday",
      "Start by 5:45 AM on Tuesday",
    ])
  })
}

test "opening and closing are themselves within the hours" {
  lunch = Schedule { zone: "UTC", week: every_day("11:00", "14:00"), pace: 4 }.timetable()
  expect not lunch.is_outside_hours(monday(each("11:00", "12:07", "14:00")))
  expect lunch.is_outside_hours(each(monday("11:00") - 1ms, monday("14:00") + 1ms))
}
