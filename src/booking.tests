// Orders take room in the kitchen's quarter hours. checkout_times.tests has the same on the page.
import calls { Seen }
import tzdata
import server/scenarios { anonymous, kill, start, wait }
import ../share/room { times_for }
import ../share/status { Status }
import ../share/week { Week, every_day }
import ./account { joined }
import ./helpers/delis { open_small_deli, open_stocked_deli_with_hours }
import ./helpers/racing { Lag, race }
import ./helpers/requests {
  change_hours, menu_line, ordering, ordering_for, portions_held, recount, set_hours,
}
import ./helpers/times { monday, utc }
import ./hours
import ./kitchen
import ./main { play }
import ./orders { Pickup }
import ./state { empty_state }

with scenarios

fn room_now() -> RoomLeft {
  anonymous().send(Server.hours.room_left()) else panic("no hours")
}

// The room at 11:15, 11:30, 11:45 and 12:00.
fn room_until_noon() -> List<Int> { room_now().values()[..4].map(it => Int(it)) }

fn soonest(sandwiches: Size) -> Moment? { times_for(room_now(), sandwiches).first() }

test "before the hours are saved, an order's time has to be in the next twelve hours" {
  play(() => {
    (deli, ann) = (open_small_deli(), joined("ann"))
    line = menu_line("Ham and Swiss")
    expect ann.send(ordering([line], Pickup { name: "Ann", time: Clock.now() - 1m })) fails e
      and e.message.starts_with("That time has passed")
    expect ann.send(ordering([line], Pickup { name: "Ann", time: Clock.now() + 13h })) fails e
      and e.message.contains("12 hours")
    expect ann.send(ordering([line], Pickup { name: "Ann", time: Clock.now() + 11h })) == 1
  })
}

test "an order that isn't for a pickup time is refused, and holds nothing" {
  play(() => {
    (staff, ann) = (open_stocked_deli_with_hours(), joined("ann"))
    for time in [
      some(monday("11:00")),
      some(monday("11:20")),
      some(monday("14:15")),
      none,
      some(monday("11:15") + 1ms),
      some(monday("11:15") - 24h),
      some(monday("11:15") + 24h),
      some(utc("9999-12-31T12:00")),
    ] {
      expect ann.send(ordering([menu_line("Caprese")], Pickup { name: "Ann", time })) fails e
        and e.message == "That time is no longer available. Choose another."
    }

    expect portions_held(staff) == 0 and room_now().values() == List.filled(12, 4)
  })
}

test "room is taken latest first, and comes back only if the order is canceled before it's started" {
  play(() => {
    (staff, ann, bob) = (open_stocked_deli_with_hours(), joined("ann"), joined("bob"))
    expect ann.send(ordering_for("12:00", 3)) == 1 and bob.send(ordering_for("12:00", 6)) == 2
    expect room_until_noon() == [4, 3, 0, 0]
    expect soonest(7) == monday("11:30") and soonest(8) == monday("12:30")
    expect soonest(16) == monday("13:00") and soonest(17) is none
    expect ann.send(ordering_for("12:00", 8)) fails e and e.message == time_is_gone

    for _ in 0..2 { ann.send(Server.orders.cancel(1)) }
    expect room_until_noon() == [4, 3, 0, 3] and soonest(8) == monday("12:00")
    staff.send(Server.kitchen.advance(2, :making))
    staff.send(Server.kitchen.cancel(2, Seen.of(Status.making), ""))
    expect room_until_noon() == [4, 3, 0, 3]

    expect ann.send(ordering_for("12:00", 10)) == 3 and room_until_noon() == [0, 0, 0, 0]
    staff.send(Server.kitchen.cancel(3, Seen.of(Status.waiting), ""))
    expect room_until_noon() == [4, 3, 0, 3]
  })
}

test "of two people who race for the last place, just one gets it" (lags: [Lag; 2]) {
  set_time_limit(5m)
  play(() => {
    (staff, people) = (open_stocked_deli_with_hours(), [joined("bob"), joined("cat")])
    _ = joined("ann").send(ordering_for("11:15", 3))
    orders = [ordering_for("11:15"), ordering_for("11:15", 1, "The Reuben")]
    replies = race(List.filled_by(2, i => people[i].new_call(orders[i])), lags)
    winner = replies.find_where(reply => reply.status() == 200) else panic("one is taken")
    expect replies[1 - winner].contains(time_is_gone)

    // A Caprese takes five portions, and a Reuben six.
    expect people[winner].send(orders[winner]) == 2 and portions_held(staff) == 15 + [5, 6][winner]
    expect room_until_noon() == [0, 4, 4, 4]
  })
}

test "an order takes its room once, through crashes, and still gives its number when it's past" {
  set_time_limit(5m)
  play(() => {
    (staff, ann) = (open_stocked_deli_with_hours(), joined("ann"))
    same_bag = ordering_for("11:30", 5)
    _ = simulate(() => ann.post_call(same_bag))
    expect ann.send(same_bag) == 1
    kill()
    start([])
    expect ann.send(same_bag) == 1 and room_until_noon() == [3, 0, 4, 4]
    wait(3h)
    expect ann.send(same_bag) == 1 and portions_held(staff) == 25
  })
}

test "an order that's refused for its portions, or for a pause, takes no room" {
  play(() => {
    (staff, ann) = (open_stocked_deli_with_hours(), joined("ann"))
    recount(staff, "Avocado", 0)
    expect ann.send(ordering_for("11:30", 1, "Green Goddess")) fails e
      and e.message.contains("just run out of Avocado")
    staff.send(Server.kitchen.set_open(false))
    expect ann.send(ordering_for("11:30")) fails e and e.message.contains("stopped taking orders")
    expect room_until_noon() == [4, 4, 4, 4]
  })
}

test "what's booked stays at the same moment when the pace, the hours or the zone change" {
  play(() => {
    staff = open_stocked_deli_with_hours()
    _ = joined("ann").send(ordering_for("12:00", 4))
    change_hours(staff, it => it.pace = 2)
    expect room_until_noon() == [2, 2, 2, 0]
    change_hours(staff, it => it.week.monday = none)
    expect room_now().is_empty()
    set_hours(staff, hours.Settings {
      zone: "Asia/Kathmandu",
      week: every_day("17:15", "18:00"),
      pace: 5,
    })

    expect room_now().keys() == ["11:45", "12:00", "12:15"].map(it => monday(it))
    expect room_now().values() == [5, 1, 5]
  })
}

// ## To the microsecond, which a scene's clock can't be held at

fn empty_room(
  now: Moment,
  zone: Str = "UTC",
  week: Week = every_day("11:00", "14:00"),
) -> RoomLeft {
  room_left(empty_state(), Schedule { zone, week, pace: 4 }, now)
}

test "a pickup time is from 10 minutes to 12 hours ahead, inclusive" {
  expect times_for(empty_room(monday("11:05")), 1).first() == monday("11:15")
  expect times_for(empty_room(monday("11:05") + 1us), 1).first() == monday("11:30")
  expect times_for(empty_room(monday("11:06")), 5).first() == monday("11:45")
  expect empty_room(monday("13:50")).keys() == [monday("14:00")]
  expect empty_room(each(monday("13:51"), monday("23:15") - 1us)).is_empty()
  expect empty_room(monday("23:15")).keys() == [utc("2027-03-02T11:15")]
}

test "the night that the clocks go forward, 12 hours from 11:00 PM reach noon" {
  expect empty_room(utc("2027-03-14T04:00"), "America/New_York").keys()
    == ["15:15", "15:30", "15:45", "16:00"].map(it => utc("2027-03-14T{it}"))
}

test "a deli that's open while the clocks change loses an hour's times, or has them twice" {
  // Each of these is midnight in New York, on an ordinary night and then on the two changes.
  (midnight, count) = each(("03-07T05:00", 16), ("03-14T05:00", 12), ("11-07T04:00", 20))
  expect empty_room(utc("2027-{midnight}"), "America/New_York", every_day("00:00", "04:00")).size
    == count
}

test "every zone that staff can choose is a whole number of quarter hours from UTC" {
  for name in tzdata.names() {
    for at in [monday("09:00"), utc("2027-08-01T09:00")] {
      expect tzdata.load(name) is some(zone) and zone.offset_at(at).seconds % 900 == 0
    }
  }
}
