// Staff move tickets along and cancel them, by the routes. board.tests has the same on the board.
import json
import tasks
import server/scenarios
import ./account { joined }
import ./helpers/delis { open_small_deli }
import ./helpers/racing { Lag, race }
import ./helpers/requests { change_recipe, menu_line, ordering }
import ./main { play }
import ./orders { Pickup }

with scenarios

test "starting a ticket uses up what it held, and its customer can no longer cancel" {
  play(() => {
    (deli, ann) = (open_small_deli(), joined("ann"))
    number = ann.send(ordering([menu_line("Ham and Swiss", 2, [(deli.swiss, :double)])]))
    change_recipe(deli.staff, "Ham and Swiss", it => it.bread_id = deli.roll)
    for status in NextStatus.all {
      deli.staff.send(Server.kitchen.advance(number, status))
      expect ann.send(Server.orders.cancel(number)) fails e and e.message.contains("too late")
      expect deli.on_hand() == [8, 8, 3, 0, 1] and deli.free() == [8, 8, 3, 0, 1]
    }

    expect deli.staff.send(Server.kitchen.open_tickets()).is_empty()
    expect deli.staff.send(Server.kitchen.cancel(number, Seen.of(Status.picked_up), "")) fails e
      and e.message == "Ticket #1 has already been picked up."
  })
}

test "a ticket can't skip a step or be started twice, and only staff can move it" {
  play(() => {
    (deli, ann) = (open_small_deli(), joined("ann"))
    number = ann.send(ordering([menu_line("Ham Deluxe")]))
    expect ann.send(Server.kitchen.advance(number, :making)) fails e and e.kind is :forbidden
    expect deli.staff.send(Server.kitchen.advance(number, :ready)) fails e
      and e.message == "Ticket #1 hasn't been started."
    for status in ["waiting", "canceled", "written_off"] {
      body = json.fill(`{"number": ?, "status": ?}`, number, status)
      expect deli.staff.post("/_calls/kitchen/advance", body).status() == 400
    }

    replies = tasks.map_index(2, _ => deli.staff.post_call(Server.kitchen.advance(number, :making)))
    expect replies.count(reply => reply.contains("Ticket #1 has already been started.")) == 1
    expect deli.on_hand() == [10, 7, 6, 4, 0]
  })
}

test "if a cancel races a start, the portions are either all returned or all used" (
  lags: [Lag; 2],
) {
  play(() => {
    (deli, ann) = (open_small_deli(), joined("ann"))
    number = ann.send(ordering([menu_line("Ham Deluxe")]))
    canceling = ann.new_call(Server.orders.cancel(number))
    replies = race([canceling, deli.staff.new_call(Server.kitchen.advance(number, :making))], lags)
    expect replies.count(reply => reply.status() == 200) == 1
    left = if replies[0].status() == 200 { [10, 8, 7, 4, 1] } else { [10, 7, 6, 4, 0] }
    expect deli.on_hand() == left and deli.free() == left
  })
}

test "when staff cancel a ticket, its portions go back only if it wasn't started" {
  play(() => {
    (deli, ann) = (open_small_deli(), joined("ann"))
    for name in ["Ham and Swiss", "Ham Deluxe"] { _ = ann.send(ordering([menu_line(name)])) }
    deli.staff.send(Server.kitchen.advance(2, :making))
    deli.staff.send(Server.kitchen.cancel(1, Seen.of(Status.waiting), "We dropped the ham."))
    expect deli.staff.send(Server.kitchen.cancel(2, Seen.of(Status.waiting), "")) fails e
      and e.message == "Ticket #2 has already been started."
    deli.staff.send(Server.kitchen.cancel(2, Seen.of(Status.making), ""))
    ann.send(Server.orders.cancel(2))
    expect deli.free() == [10, 7, 6, 4, 0] and deli.on_hand() == [10, 7, 6, 4, 0]
  })
}

test "tickets come in the order they're due, where as soon as possible means ten minutes" {
  play(() => {
    (deli, ann) = (open_small_deli(), joined("ann"))
    for time in [some(Clock.now() + 1h), none, some(Clock.now() + 5m)] {
      _ = ann.send(ordering([menu_line("Ham and Swiss")], Pickup { name: "Ann", time }))
    }

    expect deli.staff.send(Server.kitchen.open_tickets()).map(it => it.number) == [3, 2, 1]
  })
}
