// Cooks remake sandwiches, in the sample deli.
import calls { Edit, Seen }
import server/scenarios { TestClient, anonymous }
import ../share/lines { Line }
import ../share/status { Status }
import ./account { joined }
import ./kitchen
import ./main { play }
import ./orders
import ./pantry { Details, tray_named }
import ./recipes { change_recipe }
import ./sample { open_sample_deli }
import ./small_deli { menu_line, ordering }
import ./state { Portions }

with scenarios

const caprese: List<Text> = ["Ciabatta", "Tomato", "Mozzarella", "Basil"]
const tuna_melt: List<Text> = ["Rye", "Tuna salad", "Pickled onion", "Cheddar"]
const too_little_onion = "There isn't enough Pickled onion to remake it."

fn on_hand(staff: TestClient, names: [Text]) -> List<Int> {
  names.map(name => Int(tray_named(staff, name).on_hand))
}

fn recount(staff: TestClient, name: Str, count: Portions) {
  tray = tray_named(staff, name)
  _ = staff.send(Server.pantry.recount(tray.id, Edit<Portions>.of(tray.on_hand, count)))
}

// Ann orders these, and staff start the ticket. Returns Ann.
fn start_order(staff: TestClient, lines: List<Line>) -> TestClient {
  ann = joined("ann")
  staff.send(Server.kitchen.advance(ann.send(ordering(lines)), :making))
  ann
}

fn remove_onion(staff: TestClient) {
  for name in ["Tuna Melt", "Green Goddess"] {
    change_recipe(staff, name, recipe => recipe.fillings.retain(it => it.id != "sample-onion"))
  }

  staff.send(Server.pantry.remove(Seen.of(tray_named(staff, "Pickled onion"))))
}

test "a remake takes one sandwich as it was ordered, whatever has changed since" {
  play(() => {
    staff = open_sample_deli()
    club = menu_line("Turkey Club", 1, [("sample-turkey", :double), ("sample-bacon", :off)])
    ann = start_order(staff, [club, menu_line("The Reuben")])
    staff.send(Server.kitchen.advance(1, :ready))
    change_recipe(staff, "Turkey Club", it => {
      it.fillings[0].portions = 1
      it.is_listed = false
    })

    staff.send(Server.kitchen.set_open(false))
    (board, receipts) =
      (staff.send(Server.kitchen.open_tickets()), ann.send(Server.orders.mine(none)))
    staff.send(Server.kitchen.remake(1, 0))
    expect on_hand(staff, ["Sourdough", "Turkey", "Bacon", "Tomato", "Lettuce", "Pastrami"])
      == [22, 14, 9, 18, 28, 16]

    staff.send(Server.kitchen.remake(1, 1))
    expect on_hand(staff, ["Turkey", "Rye", "Pastrami"]) == [14, 14, 14]
    expect staff.send(Server.kitchen.open_tickets()) == board and board[0].status is :ready
    expect ann.send(Server.orders.mine(none)) == receipts
  })
}

test "nothing is taken if a tray has too little, or has left the pantry" {
  play(() => {
    staff = open_sample_deli()
    _ = start_order(staff, [menu_line("Tuna Melt")])
    staff.send(Server.kitchen.remake(1, 0))
    expect on_hand(staff, tuna_melt) == [14, 6, 0, 12]
    expect staff.send(Server.kitchen.remake(1, 0)) fails e and e.message == too_little_onion
    expect on_hand(staff, tuna_melt) == [14, 6, 0, 12]

    remove_onion(staff)
    expect staff.send(Server.kitchen.remake(1, 0)) fails e and e.message == too_little_onion
    expect on_hand(staff, ["Rye", "Tuna salad", "Cheddar"]) == [14, 6, 12]
  })
}

test "a filling that was left off isn't missed when it leaves the pantry" {
  play(() => {
    staff = open_sample_deli()
    _ = start_order(staff, [menu_line("Tuna Melt", 1, [("sample-onion", :off)])])
    remove_onion(staff)
    staff.send(Server.kitchen.remake(1, 0))
    expect on_hand(staff, ["Rye", "Tuna salad", "Cheddar"]) == [14, 6, 12]
  })
}

test "staff are told of each short tray, by the name that it has now" {
  play(() => {
    staff = open_sample_deli()
    _ = start_order(staff, [menu_line("Caprese")])
    for (name, count) in [("Ciabatta", 0), ("Tomato", 1), ("Mozzarella", 1)] {
      recount(staff, name, count)
    }

    cheese = tray_named(staff, "Mozzarella")
    renaming = Edit.of(cheese.details, Details { ..cheese.details, name: "Bufala" })
    _ = staff.send(Server.pantry.update(cheese.id, renaming))
    expect staff.send(Server.kitchen.remake(1, 0)) fails e
      and e.message
        == "There isn't enough Ciabatta to remake it. There isn't enough Bufala to remake it."
  })
}

test "a remake can't have the portions that a waiting order holds" {
  play(() => {
    (staff, bob) = (open_sample_deli(), joined("bob"))
    _ = start_order(staff, [menu_line("Tuna Melt")])
    waiting = bob.send(ordering([menu_line("Tuna Melt")]))
    expect staff.send(Server.kitchen.remake(1, 0)) fails e and e.message == too_little_onion
    expect on_hand(staff, tuna_melt) == [15, 7, 1, 13]

    bob.send(Server.orders.cancel(waiting))
    staff.send(Server.kitchen.remake(1, 0))
    expect on_hand(staff, tuna_melt) == [14, 6, 0, 12]
  })
}

test "only staff can remake, and only a line of a ticket that's being made or is ready" {
  play(() => {
    (staff, ann) = (open_sample_deli(), joined("ann"))
    remaking = Server.kitchen.remake(ann.send(ordering([menu_line("Caprese")])), 0)
    expect staff.send(remaking) fails e and e.message == "Ticket #1 hasn't been started."

    staff.send(Server.kitchen.advance(1, :making))
    expect ann.send(remaking) fails e and e.kind is :forbidden
    expect anonymous().send(remaking) fails e and e.kind is :signed_out
    for (number, position) in [(1, 1), (1, -1), (2, 0)] {
      expect staff.send(Server.kitchen.remake(number, position)) fails e and e.kind is :not_found
    }

    staff.send(Server.kitchen.advance(1, :ready))
    staff.send(Server.kitchen.advance(1, :picked_up))
    expect staff.send(remaking) fails e and e.message == "Ticket #1 has already been picked up."
    expect on_hand(staff, caprese) == [13, 19, 8, 11]
  })
}

test "a canceled ticket can't be remade, whether or not it was started" {
  play(() => {
    (staff, seen) = (open_sample_deli(), each(Status.waiting, :making))
    _ = joined("ann").send(ordering([menu_line("Caprese")]))
    if seen is :making { staff.send(Server.kitchen.advance(1, :making)) }
    staff.send(Server.kitchen.cancel(1, Seen.of(seen), ""))
    trays = staff.send(Server.pantry.trays())
    expect staff.send(Server.kitchen.remake(1, 0)) fails e
      and e.message == "Ticket #1 has been canceled."
    expect staff.send(Server.pantry.trays()) == trays
  })
}
