// Cooks remake sandwiches, in the sample deli.
import calls { Edit, Seen }
import test_tabs { BrowserTab, css }
import server/scenarios { TestClient, anonymous, becomes_true, kill, start, wait }
import ../share/lines { Line }
import ../share/status { Status }
import ./account { joined }
import ./helpers/delis { open_sample_deli }
import ./helpers/requests {
  change_recipe, menu_line, ordering, ordering_for, recount, set_hours, tray_named,
}
import ./helpers/tabs { booked_lines, click_all, menu_card, order_news, texts_become }
import ./kitchen
import ./main { play }
import ./orders
import ./pantry { Details }
import ./people { invited }

with scenarios

const caprese: List<Text> = ["Ciabatta", "Tomato", "Mozzarella", "Basil"]
const tuna_melt: List<Text> = ["Rye", "Tuna salad", "Pickled onion", "Cheddar"]
const too_little_onion = "There isn't enough Pickled onion to remake it."

fn on_hand(staff: TestClient, names: [Text]) -> List<Int> {
  names.map(name => Int(tray_named(staff, name).on_hand))
}

// Ann orders these, and staff start the ticket. Returns Ann.
fn start_order(staff: TestClient, lines: List<Line>) -> TestClient {
  ann = joined("ann")
  staff.send(Server.kitchen.advance(ann.send(ordering(lines)), :making))
  ann
}

fn remove_onion(staff: TestClient) {
  for name in ["Tuna Melt", "Green Goddess"] {
    change_recipe(staff, name, recipe => recipe.fillings.retain(it => it.id != "sample-onion"))
  }

  staff.send(Server.pantry.remove(Seen.of(tray_named(staff, "Pickled onion"))))
}

test "a remake takes one sandwich as it was ordered, whatever has changed since" {
  play(() => {
    staff = open_sample_deli()
    club = menu_line("Turkey Club", 1, [("sample-turkey", :double), ("sample-bacon", :off)])
    ann = start_order(staff, [club, menu_line("The Reuben")])
    staff.send(Server.kitchen.advance(1, :ready))
    change_recipe(staff, "Turkey Club", it => {
      it.fillings[0].portions = 1
      it.is_listed = false
    })

    staff.send(Server.kitchen.set_open(false))
    (board, receipts) =
      (staff.send(Server.kitchen.open_tickets()), ann.send(Server.orders.mine(none)))
    staff.send(Server.kitchen.remake(1, 0))
    expect on_hand(staff, ["Sourdough", "Turkey", "Bacon", "Tomato", "Lettuce", "Pastrami"])
      == [22, 14, 9, 18, 28, 16]

    staff.send(Server.kitchen.remake(1, 1))
    expect on_hand(staff, ["Turkey", "Rye", "Pastrami"]) == [14, 14, 14]
    expect staff.send(Server.kitchen.open_tickets()) == board and board[0].status is :ready
    expect ann.send(Server.orders.mine(none)) == receipts
  })
}

test "a remake takes nothing if a tray has too little, or has left the pantry" {
  play(() => {
    staff = open_sample_deli()
    _ = start_order(staff, [menu_line("Tuna Melt")])
    staff.send(Server.kitchen.remake(1, 0))
    expect on_hand(staff, tuna_melt) == [14, 6, 0, 12]
    expect staff.send(Server.kitchen.remake(1, 0)) fails e and e.message == too_little_onion
    expect on_hand(staff, tuna_melt) == [14, 6, 0, 12]

    remove_onion(staff)
    expect staff.send(Server.kitchen.remake(1, 0)) fails e and e.message == too_little_onion
    expect on_hand(staff, ["Rye", "Tuna salad", "Cheddar"]) == [14, 6, 12]
  })
}

test "a remake doesn't miss a filling that was left off, and has since left the pantry" {
  play(() => {
    staff = open_sample_deli()
    _ = start_order(staff, [menu_line("Tuna Melt", 1, [("sample-onion", :off)])])
    remove_onion(staff)
    staff.send(Server.kitchen.remake(1, 0))
    expect on_hand(staff, ["Rye", "Tuna salad", "Cheddar"]) == [14, 6, 12]
  })
}

test "a refused remake tells of each short tray, by the name that it has now" {
  play(() => {
    staff = open_sample_deli()
    _ = start_order(staff, [menu_line("Caprese")])
    for (name, count) in [("Ciabatta", 0), ("Tomato", 1), ("Mozzarella", 1)] {
      recount(staff, name, count)
    }

    cheese = tray_named(staff, "Mozzarella")
    renaming = Edit.of(cheese.details, Details { ..cheese.details, name: "Bufala" })
    _ = staff.send(Server.pantry.update(cheese.id, renaming))
    expect staff.send(Server.kitchen.remake(1, 0)) fails e
      and e.message
        == "There isn't enough Ciabatta to remake it. There isn't enough Bufala to remake it."
  })
}

test "a remake can't have the portions that a waiting order holds" {
  play(() => {
    (staff, bob) = (open_sample_deli(), joined("bob"))
    _ = start_order(staff, [menu_line("Tuna Melt")])
    waiting = bob.send(ordering([menu_line("Tuna Melt")]))
    expect staff.send(Server.kitchen.remake(1, 0)) fails e and e.message == too_little_onion
    expect on_hand(staff, tuna_melt) == [15, 7, 1, 13]

    bob.send(Server.orders.cancel(waiting))
    staff.send(Server.kitchen.remake(1, 0))
    expect on_hand(staff, tuna_melt) == [14, 6, 0, 12]
  })
}

test "only staff can remake, and only a line of a ticket that's being made or is ready" {
  play(() => {
    (staff, ann) = (open_sample_deli(), joined("ann"))
    remaking = Server.kitchen.remake(ann.send(ordering([menu_line("Caprese")])), 0)
    expect staff.send(remaking) fails e and e.message == "Ticket #1 hasn't been started."

    staff.send(Server.kitchen.advance(1, :making))
    expect ann.send(remaking) fails e and e.kind is :forbidden
    expect anonymous().send(remaking) fails e and e.kind is :signed_out
    for (number, position) in [(1, 1), (1, -1), (2, 0)] {
      expect staff.send(Server.kitchen.remake(number, position)) fails e and e.kind is :not_found
    }

    staff.send(Server.kitchen.advance(1, :ready))
    staff.send(Server.kitchen.advance(1, :picked_up))
    expect staff.send(remaking) fails e and e.message == "Ticket #1 has already been picked up."
    expect on_hand(staff, caprese) == [13, 19, 8, 11]
  })
}

test "a canceled ticket can't be remade, whether or not it was started" {
  play(() => {
    (staff, seen) = (open_sample_deli(), each(Status.waiting, :making))
    _ = joined("ann").send(ordering([menu_line("Caprese")]))
    if seen is :making { staff.send(Server.kitchen.advance(1, :making)) }
    staff.send(Server.kitchen.cancel(1, Seen.of(seen), ""))
    trays = staff.send(Server.pantry.trays())
    expect staff.send(Server.kitchen.remake(1, 0)) fails e
      and e.message == "Ticket #1 has been canceled."
    expect staff.send(Server.pantry.trays()) == trays
  })
}

// ## Through the page

const remake_caprese = "Remake one Caprese for #1"
const took_caprese = "Took one Caprese out of the trays."

fn cooks_board() -> BrowserTab { invited("sam", :staff).0.open_tab("/tickets") }

fn question(board: BrowserTab) -> List<Text> { board.texts(css("dialog :is(h2, .build)")) }

fn refusals(board: BrowserTab) -> List<Text> { board.texts(css("dialog .form-error")) }

test "a cook is asked before a remake, and then one sandwich leaves the trays and the menu"
    with test_tabs {
  play(() => {
    staff = open_sample_deli()
    receipts = start_order(staff, [menu_line("Caprese", 2)]).open_tab("/orders")
    (board, menu) = (cooks_board(), joined("bob").open_tab("/"))
    receipt = receipts.screen()
    board.click(remake_caprese)
    expect question(board)
      == ["Remake one Caprese for #1?", "Ciabatta, Tomato, 2 × Mozzarella, Basil"]

    board.click("Never mind")
    expect question(board).is_empty() and not board.is_visible(took_caprese)
    expect on_hand(staff, caprese) == [12, 18, 6, 10]
      and texts_become(menu, menu_card(4), ["3 left", "Caprese"])

    click_all(board, [remake_caprese, "Remake it"])
    expect question(board).is_empty() and board.is_visible(took_caprese)
    expect on_hand(staff, caprese) == [11, 17, 4, 9]
      and texts_become(menu, menu_card(4), ["2 left", "Caprese"])
    expect board.texts(css(".rail-making :is(h3, output)")) == ["#1 Pat", "$22.00"]
    expect receipts.is_visible("We're making it now.") and receipts.screen() == receipt
  })
}

test "each line of a ready ticket remakes its own sandwich" with test_tabs {
  play(() => {
    staff = open_sample_deli()
    club = menu_line("Turkey Club", 1, [("sample-turkey", :double), ("sample-bacon", :off)])
    _ = start_order(staff, [menu_line("The Reuben"), club])
    staff.send(Server.kitchen.advance(1, :ready))
    board = cooks_board()
    expect board.texts(css(".rail-ready .entry button")) == ["Remake one", "Remake one"]
    board.click("Remake one Turkey Club for #1")
    expect question(board)
      == ["Remake one Turkey Club for #1?", "Sourdough, 4 × Turkey, Tomato, Lettuce"]

    board.click("Remake it")
    expect board.is_visible("Took one Turkey Club out of the trays.")
    expect on_hand(staff, ["Turkey", "Bacon", "Pastrami"]) == [14, 9, 16]
  })
}

test "a cook is told what a remake is short of, and tries again once there's more" with test_tabs {
  play(() => {
    staff = open_sample_deli()
    menu = start_order(staff, [menu_line("Tuna Melt")]).open_tab("/")
    board = cooks_board()
    click_all(board, ["Remake one Tuna Melt for #1", "Remake it"])
    expect texts_become(menu, menu_card(5), ["6 left without Pickled onion", "Tuna Melt"])

    wait(10s)
    click_all(board, ["Remake one Tuna Melt for #1", "Remake it"])
    expect refusals(board) == [too_little_onion] and on_hand(staff, tuna_melt) == [14, 6, 0, 12]
    expect not board.is_visible("Took one Tuna Melt out of the trays.")

    staff.send(Server.pantry.add_batch("sample-onion", 1))
    board.click("Remake it")
    expect question(board).is_empty() and on_hand(staff, tuna_melt) == [13, 5, 0, 11]
  })
}

test "a waiting ticket has no Remake one, and one that's picked up mid-question is refused"
    with test_tabs {
  play(() => {
    staff = open_sample_deli()
    _ = joined("ann").send(ordering([menu_line("Caprese")]))
    board = cooks_board()
    expect board.is_visible("Start #1") and not board.is_visible(remake_caprese)
    click_all(board, ["Start #1", remake_caprese])
    staff.send(Server.kitchen.advance(1, :ready))
    staff.send(Server.kitchen.advance(1, :picked_up))
    expect becomes_true(3s, () => board.count(css(".ticket")) == 0)

    board.click("Remake it")
    expect refusals(board) == ["Ticket #1 has already been picked up."]
    expect on_hand(staff, ["Mozzarella"]) == [8]
  })
}

test "a ticket that's marked ready mid-question can still be remade" with test_tabs {
  play(() => {
    staff = open_sample_deli()
    _ = start_order(staff, [menu_line("Caprese")])
    board = cooks_board()
    board.click(remake_caprese)
    staff.send(Server.kitchen.advance(1, :ready))
    expect becomes_true(3s, () => board.count(css(".rail-ready .ticket")) == 1)
    board.click("Remake it")
    expect board.is_visible(took_caprese) and on_hand(staff, ["Mozzarella"]) == [6]
  })
}

test "a remake that's sent twice is taken once, and canceling puts nothing back" with test_tabs {
  play(() => {
    staff = open_sample_deli()
    _ = start_order(staff, [menu_line("Caprese")])
    board = cooks_board()
    board.click(remake_caprese)
    board.set_network(each(:lost_reply(1), :late_request(5s), :repeat(5s)))
    board.click("Remake it")
    expect becomes_true(5s, () => board.is_visible(took_caprese))
    wait(10s)
    expect on_hand(staff, ["Mozzarella"]) == [6]
    kill()
    start([])
    expect on_hand(staff, ["Mozzarella"]) == [6]

    wait(10s)
    click_all(board, [remake_caprese, "Remake it"])
    expect on_hand(staff, ["Mozzarella"]) == [4]
    click_all(board, ["Cancel #1", "Cancel ticket"])
    expect board.count(css(".ticket")) == 0 and on_hand(staff, ["Mozzarella"]) == [4]
  })
}

test "a remake is taken once even if the server restarts between two tries" with test_tabs {
  play(() => {
    staff = open_sample_deli()
    _ = start_order(staff, [menu_line("Caprese")])
    board = cooks_board()
    board.click(remake_caprese)
    board.set_network(:lost_reply(99))
    board.click("Remake it")
    expect on_hand(staff, ["Mozzarella"]) == [6] and not board.is_visible(took_caprese)
    kill()
    start([])
    board.set_network(:ok)
    expect becomes_true(20s, () => board.is_visible(took_caprese))
    expect on_hand(staff, ["Mozzarella"]) == [6]
  })
}

test "a double click remakes one, and asking twice in a row remakes two" with test_tabs {
  play(() => {
    staff = open_sample_deli()
    _ = start_order(staff, [menu_line("Caprese")])
    board = cooks_board()
    board.click(remake_caprese)
    board.double_click("Remake it")
    wait(5s)
    expect on_hand(staff, ["Mozzarella"]) == [6]
    click_all(board, [remake_caprese, "Remake it", remake_caprese, "Remake it"])
    expect on_hand(staff, ["Mozzarella"]) == [2]
  })
}

test "a cook can't back out of a remake that's on its way, and hears that it went in"
    with test_tabs {
  play(() => {
    staff = open_sample_deli()
    _ = start_order(staff, [menu_line("Caprese")])
    board = cooks_board()
    board.click(remake_caprese)
    board.set_network(:late_request(1s))
    click_all(board, ["Remake it", "Never mind"])
    board.press("escape")
    expect not question(board).is_empty() and not board.is_visible(took_caprese)
    expect becomes_true(5s, () => board.is_visible(took_caprese))
    expect on_hand(staff, ["Mozzarella"]) == [6]
  })
}

test "a remake books no room, and the customer still reads their pickup time" with test_tabs {
  play(() => {
    (staff, ann) = (open_sample_deli(), joined("ann"))
    set_hours(staff)
    staff.send(Server.kitchen.advance(ann.send(ordering_for("12:00", 4)), :making))
    (receipts, board) = (ann.open_tab("/orders"), cooks_board())
    expect receipts.texts(order_news) == ["We're making it now, for 12:00 PM."]

    click_all(board, [remake_caprese, "Remake it"])
    expect on_hand(staff, ["Mozzarella"]) == [0]
    expect texts_become(ann.open_tab("/"), menu_card(4), ["Sold out", "Caprese"])
    expect board.texts(booked_lines) == ["12:00 PM: 4 of 4"]
    expect receipts.texts(order_news) == ["We're making it now, for 12:00 PM."]
  })
}
