// Staff see which account placed each order, and nobody else does. These use the sample deli.
import test_tabs { BrowserTab, css, open_tab }
import extra/data_table { Query }
import server/scenarios { TestClient, anonymous, becomes_true, wait }
import ./account { joined }
import ./helpers/delis { open_sample_deli }
import ./helpers/requests { menu_line, ordering }
import ./helpers/tabs { click_all, menu_card, texts_become }
import ./history
import ./kitchen
import ./main { play }
import ./orders { Pickup }
import ./people { id_of, invited }

with scenarios, test_tabs

fn order_as_annie(customer: TestClient) {
  _ = customer.send(ordering([menu_line("Caprese")], Pickup { name: "Annie" }))
}

fn tickets_on(board: BrowserTab) -> List<Text> { board.texts(css(".ticket :is(h3, .account)")) }

const ann_ticket: List<Text> = ["#1 Annie", "Account: ann@example.com"]
const joann_ticket: List<Text> = ["#2 Annie", "Account: joann@example.com"]

test "the board tells two Annies apart, and a new ticket comes with its account" {
  play(() => {
    (staff, ann, joann) = (open_sample_deli(), joined("ann"), joined("joann"))
    order_as_annie(ann)
    board = staff.open_tab("/tickets")
    expect tickets_on(board) == ann_ticket
    order_as_annie(joann)
    expect becomes_true(3s, () => board.is_visible("#2 Annie"))
    expect tickets_on(board) == ann_ticket + joann_ticket

    wait(1s)
    board.click("Start #1")
    expect tickets_on(board) == joann_ticket + ann_ticket
  })
}

const rows = css("tbody :is(strong, .account)")

test "All tickets finds an account's orders by its whole address, in any letter case" {
  play(() => {
    staff = open_sample_deli()
    for name in ["ann", "joann"] { order_as_annie(joined(name)) }
    history = staff.open_tab("/tickets/history")
    expect history.texts(rows) == joann_ticket + ann_ticket

    searches: List<(Text, List<Text>)> = [
      ("ANN@example.com", ann_ticket),
      ("Annie", joann_ticket + ann_ticket),
      ("example.com", []),
      (" joann@EXAMPLE.com ", joann_ticket),
      ("ann@example.co", []),
      ("#1", ann_ticket),
      ("ánn@example.com", []),
    ]
    for (typed, found) in searches {
      history.type("Name or number", typed)
      expect texts_become(history, rows, found)
    }
  })
}

fn search(staff: TestClient, typed: Str) -> List<(Int, Text)> {
  staff.send(Server.history.search(Query { search: typed })).rows.map(it => (it.number, it.address))
}

test "a search finds an account that's the first admin, invited, disabled, or has capitals" {
  play(() => {
    (admin, (bo, bo_id)) = (open_sample_deli(), invited("bo"))
    for customer in [bo, admin, bo, joined("Cy")] { order_as_annie(customer) }
    admin.send(Server.people.set_disabled(bo_id, true))
    expect search(admin, "admin@example.com") == [(2, "admin@example.com")]
    expect search(admin, "bo@example.com").map(it => it.0) == [3, 1]
    expect search(admin, "cy@example.com").map(it => it.0) == [4]
  })
}

test "giving someone else's address as the name to call out doesn't change the account" {
  play(() => {
    staff = open_sample_deli()
    order_as_annie(joined("ann"))
    _ = joined("bo").send(ordering([menu_line("Caprese")], Pickup { name: "ann@example.com" }))
    expect search(staff, "ann@example.com") == [(2, "bo@example.com"), (1, "ann@example.com")]
  })
}

test "nothing that's sent to a customer or a visitor has another's address" {
  play(() => {
    (staff, ann) = (open_sample_deli(), joined("ann"))
    order_as_annie(ann)
    order_as_annie(joined("joann"))
    for tab in [ann.open_tab("/"), open_tab("/", browser: "visitor")] {
      for screen in [
        "/orders", "/checkout", "/account", "/tickets", "/tickets/history", "/people",
      ] {
        tab.visit(screen)
        expect tab.count(css(".account")) == 0
      }

      expect not tab.received_text().contains("joann")
    }

    expect ann.send(Server.kitchen.open_tickets()) fails e and e.kind is :forbidden
    expect anonymous().send(Server.kitchen.open_tickets()) fails e and e.kind is :signed_out
    expect staff.open_tab("/tickets").received_text().contains("joann@example.com")
  })
}

test "a disabled account's ticket still waits, with its address, until staff cancel it" {
  play(() => {
    staff = open_sample_deli()
    order_as_annie(joined("joann"))
    staff.send(Server.people.set_disabled(id_of(staff, "joann"), true))
    (board, menu) = (staff.open_tab("/tickets"), open_tab("/", browser: "visitor"))
    expect board.texts(css(".rail-waiting .account")) == ["Account: joann@example.com"]
    expect texts_become(menu, menu_card(4), ["4 left", "Caprese"])

    click_all(board, ["Cancel #1", "Cancel ticket"])
    expect texts_become(menu, menu_card(4), ["5 left", "Caprese"])
    board.click("All tickets")
    expect board.texts(rows) == ["#1 Annie", "Account: joann@example.com"]
  })
}

test "an account that has ordered can't be removed as if it were only invited" {
  play(() => {
    staff = open_sample_deli()
    order_as_annie(joined("ann"))
    expect staff.send(Server.people.invite("Ann", "ann@example.com", :customer)) fails _
    expect staff.send(Server.people.withdraw(id_of(staff, "ann"))) fails _
    expect tickets_on(staff.open_tab("/tickets")) == ann_ticket
  })
}
