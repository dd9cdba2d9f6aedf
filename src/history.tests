// All tickets, where staff look up any order.
import calls { Seen }
import test_tabs { css }
import server/scenarios { TestClient }
import ../share/status { Status }
import ./account { joined }
import ./helpers/delis { open_sample_deli, open_small_deli }
import ./helpers/requests { menu_line, order_as_annie, ordering }
import ./helpers/tabs { history_accounts, texts_become }
import ./kitchen
import ./main { play }
import ./orders { Pickup }
import ./people { invited }

with scenarios, test_tabs

test "staff find any ticket by its name or its number" {
  play(() => {
    (deli, ann) = (open_small_deli(), joined("ann"))
    _ = ann.send(ordering([menu_line("Ham and Swiss", 2), menu_line("Green Melt")], Pickup {
      name: "Zoë",
    }))

    ann.send(Server.orders.cancel(1))
    _ = ann.send(ordering([menu_line("Ham Deluxe")]))

    tab = deli.staff.open_tab("/tickets")
    tab.click("All tickets")
    expect tab.texts(css("tbody :is(strong, .wrap, .badge, output)")) == [
      "#2 Pat",
      "1 × Ham Deluxe",
      "Waiting",
      "$9.50",
      "#1 Zoë",
      "2 × Ham and Swiss, 1 × Green Melt",
      "Canceled",
      "$23.25",
    ]
    for (typed, found) in [("zoe", "#1 Zoë"), ("#2", "#2 Pat")] {
      tab.type("Name or number", typed)
      expect texts_become(tab, css("tbody strong"), [found])
    }
  })
}

test "All tickets has 25 on a page, keeps its page through a reload, and searches every page" {
  play(() => {
    (staff, ann, caprese) = (open_sample_deli(), joined("ann"), menu_line("Caprese"))
    for _ in 0..26 {
      staff.send(Server.kitchen.cancel(ann.send(ordering([caprese])), Seen.of(Status.waiting), ""))
    }

    (tab, headings) = (staff.open_tab("/tickets/history"), css("tbody strong"))
    expect tab.texts(headings) == List.filled_by(25, i => "#{26 - i} Pat")
    tab.click("Next page")
    expect texts_become(tab, headings, ["#1 Pat"])
    tab.reload()
    expect tab.texts(headings) == ["#1 Pat"]
    tab.type("Name or number", "#26")
    expect texts_become(tab, headings, ["#26 Pat"])
  })
}

test "All tickets finds an account's orders by its whole address, in any letter case" {
  ann_ticket: List<Text> = ["#1 Annie", "Account: ann@example.com"]
  joann_ticket: List<Text> = ["#2 Annie", "Account: joann@example.com"]
  play(() => {
    staff = open_sample_deli()
    for name in ["ann", "joann"] { order_as_annie(joined(name)) }
    history = staff.open_tab("/tickets/history")
    expect history.texts(history_accounts) == joann_ticket + ann_ticket

    searches: List<(Text, List<Text>)> = [
      ("ANN@example.com", ann_ticket),
      ("Annie", joann_ticket + ann_ticket),
      ("example.com", []),
      (" joann@EXAMPLE.com ", joann_ticket),
      ("ann@example.co", []),
      ("#1", ann_ticket),
      ("ánn@example.com", []),
    ]
    for (typed, found) in searches {
      history.type("Name or number", typed)
      expect texts_become(history, history_accounts, found)
    }
  })
}

fn found_by(staff: TestClient, typed: Str) -> List<(Int, Text)> {
  staff.send(Server.history.search(Query { search: typed })).rows.map(it => (it.number, it.address))
}

test "All tickets finds an account that's the first admin, invited, disabled, or has capitals" {
  play(() => {
    (admin, (bo, bo_id)) = (open_sample_deli(), invited("bo"))
    for customer in [bo, admin, bo, joined("Cy")] { order_as_annie(customer) }
    admin.send(Server.people.set_disabled(bo_id, true))
    expect found_by(admin, "admin@example.com") == [(2, "admin@example.com")]
    expect found_by(admin, "bo@example.com").map(it => it.0) == [3, 1]
    expect found_by(admin, "cy@example.com").map(it => it.0) == [4]
  })
}

test "giving someone else's address as the name to call out doesn't change the account" {
  play(() => {
    staff = open_sample_deli()
    order_as_annie(joined("ann"))
    _ = joined("bo").send(ordering([menu_line("Caprese")], Pickup { name: "ann@example.com" }))
    expect found_by(staff, "ann@example.com") == [(2, "bo@example.com"), (1, "ann@example.com")]
  })
}
