import test_tabs { css }
import server/scenarios
import ./account { joined }
import ./helpers/delis { open_small_deli }
import ./helpers/requests { menu_line, ordering }
import ./helpers/tabs { texts_become }
import ./main { play }
import ./orders { Pickup }

test "staff find any ticket by its name or its number" with scenarios, test_tabs {
  play(() => {
    (deli, ann) = (open_small_deli(), joined("ann"))
    _ = ann.send(ordering([menu_line("Ham and Swiss", 2), menu_line("Green Melt")], Pickup {
      name: "Zoë",
    }))

    ann.send(Server.orders.cancel(1))
    _ = ann.send(ordering([menu_line("Ham Deluxe")]))

    tab = deli.staff.open_tab("/tickets")
    tab.click("All tickets")
    expect tab.texts(css("tbody :is(strong, .wrap, .badge, output)")) == [
      "#2 Pat",
      "1 × Ham Deluxe",
      "Waiting",
      "$9.50",
      "#1 Zoë",
      "2 × Ham and Swiss, 1 × Green Melt",
      "Canceled",
      "$23.25",
    ]
    for (typed, found) in [("zoe", "#1 Zoë"), ("#2", "#2 Pat")] {
      tab.type("Name or number", typed)
      expect texts_become(tab, css("tbody strong"), [found])
    }
  })
}
