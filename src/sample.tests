import test_tabs { BrowserTab, css, open_tab }
import server/scenarios
import ./account { sign_in_by_form, signed_in }
import ./helpers/tabs { click_all, menu_card, menu_counts, order_news, texts_become }
import ./main { play }
import ./pantry { Details }
import ./people { invited }

with scenarios, test_tabs

test "an admin loads the sample deli, once" {
  play(() => {
    admin = signed_in("admin")
    tab = admin.open_tab("/pantry")
    tab.click("Load a sample deli")
    tab.click("Menu")
    expect texts_become(tab, menu_counts, [
      "9 left",
      "9 left",
      "4 left without Avocado",
      "5 left",
      "2 left",
      "Sold out",
      "7 left",
    ])
    expect admin.send(Server.sample.load()) fails e and e.message.contains("empty pantry")
  })
}

test "the sample deli isn't mixed into a pantry that has anything in it" {
  play(() => {
    admin = signed_in("admin")
    _ = admin.send(Server.pantry.add(Details { name: "Bagel", kind: :roll }, 3))
    expect admin.send(Server.sample.load()) fails e and e.message.contains("empty pantry")
  })
}

test "other staff aren't offered the sample deli, and can't load it" {
  play(() => {
    (sam, _) = invited("sam", :staff)
    expect not sam.open_tab("/pantry").is_visible("Load a sample deli")
    expect sam.send(Server.sample.load()) fails e and e.kind is :forbidden
  })
}

// Goes to the pantry, and gives what's on hand, held and free.
fn bacon_in_pantry(tab: BrowserTab) -> List<Text> {
  tab.click("Pantry")
  tab.texts(css("tr:has([aria-label='Select Bacon']) :is(.on-hand, .held, .free)"))
}

test "the example in README.md gives the counts that it shows" {
  play(() => {
    tab = open_tab("/")
    tab.click("Sign in")
    sign_in_by_form(tab, "admin", "a-password")
    click_all(tab, ["Pantry", "Load a sample deli", "Menu"])
    expect tab.texts(menu_card(1)) == ["9 left", "Turkey Club"]
    expect tab.texts(menu_card(3)) == ["4 left without Avocado", "B.L.A.T."]

    click_all(tab, ["Add B.L.A.T. without Avocado", "Check out", "Place order"])
    expect tab.texts(css(".receipt :is(h2, output)")) == ["Order #1", "$10.50"]
    tab.click("Menu")
    expect tab.texts(menu_card(1)) == ["7 left", "Turkey Club"]
    expect tab.texts(menu_card(3)) == ["3 left without Avocado", "B.L.A.T."]
    expect bacon_in_pantry(tab) == ["9", "2", "7"]

    click_all(tab, ["Tickets", "Start #1"])
    expect bacon_in_pantry(tab) == ["7", "0", "7"]
    click_all(tab, ["Tickets", "Mark ready #1", "Picked up #1", "My orders"])
    expect tab.texts(order_news) == ["Picked up. Thank you!"]
  })
}
