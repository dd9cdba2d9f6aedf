import test_tabs
import server/scenarios
import ./account { signed_in }
import ./helpers/tabs { menu_counts, texts_become }
import ./main { play }
import ./pantry { Details }
import ./people { invited }

with scenarios, test_tabs

test "an admin loads the sample deli, once" {
  play(() => {
    admin = signed_in("admin")
    tab = admin.open_tab("/pantry")
    tab.click("Load a sample deli")
    tab.click("Menu")
    expect texts_become(tab, menu_counts, [
      "9 left",
      "9 left",
      "4 left without Avocado",
      "5 left",
      "2 left",
      "Sold out",
      "7 left",
    ])
    expect admin.send(Server.sample.load()) fails e and e.message.contains("empty pantry")
  })
}

test "the sample deli isn't mixed into a pantry that has anything in it" {
  play(() => {
    admin = signed_in("admin")
    _ = admin.send(Server.pantry.add(Details { name: "Bagel", kind: :roll }, 3))
    expect admin.send(Server.sample.load()) fails e and e.message.contains("empty pantry")
  })
}

test "other staff aren't offered the sample deli, and can't load it" {
  play(() => {
    (sam, _) = invited("sam", :staff)
    expect not sam.open_tab("/pantry").is_visible("Load a sample deli")
    expect sam.send(Server.sample.load()) fails e and e.kind is :forbidden
  })
}
