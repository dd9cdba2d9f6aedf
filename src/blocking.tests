// What "Blocking the menu" tells staff as the deli runs out of things.
import calls { Seen }
import test_tabs { css, open_tab }
import server/scenarios { TestClient, wait }
import ./account { joined }
import ./helpers/delis { open_sample_deli, open_small_deli }
import ./helpers/requests { menu_line, ordering, tray_named }
import ./helpers/tabs { menu_counts, texts_become }
import ./main { play }
import ./pantry { Tray }

with scenarios, test_tabs

const avocado: List<Text> = ["Avocado", "Sells out 1: Green Goddess", "Left off 1: B.L.A.T."]
const basil: List<Text> = ["Basil", "Left off 1: Caprese"]

// Loads the sample deli, which has no Avocado, and throws these out. Returns its admin.
fn sample_without(names: [Str]) -> TestClient {
  staff = open_sample_deli()
  trays = names.map(name => tray_named(staff, name))
  staff.send(Server.pantry.discard_leftovers(Seen<List<Tray>>.of(trays)))
  staff
}

fn expect_panels(staff: TestClient, blocking: List<Text>, low: List<Text>) {
  for address in ["/tickets", "/pantry"] {
    tab = staff.open_tab(address)
    expect tab.texts(css(".blocker :is(strong, .effect)")) == blocking
    expect tab.texts(css(".low > span")) == low
    tab.close()
  }
}

test "a filling isn't left off a sandwich that's sold out" {
  play(() => {
    staff = sample_without(["Pickled onion"])
    expect_panels(staff, avocado + ["Pickled onion", "Left off 1: Tuna Melt"], low: [])
  })
}

test "an empty tray that changes nothing on the menu is only running low" {
  play(() => {
    staff = sample_without(["Pickled onion", "Tuna salad", "Basil"])
    tuna: List<Text> = ["Tuna salad", "Sells out 1: Tuna Melt"]
    expect_panels(staff, avocado + tuna + basil, low: ["Pickled onion", "0 free"])
  })
}

test "an empty tray blocks again once its sandwiches are offered without it" {
  play(() => {
    staff = sample_without(["Pickled onion", "Tuna salad", "Basil"])
    staff.send(Server.pantry.add_batch(tray_named(staff, "Avocado").id, 2))
    staff.send(Server.pantry.add_batch(tray_named(staff, "Tuna salad").id, 1))
    expect open_tab("/").texts(menu_counts) == [
      "9 left",
      "9 left",
      "2 left",
      "5 left without Basil",
      "1 left without Pickled onion",
      "1 left without Pickled onion",
      "7 left",
    ]

    onion: List<Text> = ["Pickled onion", "Left off 2: Tuna Melt, Green Goddess"]
    expect_panels(staff, onion + basil, low: ["Avocado", "2 free", "Tuna salad", "1 free"])
  })
}

test "a blocker that's left off no sandwich has no Left off line" {
  play(() => {
    staff = sample_without(["Bacon"])
    bacon: List<Text> = ["Bacon", "Sells out 1: B.L.A.T.", "Left off 1: Turkey Club"]
    blocking = bacon + ["Avocado", "Sells out 1: Green Goddess"]
    expect_panels(staff, blocking, low: ["Pickled onion", "2 free"])
  })
}

test "nothing is left off a sandwich that has no bread" {
  play(() => {
    staff = sample_without(["Rye", "Mustard", "Sauerkraut"])
    rye: List<Text> = ["Rye", "Sells out 2: The Reuben, Tuna Melt"]
    blocking = rye + avocado + ["Mustard", "Left off 1: Ham & Swiss"]
    expect_panels(staff, blocking, low: ["Sauerkraut", "0 free", "Pickled onion", "2 free"])
  })
}

test "a sandwich that's short of two things that it needs is sold out by both" {
  play(() => {
    staff = sample_without(["Ciabatta"])
    ciabatta: List<Text> = ["Ciabatta", "Sells out 3: Caprese, Green Goddess, Ham & Swiss"]
    expect_panels(staff, ciabatta + avocado, low: ["Pickled onion", "2 free"])
  })
}

test "staff see what's blocking the most sandwiches, and prepare more of it" {
  play(() => {
    (deli, ann) = (open_small_deli(), joined("ann"))
    tab = deli.staff.open_tab("/tickets")
    expect tab.is_visible("Nothing is in the way.")
    expect tab.texts(css(".low > span")) == ["Ham", "7 free", "Avocado", "1 free"]

    _ = ann.send(ordering([menu_line("Ham Deluxe"), menu_line("Ham and Swiss", 3)]))
    by_ham: List<Text> = ["Ham", "Sells out 2: Ham and Swiss, Ham Deluxe"]
    by_avocado: List<Text> = ["Avocado", "Sells out 1: Green Melt"]
    shown = css(".blocker :is(strong, .effect)")
    expect texts_become(tab, shown, by_ham + by_avocado)
    expect tab.texts(css(".blocker .muted")) == ["0 free", "0 free"]

    // Seven portions of rye would make only three Green Melts.
    expect tab.texts(css(".low > span")) == ["Swiss", "1 free", "Rye", "7 free"]

    wait(1s)
    tab.type("New portions of Ham", "2")
    tab.click("Add to Ham")
    expect tab.texts(shown) == by_avocado + ["Left off 1: Ham Deluxe"]
    tab.resize(390, 800)
    expect tab.is_visible("Avocado is blocking the menu most. See what's short.")
  })
}
