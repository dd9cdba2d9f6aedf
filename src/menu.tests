// The menu's cards, and what they say can be made.
import test_tabs { BrowserTab, css, open_tab }
import server/scenarios { becomes_true }
import ../share/lines { Line }
import ./account { joined }
import ./helpers/delis { open_sample_deli, open_small_deli }
import ./helpers/requests { change_recipe, menu_line, ordering, recount }
import ./helpers/tabs { menu_counts, texts_become }
import ./main { play }
import ./orders

with scenarios, test_tabs

test "a new deli says that it has no menu yet" {
  play(() => {
    expect open_tab("/").has_text(css("main"), "nothing on the menu yet")
  })
}

test "a visitor sees each listed sandwich, its price, and how many can be made" {
  play(() => {
    deli = open_small_deli()
    tab = open_tab("/")
    expect tab.texts(css(".sandwich .price")) == ["$8.00", "$9.50", "$7.25"]
    expect texts_become(tab, menu_counts, ["3 left", "1 left", "1 left"])
    expect tab.texts(css(".outlook")) == ["Leave off Avocado, and we can make 7."]

    change_recipe(deli.staff, "Ham Deluxe", it => it.is_listed = false)
    expect texts_become(tab, menu_counts, ["3 left", "1 left"])
    expect tab.texts(css(".sandwich h2")) == ["Ham and Swiss", "Green Melt"]
  })
}

test "the last avocado sells one sandwich out and changes another, until it's canceled" {
  play(() => {
    (_, ann) = (open_small_deli(), joined("ann"))
    tab = open_tab("/")
    number = ann.send(ordering([menu_line("Ham Deluxe")]))
    expect texts_become(tab, menu_counts, ["3 left", "6 left without Avocado", "Sold out"])
    expect tab.texts(css(".outlook")) == ["There isn't enough Avocado."]
    expect tab.texts(css(".sandwich del")) == ["Avocado", "Avocado"]

    ann.send(Server.orders.cancel(number))
    expect texts_become(tab, menu_counts, ["3 left", "1 left", "1 left"])
  })
}

test "with no bread, a sandwich can't be customized or ordered, and only the bread is blamed" {
  play(() => {
    (deli, ann) = (open_small_deli(), joined("ann"))
    plain_roll = menu_line("Ham Deluxe", 1, [(deli.ham, :off), (deli.avocado, :off)])
    _ = ann.send(ordering([menu_line("Ham Deluxe"), Line { ..plain_roll, quantity: 7 }]))
    tab = open_tab("/")
    expect tab.texts(css(".outlook")) == ["There isn't enough Roll.", "There isn't enough Avocado."]
    expect not tab.is_visible("Customize Ham Deluxe")
    expect ann.send(ordering([plain_roll])) fails e and e.message.contains("run out of Roll")
  })
}

// Each card that suggests leaving something off, as its count, its name and that line.
const suggestions = css(".sandwich:not(.sold-out):has(.outlook) :is(.count, h2, .outlook)")

const tuna_melt: List<Text> = ["2 left", "Tuna Melt", "Leave off Pickled onion, and we can make 8."]

test "a card says what leaving something off would allow, however many are left after the bag" {
  play(() => {
    _ = open_sample_deli()
    tab = open_tab("/")
    club: List<Text> = ["9 left", "Turkey Club", "Leave off Bacon, and we can make 11."]
    expect texts_become(tab, suggestions, club + tuna_melt)

    tab.click("Add Turkey Club")
    after_bag: List<Text> = ["8 left", "Turkey Club", "Leave off Bacon, and we can make 10."]
    expect texts_become(tab, suggestions, after_bag + tuna_melt)
  })
}

test "a card names each optional filling that's too short for one more, and no other" {
  play(() => {
    staff = open_sample_deli()
    tab = open_tab("/")
    recount(staff, "Tomato", 10)
    one: List<Text> = ["9 left", "Turkey Club", "Leave off Bacon, and we can make 10."]
    expect texts_become(tab, suggestions, one + tuna_melt)

    recount(staff, "Tomato", 9)
    both: List<Text> = ["9 left", "Turkey Club", "Leave off Bacon and Tomato, and we can make 11."]
    expect texts_become(tab, suggestions, both + tuna_melt)
  })
}

test "a suggestion is drawn quietly until three are left" {
  play(() => {
    staff = open_sample_deli()
    tab = open_tab("/")
    for (onions, quiet_lines) in [(4, 2), (3, 1)] {
      recount(staff, "Pickled onion", onions)
      expect becomes_true(3s, () => tab.count(css(".outlook.quiet")) == quiet_lines)
      expect tab.is_visible("Leave off Pickled onion, and we can make 8.")
    }
  })
}

test "a picture has a slice for each portion of a filling, and none of one that's left off" {
  play(() => {
    _ = open_small_deli()
    _ = joined("ann").send(ordering([menu_line("Green Melt")]))
    tab = open_tab("/")
    expect ["dark_loaf", "ham", "white_cheese"].map(kind => slices(tab, 1, kind)) == [2, 2, 1]
    expect ["roll", "ham", "green_veg"].map(kind => slices(tab, 2, kind)) == [2, 1, 0]
  })
}

fn slices(tab: BrowserTab, place: Int, kind: Str) -> Int {
  tab.count(css(".sandwich:nth-child({place}) [data-kind={kind}]"))
}
