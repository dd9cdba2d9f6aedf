// Staff tick trays and search the pantry, and then throw out leftovers.
import calls { Seen }
import test_tabs { BrowserTab, css }
import server/scenarios { TestClient, anonymous, wait }
import ./account { joined }
import ./helpers/delis { open_sample_deli, open_small_deli }
import ./helpers/requests { menu_line, on_hand_and_held, ordering, tray_named }
import ./helpers/tabs { click_all, menu_counts }
import ./main { play }
import ./menu
import ./pantry { Details }

with scenarios, test_tabs

const search = "Find an ingredient"
const throw_out = "Throw out leftovers"

fn asks(tab: BrowserTab, total: Str, trays: Str) -> Bool {
  tab.is_visible("Throw out {total}?")
    and tab.is_visible("{trays}. Waiting tickets keep what they hold.")
}

fn sold_out() -> List<Text> {
  menu = anonymous().send(Server.menu.today())
  menu.sandwiches.filter(it => menu.stock.offer(it).count == 0).map(it => Text(it.name))
}

test "throwing out leftovers spares what tickets hold, and what isn't ticked" {
  play(() => {
    deli = open_small_deli()
    _ = joined("ann").send(ordering([menu_line("Ham and Swiss")]))
    tab = deli.staff.open_tab("/pantry")
    click_all(tab, ["Select Ham", "Select Roll", "Throw out leftovers"])
    expect tab.is_visible("Throw out 13 portions?")
    tab.click("Throw out")
    expect deli.on_hand() == [10, 0, 2, 4, 1] and deli.free() == [9, 0, 0, 3, 1]
  })
}

test "a ticked tray is thrown out even if a search hides it" {
  play(() => {
    staff = open_sample_deli()
    _ = joined("ann").send(ordering([menu_line("Tuna Melt")]))
    tab = staff.open_tab("/pantry")
    tab.click("Select Tuna salad")
    tab.type(search, "ham")
    click_all(tab, ["Select Ham", throw_out])
    expect asks(tab, "22 portions", "15 of Ham and 7 of Tuna salad")
    tab.click("Throw out")
    expect on_hand_and_held(staff, "Ham") == (0, 0)
      and on_hand_and_held(staff, "Tuna salad") == (1, 1)
    expect sold_out() == ["Tuna Melt", "Green Goddess", "Ham & Swiss"]
    expect tab.is_disabled(throw_out)
  })
}

test "a tick lasts through a search, and through a question that's canceled" {
  play(() => {
    staff = open_sample_deli()
    tab = staff.open_tab("/pantry")
    tab.click("Select Tuna salad")
    tab.type(search, "ham")
    expect tab.is_enabled(throw_out)
    tab.click(throw_out)
    expect asks(tab, "8 portions", "8 of Tuna salad")
    tab.click("Cancel")
    tab.type(search, "")
    expect tab.is_checked("Select Tuna salad") and on_hand_and_held(staff, "Tuna salad") == (8, 0)
  })
}

test "a tick lasts through a search that finds nothing, and through Clear filters" {
  play(() => {
    tab = open_sample_deli().open_tab("/pantry")
    tab.click("Select Bacon")
    tab.type(search, "zzz")
    expect tab.count(css("tbody strong")) == 0 and tab.is_visible("No results")
    expect tab.is_enabled(throw_out)

    tab.click("Clear filters")
    expect tab.value(search) == "" and tab.count(css("tbody strong")) == 18
    expect tab.is_checked("Select Bacon")
  })
}

test "throwing out every tray leaves just what a waiting ticket holds, and it can be started" {
  play(() => {
    staff = open_sample_deli()
    _ = joined("ann").send(ordering([menu_line("Tuna Melt")]))
    tab = staff.open_tab("/pantry")
    click_all(tab, ["Select all rows shown", throw_out])
    expect tab.is_visible("Throw out 273 portions?")
    expect tab.texts(css("dialog p"))[0].starts_with("0 of Avocado, 9 of Bacon, ")
    tab.click("Throw out")

    tuna_melt: List<Text> = ["Rye", "Tuna salad", "Pickled onion", "Cheddar"]
    for tray in staff.send(Server.pantry.trays()) {
      left = if tuna_melt.has(tray.details.name) { 1 } else { 0 }
      expect tray.on_hand == left and tray.held == left
    }

    tab.click("Menu")
    expect tab.texts(menu_counts) == List.filled(7, Text("Sold out"))
    click_all(tab, ["Tickets", "Start #1"])
    expect staff.send(Server.pantry.trays()).all(tray => tray.on_hand == 0)
  })
}

test "nothing is thrown out if a ticked tray's count changes while it's hidden" {
  play(() => {
    staff = open_sample_deli()
    tab = staff.open_tab("/pantry")
    tab.click("Select Tuna salad")
    tab.type(search, "ham")
    _ = joined("ann").send(ordering([menu_line("Tuna Melt")]))
    wait(3s)

    // The heading's box doesn't tick it afresh, even if it's shown again by then.
    tab.type(search, each("ham", ""))
    click_all(tab, ["Select all rows shown", throw_out, "Throw out"])
    expect tab.is_visible("A count has changed since you ticked it, so nothing was thrown out.")
    expect on_hand_and_held(staff, "Ham") == (15, 0)
      and on_hand_and_held(staff, "Tuna salad") == (8, 1)
  })
}

test "a Shift-click ticks only what's shown, as trays come and go" {
  play(() => {
    staff = open_sample_deli()
    for name in ["Tuna, smoked", "Tulip"] {
      _ = staff.send(Server.pantry.add(Details { name, kind: :salad }, 3))
    }

    tab = staff.open_tab("/pantry")
    click_all(tab, ["Select Tulip", "On hand"])
    tab.type(search, "tu")
    staff.send(Server.pantry.remove(Seen.of(tray_named(staff, "Tulip"))))
    wait(3s)
    expect tab.texts(css("tbody strong")) == ["Tuna, smoked", "Tuna salad", "Turkey", "Lettuce"]
    tab.click("Select Tuna salad")
    tab.key_down("shift")
    tab.click("Select Lettuce")
    tab.key_up("shift")
    tab.click(throw_out)
    expect asks(tab, "60 portions", "30 of Lettuce, 8 of Tuna salad, and 22 of Turkey")
  })
}

// ## Whatever is ticked and searched for, in the small deli

// Each has what's on hand and what's held, once a Ham and Swiss is waiting.
table Food | label: Str | on_hand: Int | held: Int {
  avocado  | "Avocado"  | 1            | 0
  ham      | "Ham"      | 7            | 2
  roll     | "Roll"     | 8            | 0
  rye      | "Rye"      | 10           | 1
  swiss    | "Swiss"    | 4            | 1
}

table Words | text: Str {
  nothing   | ""
  a         | "a"
  r         | "r"
  swiss     | "swiss"
  unknown   | "zzz"
}

// Each step searches, and then does one of these.
type Deed = look | sort | tick(u8) | tick_heading | add_batch(Food)

test "just the ticked trays are named and thrown out, unless one's count has changed" (
  steps: [(Words, Deed); 4],
) {
  set_time_limit(5m)
  play(() => {
    staff = open_small_deli().staff
    _ = staff.send(ordering([menu_line("Ham and Swiss")]))
    tab = staff.open_tab("/pantry")
    var model = Model { on_hand: Map.of(Food.all, food => (food, food.on_hand)) }
    model.take_step(staff, tab, :nothing, :tick(1))
    for (words, deed) in steps { model.take_step(staff, tab, words, deed) }

    ticked = Food.all.filter(food => model.ticks.has(food))
    if ticked.is_empty() { return }
    tab.click(throw_out)
    going = ticked.map(food => (food, model.ticks[food] - food.held))
    total = going.sum(it => it.1).with_noun("portion", "portions")
    expect asks(tab, total, in_words(going.map(((food, portions)) => "{portions} of {food.label}")))
    tab.click("Throw out")

    is_stale = ticked.any(food => model.ticks[food] != model.on_hand[food])
    expect is_stale
      == tab.is_visible("A count has changed since you ticked it, so nothing was thrown out.")
    for food in Food.all {
      left = if ticked.has(food) and not is_stale { food.held } else { model.on_hand[food] }
      expect on_hand_and_held(staff, food.label) == (left, food.held)
    }
  })
}

fn in_words(items: [Text]) -> Text {
  if items.size <= 2 { return items.join(" and ") }
  "{items[..items.size - 1].join(", ")}, and {items[items.size - 1]}"
}

// `ticks` has what was on hand when each tray was ticked.
data Model { on_hand: Map<Food, Int>, ticks: Map<Food, Int> = Map() }

// This takes a step in the tab, changes the model to match, and compares the two.
fn Model.take_step(edit self, staff: TestClient, tab: BrowserTab, words: Words, deed: Deed) {
  tab.type(search, words.text)
  shown = Food.all.filter(food => food.label.lower_ascii().contains(words.text))
  match deed {
    :look => {}
    :sort => tab.click("Free")
    :tick(pick) if not shown.is_empty() => {
      food = shown[pick % shown.size]
      tab.click("Select {food.label}")
      @flip([food])
    }
    :tick_heading if not shown.is_empty() => {
      tab.click("Select all rows shown")
      @flip(shown)
    }
    :tick(_) | :tick_heading => {}
    :add_batch(food) => {
      staff.send(Server.pantry.add_batch(tray_named(staff, food.label).id, 1))
      @on_hand[food] += 1
      wait(3s)
    }
  }

  expect tab.texts(css("tbody strong")).sorted() == shown.map(food => Text(food.label))
  for food in shown {
    expect tab.is_checked("Select {food.label}") == @ticks.has(food)
  }

  expect tab.is_disabled(throw_out) == @ticks.is_empty()
}

// Unticks these if they're all ticked, and otherwise ticks the rest.
fn Model.flip(edit self, foods: [Food]) {
  if foods.all(food => @ticks.has(food)) { return @ticks.retain((food, _) => not foods.has(food)) }
  for food in foods { _ = @ticks.get_or_insert(food, @on_hand[food]) }
}
