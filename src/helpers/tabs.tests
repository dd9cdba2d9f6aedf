// What scenes do in a tab, and read from it, on more than one screen.
import test_server { every_time }
import test_tabs { BrowserTab, css }
import server/scenarios { TestClient, becomes_true }

pub fn click_all(tab: BrowserTab, labels: [Str]) {
  for label in labels { tab.click(label) }
}

// A screen takes a moment to follow what other people do, so this waits for that.
pub fn texts_become(tab: BrowserTab, target: Str, expected: List<Text>) -> Bool {
  becomes_true(3s, () => tab.texts(target) == expected)
}

// ## The menu and the bag

pub const menu_counts = css(".sandwich .count")

// A sandwich's count and then its name. The first is in place 1.
pub fn menu_card(place: Int) -> Text { css(".sandwich:nth-child({place}) :is(.count, h2)") }

// Each line, as in "2 × Caprese, No Basil", and then the total. An empty bag has neither.
pub fn bag_in(tab: BrowserTab) -> List<Text> {
  lines = List.filled_by(tab.count(css("#bag li")), position => {
    tab.texts(css("#bag li:nth-child({position + 1}) :is(strong, .change)")).join(", ")
  })

  lines + tab.texts(css("#bag output"))
}

pub fn is_bag_empty(tab: BrowserTab) -> Bool { tab.has_text(css("#bag"), "Nothing here yet.") }

// ## The checkout

// Opens a tab, adds one of this sandwich to the bag, and goes to the checkout.
pub fn at_checkout(customer: TestClient, sandwich: Str) -> BrowserTab {
  tab = customer.open_tab("/")
  click_all(tab, ["Add {sandwich}", "Check out"])
  tab
}

pub fn at_checkout_with_capreses(customer: TestClient, quantity: Int) -> BrowserTab {
  tab = at_checkout(customer, "Caprese")
  if quantity > 1 { set_capreses(tab, quantity) }
  tab
}

pub fn set_capreses(tab: BrowserTab, quantity: Int) {
  tab.click("Change Caprese")
  shown = tab.texts(css("[aria-label='How many'] output"))[0].to_int() else panic("it's a number")
  for _ in shown..quantity { tab.click("One more") }
  for _ in quantity..shown { tab.click("One fewer") }
  tab.click("Update · ${11 * quantity}.00")
}

// The buttons for the pickup times, once the hours are saved.
pub const offered_times = css(".times button")
pub const selected_time = css(".times [aria-pressed=true]")

// Presses Place order. The order stays on its way until the tab's network is set again.
pub fn hold_up_order(tab: BrowserTab) {
  tab.set_network(:lost_request(every_time))
  tab.click("Place order")
}

// ## My orders, the board and All tickets

// What each order says of how it's getting on, newest first.
pub const order_news = css(".receipt .news")

// The board's quarter hours, as in "12:00 PM: 3 of 4".
pub const booked_lines = css(".booked li")

// Each ticket's heading and then its account, in All tickets.
pub const history_accounts = css("tbody :is(strong, .account)")

// ## The recipe editor

pub fn add_filling(tab: BrowserTab, name: Str) {
  tab.type("Add a filling", name)
  tab.press_in("Add a filling", "enter")
}
