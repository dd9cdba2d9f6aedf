// What becomes of the name, time and note that are entered at the checkout.
import test_server { every_time }
import test_tabs { BrowserTab, css, open_tab }
import server/scenarios { TestClient, becomes_true, wait }
import ./account { joined, sign_in_by_form }
import ./helpers/delis { open_sample_deli, open_small_deli, open_stocked_deli_with_hours }
import ./helpers/requests { change_hours, menu_line, ordering, set_hours }
import ./helpers/tabs { at_checkout, bag_in, click_all, hold_up_order, is_bag_empty, selected_time }
import ./helpers/times { monday }
import ./kitchen
import ./main { play }
import ./pantry

with scenarios, test_tabs

// ## Until the order is placed

test "the pickup time and the note last through going back for another sandwich" {
  play(() => {
    deli = open_small_deli()
    tab = at_checkout(joined("ann"), "Ham and Swiss")
    tab.type("Pickup", "12:15 PM")
    tab.type("Note for the kitchen", "Sesame allergy")
    click_all(tab, ["Back to the menu", "Add Ham Deluxe", "Check out", "Place order"])

    [ticket] = deli.staff.send(Server.kitchen.open_tickets()) else panic("there's one ticket")
    expect "{ticket.due_at}".starts_with("2027-03-01T12:15:00") and ticket.note == "Sesame allergy"
  })
}

test "the next person at a device gets the bag, but not the note" {
  play(() => {
    (_, _, _, tab) = (open_small_deli(), joined("ann"), joined("bo"), open_tab("/sign-in"))
    sign_in_by_form(tab, "ann", "a-password")
    click_all(tab, ["Add Ham and Swiss", "Check out"])
    tab.type("Note for the kitchen", "Sesame allergy")
    click_all(tab, ["Account", "Sign out", "Sign in"])
    sign_in_by_form(tab, "bo", "a-password")
    tab.click("Check out")
    expect tab.is_enabled("Place order") and not tab.screen().contains("Sesame")
  })
}

test "a note isn't lost with its tab" {
  play(() => {
    (_, ann) = (open_small_deli(), joined("ann"))
    tab = at_checkout(ann, "Ham and Swiss")
    tab.type("Note for the kitchen", "Sesame allergy")
    wait(2s)
    tab.close()
    reopened = ann.open_tab("/checkout")
    expect becomes_true(5s, () => reopened.value("Note for the kitchen") == "Sesame allergy")
  })
}

type Detour = add_a_sandwich | change_a_line | look_at_orders | reload | linger | bo_orders

test "the kitchen gets what was entered before any detour, and the next order starts afresh" (
  detours: [Detour; 3],
) {
  set_time_limit(5m)
  play(() => {
    (deli, bo) = (open_small_deli(), joined("bo"))
    for id in [copy deli.ham, copy deli.avocado] { deli.staff.send(Server.pantry.add_batch(id, 9)) }
    tab = at_checkout(joined("ann"), "Ham and Swiss")
    tab.type("Name to call out", "Annie")
    tab.type("Pickup", "10:00 AM")
    tab.type("Note for the kitchen", "Sesame allergy")
    for detour in detours {
      match detour {
        :add_a_sandwich => click_all(tab, ["Back to the menu", "Add Ham Deluxe", "Check out"])
        :change_a_line => click_all(tab, ["Change Ham and Swiss", "Swiss: None", "Update · $8.00"])
        :look_at_orders => {
          tab.click("My orders")
          tab.back()
        }
        :reload => tab.reload()
        :linger => wait(16m)
        :bo_orders => _ = bo.send(ordering([menu_line("Ham Deluxe")]))
      }
    }

    expect not tab.screen().contains("You had typed")
    tab.click("Place order")
    tickets = deli.staff.send(Server.kitchen.open_tickets())
    [ticket] = tickets.filter(it => it.name != "Pat") else panic("Ann has one ticket")
    expect ticket.name == "Annie" and ticket.note == "Sesame allergy"
    expect "{ticket.due_at}".starts_with("2027-03-01T10:00:00")

    click_all(tab, ["Menu", "Add Ham Deluxe", "Check out"])
    fields = ["Name to call out", "Pickup", "Note for the kitchen"]
    expect fields.map(label => tab.value(label)) == ["ann", "", ""]
  })
}

// ## When an order goes in

test "a note that comes too late for its bag's order isn't dropped without a word" {
  play(() => {
    (deli, ann) = (open_small_deli(), joined("ann"))
    (tab, slow_tab) = (at_checkout(ann, "Ham and Swiss"), ann.open_tab("/checkout"))
    slow_tab.type("Note for the kitchen", "Sesame allergy")
    slow_tab.set_network(:late_request(4s))
    slow_tab.click("Place order")
    tab.type("Note for the kitchen", "")
    tab.click("Place order")
    wait(8s)
    expect deli.staff.send(Server.kitchen.open_tickets()).map(it => it.note) == [""]
    expect slow_tab.has_text(css("main"), "This bag is already order #1, with different details.")
  })
}

// The defaults are what Ann's checkout starts with, under `lunch_hours`.
data Entered { name: Text = "ann", time: Text = "11:15 AM", note: Text = "" }

fn shown(tab: BrowserTab) -> Entered {
  Entered {
    name: tab.value("Name to call out"),
    time: tab.texts(selected_time).join(", "),
    note: tab.value("Note for the kitchen"),
  }
}

fn slips(staff: TestClient) -> List<(Text, Moment, Text)> {
  tickets = staff.send(Server.kitchen.open_tickets()).sorted_by(it => it.number)
  tickets.map(it => (it.name, it.due_at, it.note))
}

// Follows `hold_up_order`.
fn let_in(tab: BrowserTab) {
  tab.set_network(:ok)
  expect becomes_true(20s, () => tab.address() == "/orders")
  wait(3s)
}

test "a note that's typed in a second tab after Place order is too late for that order" {
  play(() => {
    (staff, ann) = (open_sample_deli(), joined("ann"))
    (tab, second) = (at_checkout(ann, "Caprese"), ann.open_tab("/checkout"))
    hold_up_order(tab)
    second.type("Note for the kitchen", "Nut allergy")
    let_in(tab)
    expect staff.send(Server.kitchen.open_tickets()).map(it => it.note) == [""]
    expect is_bag_empty(second) and second.value("Note for the kitchen") == ""
  })
}

test "what's entered for the next order stays when an earlier one goes in" {
  play(() => {
    (staff, ann) = (open_sample_deli(), joined("ann"))
    set_hours(staff)
    (tab, second) = (at_checkout(ann, "Caprese"), ann.open_tab("/"))
    hold_up_order(tab)
    click_all(second, ["Add The Reuben", "Check out", "1:00 PM"])
    second.type("Name to call out", "Annie")
    second.type("Note for the kitchen", "Nut allergy")
    let_in(tab)
    expect bag_in(second) == ["1 × The Reuben", "$14.00"]
    expect shown(second) == Entered { name: "Annie", time: "1:00 PM", note: "Nut allergy" }

    second.click("Place order")
    expect slips(staff) == [("ann", monday("11:15"), ""), ("Annie", monday("13:00"), "Nut allergy")]
    click_all(second, ["Menu", "Add Caprese", "Check out"])
    expect shown(second) == Entered {}
  })
}

test "an order's own time and note stay for what it leaves in the bag" {
  play(() => {
    (staff, ann) = (open_sample_deli(), joined("ann"))
    set_hours(staff)
    (tab, second) = (at_checkout(ann, "Caprese"), ann.open_tab("/"))
    tab.click("12:00 PM")
    tab.type("Note for the kitchen", "Nut allergy")
    hold_up_order(tab)
    click_all(second, ["Add The Reuben", "Check out"])
    let_in(tab)
    expect slips(staff) == [("ann", monday("12:00"), "Nut allergy")]
    expect shown(second) == Entered { time: "12:00 PM", note: "Nut allergy" }
    second.reload()
    wait(3s)
    expect shown(second) == Entered { time: "12:00 PM", note: "Nut allergy" }
  })
}

// ## Whatever is entered, in whichever tab

table Time | label: Str | on_clock: Str {
  soonest  | "11:15 AM" | "11:15"
  noon     | "12:00 PM" | "12:00"
  one      | "1:00 PM"  | "13:00"
}

type Step = name | pick(Time) | note | erase_note | add_reuben | remove_first

// The order goes in unless it's refused. If its tab is closed, only the other one hears of it.
type Fate = answered | closed | refused

test "each order has all that's been entered since an order last emptied the bag" (
  before: [(Bool, Step); 2],
  on_the_way: [Step; 3],
  fate: Fate,
) {
  set_time_limit(5m)
  play(() => {
    (staff, ann) = (open_stocked_deli_with_hours(), joined("ann"))
    change_hours(staff, it => it.pace = 99)
    (first, second) = (at_checkout(ann, "Caprese"), ann.open_tab("/checkout"))
    first.set_allowed(:dialogs, true)
    var model = Model {}
    for (is_first, step) in before {
      if step is not :remove_first {
        model.take_step(if is_first { first } else { second }, step)
      }
    }

    var expected: List<(Text, Moment, Text)> = [model.slip()]
    ordered = copy model.bag
    hold_up_order(first)
    for step in on_the_way { model.take_step(second, step) }
    if fate is :refused { staff.send(Server.kitchen.set_open(false)) }
    first.set_network(if fate is :closed { :lost_reply(every_time) } else { :ok })
    wait(10s)
    if fate is :closed { first.close() }
    if fate is :refused {
      staff.send(Server.kitchen.set_open(true))
      expected.clear()
    } else {
      model.take_out(ordered)
    }

    wait(3s)
    expect shown(second) == model.entered()
    if model.bag.is_empty() { model.take_step(second, :add_reuben) }
    second.click("Place order")
    expect slips(staff) == expected + [model.slip()]
  })
}

data Model {
  bag: List<Text> = ["Caprese"],
  name: Text = "ann",
  time: Time = :soonest,
  note: Text = "",
  steps_taken: Int = 0,
}

fn Model.entered(self) -> Entered { Entered { name: @name, time: @time.label, note: @note } }
fn Model.slip(self) -> (Text, Moment, Text) { (@name, monday(@time.on_clock), @note) }

fn Model.take_out(edit self, ordered: [Text]) {
  for sandwich in ordered {
    if @bag.find(sandwich) is some(position) { _ = @bag.remove(position) }
  }

  if @bag.is_empty() { self = Model { bag: [] } }
}

// This takes a step in a tab, and changes the model to match.
fn Model.take_step(edit self, tab: BrowserTab, step: Step) {
  @steps_taken += 1
  match step {
    :name => {
      @name = "Annie {@steps_taken}"
      tab.type("Name to call out", @name)
    }
    :pick(time) => {
      @time = time
      tab.click(time.label)
    }
    :note | :erase_note => {
      @note = if step is :note { "Allergy {@steps_taken}" } else { "" }
      tab.type("Note for the kitchen", @note)
    }
    :add_reuben => {
      @bag.push("The Reuben")
      click_all(tab, ["Back to the menu", "Add The Reuben", "Check out"])
    }
    :remove_first => {
      sandwich = copy (@bag.first() else return)
      @bag.retain(it => it != sandwich)
      tab.click("Remove {sandwich}")
    }
  }

  wait(1s)
}
