// What becomes of the checkout's name, time and note when an order goes in. These use the sample
// deli, open from 11:00 AM to 2:00 PM.
import test_server { every_time }
import test_tabs { BrowserTab }
import server/scenarios { TestClient, becomes_true, wait }
import ./account { joined }
import ./helpers/delis { open_sample_deli, open_stocked_deli_with_hours }
import ./helpers/requests { change_hours, set_hours }
import ./helpers/tabs { at_checkout, bag_in, click_all, hold_up_order, selected_time }
import ./helpers/times { monday }
import ./kitchen
import ./main { play }

with scenarios, test_tabs

data Entered { name: Text = "ann", time: Text = "11:15 AM", note: Text = "" }

fn shown(tab: BrowserTab) -> Entered {
  Entered {
    name: tab.value("Name to call out"),
    time: tab.texts(selected_time).join(", "),
    note: tab.value("Note for the kitchen"),
  }
}

fn slips(staff: TestClient) -> List<(Text, Moment, Text)> {
  tickets = staff.send(Server.kitchen.open_tickets()).sorted_by(it => it.number)
  tickets.map(it => (it.name, it.due_at, it.note))
}

fn let_in(tab: BrowserTab) {
  tab.set_network(:ok)
  expect becomes_true(20s, () => tab.address() == "/orders")
  wait(3s)
}

test "what's entered for the next order stays when an earlier one goes in" {
  play(() => {
    (staff, ann) = (open_sample_deli(), joined("ann"))
    set_hours(staff)
    (tab, second) = (at_checkout(ann, "Caprese"), ann.open_tab("/"))
    hold_up_order(tab)
    click_all(second, ["Add The Reuben", "Check out", "1:00 PM"])
    second.type("Name to call out", "Annie")
    second.type("Note for the kitchen", "Nut allergy")
    let_in(tab)
    expect bag_in(second) == ["1 × The Reuben", "$14.00"]
    expect shown(second) == Entered { name: "Annie", time: "1:00 PM", note: "Nut allergy" }

    second.click("Place order")
    expect slips(staff) == [("ann", monday("11:15"), ""), ("Annie", monday("13:00"), "Nut allergy")]
    click_all(second, ["Menu", "Add Caprese", "Check out"])
    expect shown(second) == Entered {}
  })
}

test "an order's own time and note stay for what it leaves in the bag" {
  play(() => {
    (staff, ann) = (open_sample_deli(), joined("ann"))
    set_hours(staff)
    (tab, second) = (at_checkout(ann, "Caprese"), ann.open_tab("/"))
    tab.click("12:00 PM")
    tab.type("Note for the kitchen", "Nut allergy")
    hold_up_order(tab)
    click_all(second, ["Add The Reuben", "Check out"])
    let_in(tab)
    expect slips(staff) == [("ann", monday("12:00"), "Nut allergy")]
    expect shown(second) == Entered { time: "12:00 PM", note: "Nut allergy" }
    second.reload()
    wait(3s)
    expect shown(second) == Entered { time: "12:00 PM", note: "Nut allergy" }
  })
}

// ## Whatever is entered, in whichever tab

table Time | label: Str | on_clock: Str {
  soonest  | "11:15 AM" | "11:15"
  noon     | "12:00 PM" | "12:00"
  one      | "1:00 PM"  | "13:00"
}

type Step = name | pick(Time) | note | erase_note | add_reuben | remove_first

// The order goes in unless it's refused. If its tab is closed, only the other one hears of it.
type Fate = answered | closed | refused

test "each order has all that's been entered since an order last emptied the bag" (
  before: [(Bool, Step); 2],
  on_the_way: [Step; 3],
  fate: Fate,
) {
  set_time_limit(5m)
  play(() => {
    (staff, ann) = (open_stocked_deli_with_hours(), joined("ann"))
    change_hours(staff, it => it.pace = 99)
    (first, second) = (at_checkout(ann, "Caprese"), ann.open_tab("/checkout"))
    first.set_allowed(:dialogs, true)
    var model = Model {}
    for (is_first, step) in before {
      if step is not :remove_first {
        model.take_step(if is_first { first } else { second }, step)
      }
    }

    var expected: List<(Text, Moment, Text)> = [model.slip()]
    ordered = copy model.bag
    hold_up_order(first)
    for step in on_the_way { model.take_step(second, step) }
    if fate is :refused { staff.send(Server.kitchen.set_open(false)) }
    first.set_network(if fate is :closed { :lost_reply(every_time) } else { :ok })
    wait(10s)
    if fate is :closed { first.close() }
    if fate is :refused {
      staff.send(Server.kitchen.set_open(true))
      expected.clear()
    } else {
      model.take_out(ordered)
    }

    wait(3s)
    expect shown(second) == model.entered()
    if model.bag.is_empty() { model.take_step(second, :add_reuben) }
    second.click("Place order")
    expect slips(staff) == expected + [model.slip()]
  })
}

data Model {
  bag: List<Text> = ["Caprese"],
  name: Text = "ann",
  time: Time = :soonest,
  note: Text = "",
  steps_taken: Int = 0,
}

fn Model.entered(self) -> Entered { Entered { name: @name, time: @time.label, note: @note } }
fn Model.slip(self) -> (Text, Moment, Text) { (@name, monday(@time.on_clock), @note) }

fn Model.take_out(edit self, ordered: [Text]) {
  for sandwich in ordered {
    if @bag.find(sandwich) is some(position) { _ = @bag.remove(position) }
  }

  if @bag.is_empty() { self = Model { bag: [] } }
}

// This takes a step in a tab, and changes the model to match.
fn Model.take_step(edit self, tab: BrowserTab, step: Step) {
  @steps_taken += 1
  match step {
    :name => {
      @name = "Annie {@steps_taken}"
      tab.type("Name to call out", @name)
    }
    :pick(time) => {
      @time = time
      tab.click(time.label)
    }
    :note | :erase_note => {
      @note = if step is :note { "Allergy {@steps_taken}" } else { "" }
      tab.type("Note for the kitchen", @note)
    }
    :add_reuben => {
      @bag.push("The Reuben")
      click_all(tab, ["Back to the menu", "Add The Reuben", "Check out"])
    }
    :remove_first => {
      sandwich = copy (@bag.first() else return)
      @bag.retain(it => it != sandwich)
      tab.click("Remove {sandwich}")
    }
  }

  wait(1s)
}
