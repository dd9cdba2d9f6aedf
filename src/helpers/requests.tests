// What scenes ask of the server without a tab.
import calls { Edit, ExportCall }
import uuid
import server/scenarios { TestClient, anonymous }
import ../../share/lines { Amount, Line, Quantity }
import ../../share/week { every_day }
import ../hours { Settings }
import ../kitchen
import ../menu
import ../orders { Pickup }
import ../pantry { Tray }
import ../recipes { Card }
import ../state { Portions, Recipe }
import ./times { monday }

// ## Orders

// A line for a sandwich as the menu has it now. `changes` goes by ingredient id.
pub fn menu_line(name: Str, quantity: Quantity = 1, changes: [(Text, Amount)] = []) -> Line {
  sandwiches = anonymous().send(Server.menu.today()).sandwiches
  sandwich = sandwiches.first_where(it => it.name == name) else panic("it isn't on the menu")
  Line { item: sandwich.item(Map.of(changes, it => it)), quantity }
}

// The call that orders these lines in a new bag.
pub fn ordering(lines: List<Line>, pickup: Pickup = Pickup { name: "Pat" }) -> ExportCall<Int> {
  Server.orders.place("{uuid.v4(Random.bytes(16))}", lines, pickup)
}

// The same for one line, at a time such as "11:15" on Monday.
pub fn ordering_for(on_clock: Str, quantity: Int = 1, name: Str = "Caprese") -> ExportCall<Int> {
  ordering([menu_line(name, quantity)], Pickup { name: "Pat", time: monday(on_clock) })
}

// Whoever orders, the name to call out is the same, so only the account tells them apart.
pub fn order_as_annie(customer: TestClient) {
  _ = customer.send(ordering([menu_line("Caprese")], Pickup { name: "Annie" }))
}

// When each open ticket is due, soonest first.
pub fn due_times(staff: TestClient) -> List<Moment> {
  staff.send(Server.kitchen.open_tickets()).map(ticket => ticket.due_at)
}

// ## The pantry

pub fn tray_named(staff: TestClient, name: Str) -> Tray {
  everything = staff.send(Server.pantry.trays())
  copy (everything.first_where(it => it.details.name == name) else panic("it isn't in the pantry"))
}

pub fn on_hand_and_held(staff: TestClient, name: Str) -> (Int, Int) {
  tray = tray_named(staff, name)
  (tray.on_hand, tray.held)
}

pub fn portions_held(staff: TestClient) -> Int {
  staff.send(Server.pantry.trays()).sum(tray => tray.held)
}

pub fn recount(staff: TestClient, name: Str, count: Portions) {
  tray = tray_named(staff, name)
  _ = staff.send(Server.pantry.recount(tray.id, Edit<Portions>.of(tray.on_hand, count)))
}

// ## Recipes

pub fn card_named(staff: TestClient, name: Str) -> Card {
  everything = staff.send(Server.recipes.cards())
  copy (everything.first_where(it => it.recipe.name == name) else panic("there's no such recipe"))
}

pub fn change_recipe(staff: TestClient, name: Str, change: fn(edit Recipe)) {
  card = card_named(staff, name)
  var changed = copy card.recipe
  change(edit changed)
  _ = staff.send(Server.recipes.update(card.id, Edit.of(card.recipe, changed)))
}

// ## The hours

pub fn lunch_hours() -> Settings {
  Settings { zone: "UTC", week: every_day("11:00", "14:00"), pace: 4 }
}

pub fn change_hours(staff: TestClient, change: fn(edit Settings)) {
  seen = staff.send(Server.hours.settings())
  var wanted = copy seen
  change(edit wanted)
  _ = staff.send(Server.hours.save(Edit.of(seen, wanted)))
}

pub fn set_hours(staff: TestClient, wanted: Settings = lunch_hours()) {
  change_hours(staff, it => it = wanted)
}
