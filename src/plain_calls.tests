// Puts the plain deli's requests in the server's words, and compares what the two then show.
import calls { Edit, Seen }
import time
import server/scenarios { Call, TestClient, anonymous }
import ../share/food { Kind, Usd }
import ../share/lines { Amount, Item, Line, Part, total }
import ../share/sandwich { Layer, Sandwich }
import ../share/status { NextStatus }
import ../share/week { OpenDay, Week }
import ./account { joined }
import ./helpers/delis { open_small_deli }
import ./helpers/times { monday }
import ./hours { Settings }
import ./kitchen { BookedQuarter }
import ./menu
import ./orders { Pickup }
import ./pantry { Details, Tray }
import ./plain_deli { Customer, Dish, Hours, Model, Pick, Placed, Plan, Request, Shelf, Shift }
import ./recipes
import ./state { Filling, Portions, Recipe }
import ./ticket { Ticket }

const food_names: List<Text> = ["Rye", "Roll", "Ham", "Swiss", "Avocado"]
const kinds: List<Kind> = [:dark_loaf, :roll, :ham, :white_cheese, :green_veg]
const dish_names: List<Text> = ["Ham and Swiss", "Ham Deluxe", "Green Melt"]

// The small deli on a real server, with its three customers.
pub data Shop {
  staff: TestClient,
  customers: List<TestClient>,
  food_ids: List<Text>,
  dish_ids: List<Text>,
}

pub fn open_shop() -> Shop {
  deli = open_small_deli()
  Shop {
    staff: deli.staff,
    customers: Customer.all.map(it => joined(it.name)),
    food_ids: [deli.rye, deli.roll, deli.ham, deli.swiss, deli.avocado],
    dish_ids: deli.staff.send(Server.recipes.cards()).map(it => it.id),
  }
}

pub fn Shop.call_for(self, request: Request) -> Call {
  match request {
    :place(Placed { customer, bag, picks, time, .. }) => {
      lines = picks.map(it => @line(it))
      pickup = Pickup { name: customer.name, time: time.map(moment), note: "{bag}" }
      @customers[Int(customer)].new_call(Server.orders.place("{bag}", lines, pickup))
    }
    :cancel(by, number) => @customers[Int(by)].new_call(Server.orders.cancel(number))
    :advance(number, seen) => {
      next: NextStatus = match seen {
        :waiting => :making
        :making => :ready
        else => :picked_up
      }

      @staff.new_call(Server.kitchen.advance(number, next))
    }
    :staff_cancel(number, seen) => @staff.new_call(Server.kitchen.cancel(number, Seen.of(seen), ""))
    :remake(number, position) => @staff.new_call(Server.kitchen.remake(number, position))
    :add_batch(food, portions) =>
      @staff.new_call(Server.pantry.add_batch(@food_ids[food], portions))
    :recount(seen, count) => {
      change = Edit<Portions>.of(seen.on_hand, count)
      @staff.new_call(Server.pantry.recount(@food_ids[seen.food], change))
    }
    :throw_out(seen) => {
      @staff.new_call(Server.pantry.discard_leftovers(Seen.of(seen.map(it => @tray(it)))))
    }
    :set_extra(seen, cents) => {
      change = Edit.of(details(seen), details(Shelf { ..seen, extra_cents: cents }))
      @staff.new_call(Server.pantry.update(@food_ids[seen.food], change))
    }
    :rewrite(dish, seen, plan) => {
      change = Edit.of(@recipe(dish, seen), @recipe(dish, plan))
      @staff.new_call(Server.recipes.update(@dish_ids[dish], change))
    }
    :set_open(is_open) => @staff.new_call(Server.kitchen.set_open(is_open))
    :set_hours(seen, wanted) => {
      @staff.new_call(Server.hours.save(Edit.of(settings(seen), settings(wanted))))
    }
  }
}

// Names the first screen whose data isn't what the model says.
pub fn Shop.first_difference(self, model: Model) -> Text? {
  trays = List.filled_by(5, food => @tray(model.shelf(food)))
  if @staff.send(Server.pantry.trays()) != trays { return "the pantry" }
  if not @has_menu_of(model) { return "the menu" }

  board = @staff.send(Server.kitchen.open_tickets()).sorted_by(it => it.number)
  if not @are_tickets_for(board, model, it => it.status is :waiting | :making | :ready) {
    return "the board"
  }

  for ticket in board {
    order = model.orders[ticket.number - 1]
    if ticket.address != "{order.customer.name}@example.com" { return "a ticket's account" }
    if ticket.start_by != order.places.min().map(it => moment(it - 15)) { return "Start by" }
    if ticket.is_outside_hours != model.is_outside_hours(order) { return "Outside hours" }
  }

  if not @has_room_of(model) { return "the quarter hours" }

  for customer in Customer.all {
    if not @are_tickets_for(@oldest_first(customer), model, it => it.customer == customer) {
      return "{customer.name}'s orders"
    }
  }

  none
}

fn Shop.has_menu_of(self, model: Model) -> Bool {
  menu = anonymous().send(Server.menu.today())
  listed = [0, 1, 2].filter(dish => model.plans[dish].is_listed)
  foods = listed.flat_map(dish => model.plans[dish].needs).map(it => it.food)
  menu.is_open == model.is_open
    and menu.sandwiches == listed.map(dish => @sandwich(model, dish))
    and foods.all(food => menu.stock.free(@food_ids[food]) == model.free(food))
    and menu.sandwiches.map(it => Int(menu.stock.offer(it).count))
      == listed.map(dish => model.count(dish))
}

fn Shop.has_room_of(self, model: Model) -> Bool {
  left = anonymous().send(Server.hours.room_left())
  pace = model.hours?.pace else return left is none
  next_day = List.filled_by(288, i => model.now + 5 * (i + 1))
  pickup_times = next_day.filter(it => model.is_pickup_time(it))
  booked = next_day.filter(it => model.booked(it) > 0)
  left?.keys() == pickup_times.map(moment)
    and pickup_times.all(it => left?.get(moment(it)) == max(0, pace - model.booked(it)))
    and @staff.send(Server.kitchen.booked_quarters())
      == booked.map(it => BookedQuarter { ends_at: moment(it), sandwiches: model.booked(it), pace })
}

fn Shop.oldest_first(self, customer: Customer) -> List<Ticket> {
  var tickets = List<Ticket>(), cursor: Text? = none
  loop {
    page = @customers[Int(customer)].send(Server.orders.mine(cursor))
    tickets += page.tickets
    cursor = page.next else return tickets.reversed()
  }
}

// Whether these are the tickets of just the orders that belong there.
fn Shop.are_tickets_for(
  self,
  tickets: [Ticket],
  model: Model,
  belongs: fn(Placed) -> Bool,
) -> Bool {
  numbers =
    List.filled_by(model.orders.size, i => i + 1).filter(it => belongs(model.orders[it - 1]))
  tickets.map(it => it.number) == numbers and tickets.all(ticket => {
    Placed { customer, bag, picks, time, status, .. } = model.orders[ticket.number - 1]
    ticket.status == status
      and ticket.pickup_at == time.map(moment)
      and ticket.name == customer.name
      and ticket.note == "{bag}"
      and ticket.lines == picks.map(it => @line(it))
      and total(ticket.lines).units == picks.sum(it => it.cents * it.quantity)
  })
}

// ## The model's values as the server's

fn moment(minutes: Int) -> Moment { monday("00:00") + 1m * minutes }

fn settings(saved: Hours?) -> Settings {
  Hours { zone, monday: first_day, other_days, pace } = saved else return Settings {}
  day = open_day_for(other_days)
  week = Week {
    monday: open_day_for(first_day),
    tuesday: day,
    wednesday: day,
    thursday: day,
    friday: day,
    saturday: day,
    sunday: day,
  }

  Settings { zone: zone.id, week, pace }
}

fn open_day_for(shift: Shift) -> OpenDay? {
  (opens, closes) = try shift.open
  OpenDay { opens: time.time_of_day(moment(opens)), closes: time.time_of_day(moment(closes)) }
}

fn details(shelf: Shelf) -> Details {
  Shelf { food, extra_cents, .. } = shelf
  Details { name: food_names[food], kind: kinds[food], extra_price: Usd.units(extra_cents) }
}

fn Shop.tray(self, shelf: Shelf) -> Tray {
  Shelf { food, on_hand, held, .. } = shelf
  Tray { id: @food_ids[food], details: details(shelf), on_hand, held, free: on_hand - held }
}

fn Shop.recipe(self, dish: Dish, plan: Plan) -> Recipe {
  Recipe {
    name: dish_names[dish],
    price: Usd.units(plan.cents),
    bread_id: @food_ids[plan.needs[0].food],
    bread_portions: plan.needs[0].serving,
    fillings: plan.needs[1..].map(it => Filling {
      id: @food_ids[it.food],
      portions: it.serving,
      is_optional: it.is_optional,
    }),
    is_listed: plan.is_listed,
  }
}

fn Shop.sandwich(self, model: Model, dish: Dish) -> Sandwich {
  layers = model.plans[dish].needs.map(need => {
    Details { name, kind, extra_price } = details(model.shelf(need.food))
    Layer {
      id: @food_ids[need.food],
      name,
      kind,
      serving: need.serving,
      is_optional: need.is_optional,
      extra_price,
    }
  })

  price = Usd.units(model.plans[dish].cents)
  Sandwich { id: @dish_ids[dish], name: dish_names[dish], description: "", price, layers }
}

fn Shop.line(self, pick: Pick) -> Line {
  parts = pick.helpings.map(it => Part {
    id: @food_ids[it.food],
    name: food_names[it.food],
    kind: kinds[it.food],
    serving: it.serving,
    amount: [Amount.off, :regular, :double][it.times],
  })

  Pick { dish, cents, quantity, .. } = pick
  item = Item {
    sandwich_id: @dish_ids[dish],
    name: dish_names[dish],
    price: Usd.units(cents),
    parts,
  }

  Line { item, quantity }
}
