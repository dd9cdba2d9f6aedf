// The deli that most scenes begin with. It's small enough to work the answers out by hand.
//
// | Sandwich       | Price | Rye (10) | Roll (8) | Ham (7) | Swiss (4)   | Avocado (1) |
// | Ham and Swiss  |  8.00 | 1        |          | 2       | 1, optional |             |
// | Ham Deluxe     |  9.50 |          | 1        | 1       |             | 1, optional |
// | Green Melt     |  7.25 | 2        |          |         | 1           | 1           |
//
// An extra portion of ham costs 1.25, of Swiss 0.75, and of avocado 2.00.
import calls { ExportCall }
import uuid
import server/scenarios { TestClient, anonymous }
import ../share/food { Kind, Name, Price }
import ../share/lines { Amount, Line, Quantity }
import ./account { signed_in }
import ./orders { Pickup }
import ./pantry { Details }
import ./state { Filling, Portions, Recipe }
import ./recipes
import ./menu

pub data Deli { staff: TestClient, rye: Text, roll: Text, ham: Text, swiss: Text, avocado: Text }

pub fn open_deli() -> Deli {
  staff = signed_in("admin")
  deli = Deli {
    rye: stock(staff, "Rye", :dark_loaf, 10, 0),
    roll: stock(staff, "Roll", :roll, 8, 0),
    ham: stock(staff, "Ham", :ham, 7, 1.25),
    swiss: stock(staff, "Swiss", :white_cheese, 4, 0.75),
    avocado: stock(staff, "Avocado", :green_veg, 1, 2),
    staff,
  }

  for recipe in recipe_book(deli) { _ = deli.staff.send(Server.recipes.add(recipe)) }
  deli
}

fn stock(
  staff: TestClient,
  name: Name,
  kind: Kind,
  portions: Portions,
  extra_price: Price,
) -> Text {
  staff.send(Server.pantry.add(Details { name, kind, extra_price }, portions))
}

fn recipe_book(deli: Deli) -> List<Recipe> {
  Deli { rye, roll, ham, swiss, avocado, .. } = deli
  [
    Recipe {
      name: "Ham and Swiss",
      price: 8,
      bread_id: rye,
      fillings: [Filling { id: ham, portions: 2 }, Filling { id: swiss, is_optional: true }],
    },
    Recipe {
      name: "Ham Deluxe",
      price: 9.50,
      bread_id: roll,
      fillings: [Filling { id: ham }, Filling { id: avocado, is_optional: true }],
    },
    Recipe {
      name: "Green Melt",
      price: 7.25,
      bread_id: rye,
      bread_portions: 2,
      fillings: [Filling { id: swiss }, Filling { id: avocado }],
    },
  ]
}

// A line for a sandwich as the menu has it now. `changes` goes by ingredient id.
pub fn menu_line(name: Str, quantity: Quantity = 1, changes: [(Text, Amount)] = []) -> Line {
  sandwiches = anonymous().send(Server.menu.today()).sandwiches
  sandwich = sandwiches.first_where(it => it.name == name) else panic("it isn't on the menu")
  Line { item: sandwich.item(Map.of(changes, it => it)), quantity }
}

// These two give rye, roll, ham, Swiss and avocado, in that order.
pub fn Deli.free(self) -> List<Int> { @staff.send(Server.pantry.trays()).map(it => it.free) }

pub fn Deli.on_hand(self) -> List<Int> {
  @staff.send(Server.pantry.trays()).map(it => Int(it.on_hand))
}

// The call that orders these lines in a new bag.
pub fn ordering(lines: List<Line>, pickup: Pickup = Pickup { name: "Pat" }) -> ExportCall<Int> {
  Server.orders.place("{uuid.v4(Random.bytes(16))}", lines, pickup)
}
