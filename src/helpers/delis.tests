// The delis that scenes begin with. Each is set up on the server that `play` has started.
import server/scenarios { TestClient }
import ../../share/food { Kind, Name, Price }
import ../account { signed_in }
import ../pantry { Details }
import ../recipes
import ../sample
import ../state { Filling, Portions, Recipe }
import ./requests { recount, set_hours }

// ## The small deli
// Most scenes use this one, which is small enough to work the answers out by hand.
//
// | Sandwich       | Price | Rye (10) | Roll (8) | Ham (7) | Swiss (4)   | Avocado (1) |
// | Ham and Swiss  |  8.00 | 1        |          | 2       | 1, optional |             |
// | Ham Deluxe     |  9.50 |          | 1        | 1       |             | 1, optional |
// | Green Melt     |  7.25 | 2        |          |         | 1           | 1           |
//
// An extra portion of ham costs 1.25, of Swiss 0.75, and of avocado 2.00.

pub data Deli { staff: TestClient, rye: Text, roll: Text, ham: Text, swiss: Text, avocado: Text }

pub fn open_small_deli() -> Deli {
  staff = signed_in("admin")
  deli = Deli {
    rye: stock(staff, "Rye", :dark_loaf, 10, 0),
    roll: stock(staff, "Roll", :roll, 8, 0),
    ham: stock(staff, "Ham", :ham, 7, 1.25),
    swiss: stock(staff, "Swiss", :white_cheese, 4, 0.75),
    avocado: stock(staff, "Avocado", :green_veg, 1, 2),
    staff,
  }

  for recipe in recipe_book(deli) { _ = deli.staff.send(Server.recipes.add(recipe)) }
  deli
}

fn stock(
  staff: TestClient,
  name: Name,
  kind: Kind,
  portions: Portions,
  extra_price: Price,
) -> Text {
  staff.send(Server.pantry.add(Details { name, kind, extra_price }, portions))
}

fn recipe_book(deli: Deli) -> List<Recipe> {
  Deli { rye, roll, ham, swiss, avocado, .. } = deli
  [
    Recipe {
      name: "Ham and Swiss",
      price: 8,
      bread_id: rye,
      fillings: [Filling { id: ham, portions: 2 }, Filling { id: swiss, is_optional: true }],
    },
    Recipe {
      name: "Ham Deluxe",
      price: 9.50,
      bread_id: roll,
      fillings: [Filling { id: ham }, Filling { id: avocado, is_optional: true }],
    },
    Recipe {
      name: "Green Melt",
      price: 7.25,
      bread_id: rye,
      bread_portions: 2,
      fillings: [Filling { id: swiss }, Filling { id: avocado }],
    },
  ]
}

// These two give rye, roll, ham, Swiss and avocado, in that order.
pub fn Deli.free(self) -> List<Int> { @staff.send(Server.pantry.trays()).map(it => it.free) }

pub fn Deli.on_hand(self) -> List<Int> {
  @staff.send(Server.pantry.trays()).map(it => Int(it.on_hand))
}

// ## The sample deli
// Each of these returns its admin.

// It's just as it's loaded, with no hours.
pub fn open_sample_deli() -> TestClient {
  admin = signed_in("admin")
  admin.send(Server.sample.load())
  admin
}

// It has 200 portions in every tray, and no hours.
pub fn open_stocked_deli() -> TestClient {
  admin = open_sample_deli()
  for tray in admin.send(Server.pantry.trays()) { recount(admin, tray.details.name, 200) }
  admin
}

// It has 200 portions in every tray, and `lunch_hours`.
pub fn open_stocked_deli_with_hours() -> TestClient {
  admin = open_stocked_deli()
  set_hours(admin)
  admin
}
