// A sample deli for an admin to try the app with. A few of its trays are low or empty on purpose.
import calls
import server/backend { Staff, Tx }
import ../share/food { Kind, Price, Serving }
import ./recipes
import ./roles
import ./state { Filling, Ingredient, Portions, Recipe, State }

export mutation load(staff: Staff, edit db: State, edit tx: Tx) {
  roles.check_at_least(staff.role, :admin)
  if db.ingredients.size() > 0 {
    fail calls.invalid("The sample deli can only be loaded into an empty pantry.")
  }

  for food in Food.all {
    db.ingredients.insert(food.id(), Ingredient {
      name: food.label,
      kind: food.kind,
      extra_price: food.extra_price,
      on_hand: food.portions,
    })
  }

  for dish in Dish.all { _ = recipes.add(staff, edit db, edit tx, dish.recipe()) }
}

table Food   | label: Str      | kind: Kind     | portions: Portions | extra_price: Price {
  sourdough  | "Sourdough"     | :light_loaf    | 24                 | 0
  rye        | "Rye"           | :dark_loaf     | 16                 | 0
  ciabatta   | "Ciabatta"      | :roll          | 14                 | 0
  turkey     | "Turkey"        | :poultry       | 22                 | 1.50
  pastrami   | "Pastrami"      | :red_meat      | 18                 | 2
  ham        | "Ham"           | :ham           | 15                 | 1.50
  bacon      | "Bacon"         | :bacon         | 9                  | 2
  tuna       | "Tuna salad"    | :salad         | 8                  | 2.50
  swiss      | "Swiss"         | :white_cheese  | 12                 | 1
  cheddar    | "Cheddar"       | :yellow_cheese | 14                 | 1
  mozzarella | "Mozzarella"    | :white_cheese  | 10                 | 1.25
  avocado    | "Avocado"       | :green_veg     | 0                  | 1.75
  tomato     | "Tomato"        | :red_veg       | 20                 | 0.50
  lettuce    | "Lettuce"       | :leaves        | 30                 | 0
  basil      | "Basil"         | :leaves        | 12                 | 0
  onion      | "Pickled onion" | :purple_veg    | 2                  | 0.50
  sauerkraut | "Sauerkraut"    | :salad         | 11                 | 0.50
  mustard    | "Mustard"       | :spread        | 40                 | 0
}

fn Food.id(self) -> Text { "sample-{@name}" }

fn base(food: Food, portions: Serving = 1) -> Filling { Filling { id: food.id(), portions } }
fn optional(food: Food) -> Filling { Filling { id: food.id(), is_optional: true } }

table Dish | label: Str      | price: Price | bread: Food | description: Str {
  club     | "Turkey Club"   | 12.50        | :sourdough  | "Roasted here every morning."
  reuben   | "The Reuben"    | 14           | :rye        | "Griddled until it drips. Take napkins."
  blt      | "B.L.A.T."      | 10.50        | :sourdough  | "The classic, with one more letter."
  caprese  | "Caprese"       | 11           | :ciabatta   | "Fresh mozzarella and plenty of basil."
  melt     | "Tuna Melt"     | 11.50        | :rye        | "Sharp cheddar, pressed hot."
  garden   | "Green Goddess" | 10           | :ciabatta   | "A whole avocado and no apologies."
  ham      | "Ham & Swiss"   | 9.50         | :ciabatta   | "Just what it says."
}

table Dish.fillings(self) -> List<Filling> {
  :club    => [base(:turkey, 2), optional(:bacon), optional(:tomato), optional(:lettuce)]
  :reuben  => [base(:pastrami, 2), optional(:sauerkraut), base(:swiss), optional(:mustard)]
  :blt     => [base(:bacon, 2), optional(:avocado), base(:tomato), base(:lettuce)]
  :caprese => [base(:tomato), base(:mozzarella, 2), optional(:basil)]
  :melt    => [base(:tuna), optional(:onion), base(:cheddar)]
  :garden  => [base(:avocado, 2), optional(:tomato), optional(:onion), optional(:lettuce)]
  :ham     => [base(:ham, 2), base(:swiss), optional(:lettuce), optional(:mustard)]
}

fn Dish.recipe(self) -> Recipe {
  Recipe {
    name: @label,
    description: @description,
    price: @price,
    bread_id: @bread.id(),
    fillings: @fillings(),
  }
}
