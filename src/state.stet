// What the server saves. Rows are held in memory, and each change is synced to a log on disk before
// the reply is sent. Changes take effect one at a time, and rules.stet says what each has to keep.
part access
part rules

import calls
import json { Json }
import tzdata
import unicode
import server/backend { Staff, Tx, User }
import server/members
import server/private_rows { Private }
import server/saved_state
import server/store
import ../share/food { Kind, Name, Price, Remark, Serving }
import ../share/lines { Item, Part }
import ../share/room { quarter }
import ../share/status { Status }
import ./order { Order, Slip, max_daily_cancels }
import ./roles { Role }
import ./schedule { Schedule }

// A form shows the message that follows each `where`.
pub type UserName = Text
  where not it.is_blank() and it.char_count() <= 100, "Enter a name of up to 100 characters."

pub type Portions = Int where 0 <= it <= 9_999, "Enter a whole number from 0 to 9,999."

// `on_hand` is what staff would count in the tray, so it includes the portions that waiting orders
// have `held`. No portion can be promised twice, since there's no Ingredient with more held.
pub data Ingredient {
  name: Name,
  kind: Kind,
  extra_price: Price,  // for each portion that doubling adds
  on_hand: Portions,
  held: Portions = 0,
} where held <= on_hand

pub fn Ingredient.free(self) -> Size { @on_hand - @held }

pub data IngredientIndexes { name: store.Index<Text> }

pub IngredientIndexes is store.Indexes<Text, Ingredient> {
  fn add_keys(edit self, _id: Text, ingredient: Ingredient) {
    @name.add_unique(unicode.name_key(ingredient.name))
  }
}

// `id` is the ingredient's. If an optional filling runs out, the sandwich is offered without it.
pub data Filling { key id: Text, portions: Serving = 1, is_optional: Bool = false }

pub type Fillings = List<Filling>
  where it.size > 0 and Set.of(it.map(filling => filling.id)).size == it.size,
    "Add at least one filling, and list each only once."

pub data Recipe {
  name: Name,
  description: Remark = "",
  price: Price,
  bread_id: Text,
  bread_portions: Serving = 1,
  fillings: Fillings,
  is_listed: Bool = true,
}

// Staff may see and set every part of a recipe, so their page is sent the saved row.
pub Recipe is Json
pub Filling is Json

pub fn Recipe.uses(self, ingredient_id: Str) -> Bool {
  @bread_id == ingredient_id or @fillings.any(filling => filling.id == ingredient_id)
}

pub data RecipeIndexes { name: store.Index<Text> }

pub RecipeIndexes is store.Indexes<Text, Recipe> {
  fn add_keys(edit self, _id: Text, recipe: Recipe) {
    @name.add_unique(unicode.name_key(recipe.name))
  }
}

pub data OrderIndexes {
  customer: store.Index<Text>,
  bag: store.Index<(Text, Text)>,
  due: store.Index<Moment>,
  canceled_by: store.Index<Text>,
  booked: store.Index<Moment>,  // the sandwiches in each quarter hour
}

pub OrderIndexes is store.Indexes<Int, Order> {
  fn add_keys(edit self, _number: Int, order: Order) {
    @customer.add(order.customer_id)
    @bag.add_unique((order.customer_id, order.bag_id))
    if order.status.is_open { @due.add(order.due_at()) }
    if order.was_canceled_by_customer() { @canceled_by.add(order.customer_id) }

    // Only canceling frees an order's room. It stays booked if it's written off.
    if order.status is not :canceled
        and order.pickup_at is some(time)
        and order.room is some(room) {
      // This isn't a loop, since the proofs about the other indexes can't follow one.
      @book(time, room[0])
      @book(time - quarter, room[1])
      @book(time - quarter * 2, room[2])
      @book(time - quarter * 3, room[3])
    }
  }
}

fn OrderIndexes.book(edit self, ends_at: Moment, sandwiches: Size) {
  if sandwiches > 0 { @booked.add_amount(ends_at, sandwiches) }
}

pub type Ingredients = store.Table<Text, Ingredient, store.InMemory, IngredientIndexes>

pub type State {
  pub names: store.Table<Text, UserName> = store.Table(),  // by user id
  pub ingredients: Ingredients = store.Table(),
  pub recipes: store.Table<Text, Recipe, store.InMemory, RecipeIndexes> = store.Table(),
  pub menu_order: List<Text> = [],  // every recipe's id
  pub is_open: Bool = true,         // for new orders
  pub schedule: Schedule? = none,   // until staff first save the hours

  // The id of whoever last invited each member, by that member's id. They may have accepted since.
  pub inviters: store.Table<Text, Text> = store.Table(),

  // These two go by the number on the ticket. Other modules reach them through access.stet.
  orders: store.Table<Int, Order, store.InMemory, OrderIndexes> = store.Table(),
  slips: store.Table<Int, Private<Slip>> = store.Table(),
}

pub State is store.Tables

pub fn State.recipes_in_order(self) -> List<(Text, Recipe)> { @recipes.get_all(@menu_order) }

pub fn State.ingredient_in_recipe(self, id: Str) -> Ingredient {
  @ingredients.get(id) else panic("a recipe's bread and fillings are in the pantry")
}

pub fn State.has_ingredients_for(self, recipe: Recipe) -> Bool {
  @ingredients.get(recipe.bread_id)?.kind.is_bread == true
    and recipe.fillings.all(filling => @ingredients.get(filling.id)?.kind.is_bread == false)
}

pub const database = saved_state.Database<State>.new()

// Users sign in with an email address that they've shown is theirs. Their session is in a cookie.
pub const store_options: saved_state.Options = saved_state.Options {
  members: members.Options {
    token_transport: :cookie,
    names: :confirmed_emails,
    // So that an admin who leaves can be removed by another. Any admin can then demote or disable
    // the rest, so say that in your README.
    top_role: Role.admin.rank(),
  },
}
