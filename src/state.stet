// What the server saves, and the rules that it follows. Rows are held in memory, and each change is
// synced to a log on disk before the reply is sent.
import json { Json }
import unicode
import server/members
import server/saved_state
import server/store
import ../share/food { Kind, Name, Price, Remark, Serving }
import ./roles { Role }

// A form shows the message that follows each `where`.
pub type UserName = Text
  where not it.is_blank() and it.char_count() <= 100, "Enter a name of up to 100 characters."

pub type Portions = Int where 0 <= it <= 9_999, "Enter a whole number from 0 to 9,999."

pub data Ingredient {
  name: Name,
  kind: Kind,
  extra_price: Price,  // for each portion that doubling adds
  on_hand: Portions,
}

pub data IngredientIndexes { name: store.Index<Text> }

pub IngredientIndexes is store.Indexes<Text, Ingredient> {
  fn add_keys(edit self, _id: Text, ingredient: Ingredient) {
    @name.add_unique(unicode.name_key(ingredient.name))
  }
}

// `id` is the ingredient's. If an optional filling runs out, the sandwich is offered without it.
pub data Filling { key id: Text, portions: Serving = 1, is_optional: Bool = false }

pub type Fillings = List<Filling>
  where it.size > 0 and it.all(one => it.count(other => other.id == one.id) == 1),
    "Add at least one filling, and list each only once."

pub data Recipe {
  name: Name,
  description: Remark = "",
  price: Price,
  bread_id: Text,
  bread_portions: Serving = 1,
  fillings: Fillings,
  is_listed: Bool = true,
}

// Staff may see and set every part of a recipe, so their page is sent the saved row.
pub Recipe is Json
pub Filling is Json

pub fn Recipe.uses(self, ingredient_id: Str) -> Bool {
  @bread_id == ingredient_id or @fillings.any(filling => filling.id == ingredient_id)
}

pub data RecipeIndexes { name: store.Index<Text> }

pub RecipeIndexes is store.Indexes<Text, Recipe> {
  fn add_keys(edit self, _id: Text, recipe: Recipe) {
    @name.add_unique(unicode.name_key(recipe.name))
  }
}

pub type State {
  pub names: store.Table<Text, UserName> = store.Table(),  // by user id
  pub ingredients: store.Table<Text, Ingredient, store.InMemory, IngredientIndexes> = store.Table(),
  pub recipes: store.Table<Text, Recipe, store.InMemory, RecipeIndexes> = store.Table(),
  pub menu_order: List<Text> = [],  // every recipe's id
}

pub State is store.Tables

pub fn State.recipes_in_order(self) -> List<(Text, Recipe)> { @recipes.get_all(@menu_order) }

pub fn State.has_ingredients_for(self, recipe: Recipe) -> Bool {
  @ingredients.get(recipe.bread_id)?.kind.is_bread == true
    and recipe.fillings.all(filling => @ingredients.get(filling.id)?.kind.is_bread == false)
}

pub const database = saved_state.Database<State>.new()

// Users sign in with an email address that they've shown is theirs. Their session is in a cookie.
pub const store_options: saved_state.Options = saved_state.Options {
  members: members.Options {
    token_transport: :cookie,
    names: :confirmed_emails,
    // So that an admin who leaves can be removed by another. Any admin can then demote or disable
    // the rest, so say that in your README.
    top_role: Role.admin.rank(),
  },
}

pub State is saved_state.Stored {
  keeps_members = true
  keeps_jobs = true
  staff_role = Role.staff.rank()  // The lowest rank for an export that takes `Staff`.

  // This runs after every change, whichever mutation, job or sign-up made it. If a rule is broken,
  // nothing is saved. state.tests breaks each of them on purpose.
  fn rules(before: State, after: State, edit tx: saved_state.Tx) {
    State { names, ingredients, recipes, menu_order } = after
    is_staff = tx.role >= Role.staff.rank()

    only_own_name = names.all_changes(before.names, (member_id, _, _) => member_id == tx.user_id)
    tx.guard_rule("only staff can set someone else's name", is_staff or only_own_name)

    same_pantry = ingredients.all_changes(before.ingredients, (_, _, _) => false)
    kept_pantry = tx.keeps_rule("only staff can change the pantry", is_staff or same_pantry)
    proved require kept_pantry

    same_menu =
      recipes.all_changes(before.recipes, (_, _, _) => false) and menu_order == before.menu_order
    kept_menu = tx.keeps_rule("only staff can change the menu", is_staff or same_menu)
    proved require kept_menu
  }

  // These run after every change too, and a new release tests them on the rows that it starts with.
  fn invariants(_before: State, after: State, edit checks: saved_state.Checks) {
    are_stocked = after.recipes.all().values().all(recipe => after.has_ingredients_for(recipe))
    checks.guard_rule("a recipe's bread and fillings are in the pantry", are_stocked)
  }
}
