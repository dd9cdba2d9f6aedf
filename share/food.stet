// The words that the pantry, the recipes and the menu have in common.
import json { Json }

// A form shows the message that follows each `where`.
pub type Name = Text
  where not it.is_blank() and it.char_count() <= 40, "Enter a name of up to 40 characters."

pub type Remark = Text where it.char_count() <= 200, "Keep this to 200 characters."

pub type Usd = Decimal(2)
pub type Price = Usd where 0 <= it <= 999, "Enter a price from 0 to 999."

// How many portions of an ingredient a recipe calls for.
pub type Serving = Int where 1 <= it <= 9, "Use from 1 to 9 portions."

// What sort of thing an ingredient is. That tells bread from fillings, and decides how it's drawn.
pub table Kind  | label: Str         | is_bread: Bool {
  light_loaf    | "Light loaf"       | true
  dark_loaf     | "Dark loaf"        | true
  roll          | "Roll"             | true
  poultry       | "Poultry"          | false
  ham           | "Ham"              | false
  red_meat      | "Red meat"         | false
  bacon         | "Bacon"            | false
  yellow_cheese | "Yellow cheese"    | false
  white_cheese  | "White cheese"     | false
  leaves        | "Leaves"           | false
  red_veg       | "Red vegetable"    | false
  green_veg     | "Green vegetable"  | false
  purple_veg    | "Purple vegetable" | false
  salad         | "Salad or slaw"    | false
  spread        | "Sauce or spread"  | false
}

pub Kind is Json
