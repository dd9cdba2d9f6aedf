// How amounts are written.
import locale
import ../../share/food { Usd }

pub fn dollars(amount: Usd) -> Text { locale.money(amount, "USD") }

// Gives "Ham" for one portion, and "2 × Ham" for two.
pub fn portions_of(name: Str, portions: Int) -> Text {
  if portions == 1 { name } else { "{portions} × {name}" }
}
