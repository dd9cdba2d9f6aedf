// Where each slice goes in the picture of a sandwich, seen from the side.
import ../../share/food { Kind }
import ../../share/lines { Part }

// Each outline is about 200 wide, and has its top at 0. It may droop over the slice below.
pub table Shape | height: Int | outline: Literal {
  loaf          | 20          | "M40 1h160q10 0 10 9t-10 9H40q-10 0-10-9t10-9z"
  roll_base     | 18          | "M32 1h176q2 17-22 17H54q-24 0-22-17z"
  roll_top      | 33          | "M36 32q-6 0-5-6Q37 1 120 1t89 25q1 6-5 6zM78 19l12-9M114 18l12-9M150 19l12-9"
  folds         | 10          | "M31 1q22-4 44 0t45 0 45 0 44 0q10 5 0 10-22 6-44 1t-45 0-45 0-44-1q-10-5 0-10z"
  rasher        | 9           | "M22 2q14-6 28 0t28 0 28 0 28 0 28 0 28 0 28 0v8q-14-6-28 0t-28 0-28 0-28 0-28 0-28 0-28 0z"
  cheese        | 7           | "M27 0h186v7h-38l-29 15-33-15H27z"
  frill         | 12          | "M28 0h184q12 6 4 11t-18-1q-9 11-20 1-10 9-20 0-9 11-19 0-10 9-20 0-9 11-19 0-10 9-20 0-9 11-19 0-10 9-19-1-12 7-18 1t4-11z"
  rounds        | 10          | "M36 0h48a5 5 0 0 1 0 10H36a5 5 0 0 1 0-10zM96 0h48a5 5 0 0 1 0 10H96a5 5 0 0 1 0-10zM156 0h48a5 5 0 0 1 0 10h-48a5 5 0 0 1 0-10z"
  heap          | 15          | "M38 0h164q13 1 9 8 3 10-13 8-12 6-24 0-14 5-27 0-14 6-28 0-13 5-26 0-14 6-27 0-12 5-24 0-16 2-13-8-4-7 9-8z"
  drips         | 4           | "M34 0h172v4h-24c0 12-10 12-10 0H112c0 7-9 7-9 0H70c0 14-11 14-11 0H34z"
}

// A shape, the color inside it, and the color of its edge.
pub table look(kind: Kind) -> (Shape, Literal, Literal) {
  :light_loaf    => (:loaf, "#f8e3b4", "#c98a3d")
  :dark_loaf     => (:loaf, "#b58757", "#68431f")
  :roll          => (:roll_base, "#ebb563", "#b97a2c")
  :poultry       => (:folds, "#f3d3bb", "#cf9d7b")
  :ham           => (:folds, "#f4a7a3", "#d4726f")
  :red_meat      => (:folds, "#b44a45", "#672622")
  :bacon         => (:rasher, "#dc8263", "#9c3524")
  :yellow_cheese => (:cheese, "#fbb934", "#d98e0b")
  :white_cheese  => (:cheese, "#fff8dc", "#dcc477")
  :leaves        => (:frill, "#7cbf4e", "#468a2c")
  :red_veg       => (:rounds, "#ec5239", "#b72d1b")
  :green_veg     => (:rounds, "#c4d96c", "#6b9430")
  :purple_veg    => (:rounds, "#e9b5dd", "#a2458e")
  :salad         => (:heap, "#e9dcae", "#bba668")
  :spread        => (:drips, "#eec32c", "#c89b0a")
}

// `top` is how far its top is above the plate.
pub data Slice { key id: Text, kind: Kind, shape: Shape, top: Int }

// Gives the slices from the bottom up, with one for each portion of a filling.
pub fn stack(parts: [Part]) -> List<Slice> {
  var slices = List<Slice>()
  bread = parts.first_where(part => part.kind.is_bread)?.kind else return slices
  pile(edit slices, "base", bread, look(bread).0)
  for part in parts.filter(part => not part.kind.is_bread) {
    for portion in 0..part.portions() {
      pile(edit slices, "{part.id} {portion}", part.kind, look(part.kind).0)
    }
  }

  pile(edit slices, "lid", bread, if bread is :roll { :roll_top } else { :loaf })
  slices
}

fn pile(edit slices: List<Slice>, id: Str, kind: Kind, shape: Shape) {
  slices.push(Slice { id, kind, shape, top: height_of(slices) + shape.height })
}

pub fn height_of(slices: [Slice]) -> Int { slices.last()?.top else 0 }
