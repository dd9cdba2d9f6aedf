// Drawings of a sandwich and of one ingredient. The words beside them say the same, so screen
// readers skip them.
import ../../share/food { Kind }
import ../../share/lines { Item }
import ./stacking { Shape, height_of, look, stack }

// Sandwiches up to this tall are drawn at the same scale, and taller ones shrink to fit.
const usual_height = 108

pub view Picture(item: Item) {
  live slices = stack(item.parts)
  live height = max(usual_height, height_of(@slices) + 4)

  <svg class="picture" viewBox="0 {-@height} 240 {@height + 10}" aria-hidden="true">
    <ellipse cx="120" cy="1" rx="104" ry="7" opacity="0.12"/>
    for slice in @slices {
      <g style.transform="translateY({-slice.top}px)">
        <Outline kind={slice.kind} shape={slice.shape}/>
      </g>
    }
  </svg>
}

pub view Swatch(kind: Kind) {
  <span
    class="swatch"
    style.background-color={look(kind).1}
    style.border-color={look(kind).2}
  ></span>
}

view Outline(kind: Kind, shape: Shape) {
  <path data-kind={kind.name} d={shape.outline} fill={look(kind).1} stroke={look(kind).2}/>
}
