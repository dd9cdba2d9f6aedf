// The dialog where a customer leaves fillings off or doubles them, and sees what that allows.
import icons { Icon }
import locale
import widgets/dialog { Dialog }
import ../../share/availability { Stock }
import ../../share/lines { Amount, Item, Line, Quantity, max_quantity }
import ../../share/sandwich { Layer, Sandwich }
import ./picture { Picture, Swatch }
import ./wording { dollars }

// `stock` is what's left for this line, after the rest of the bag.
pub view Customizer(
  sandwich: Sandwich,
  start: Line,
  stock: Stock,
  verb: Str,
  on.done: Line,
  on.close,
) {
  var amounts = start.item.amounts()
  var quantity = start.quantity
  live line = Line { item: sandwich.item(@amounts), quantity: @quantity }
  live possible = stock.how_many(@line.item)

  <Dialog class="customizer" aria-label="Customize {sandwich.name}" on.close={on.close()}>
    <div class="plate"><Picture item={@line.item}/></div>
    <hgroup>
      <h2>{sandwich.name}</h2>
      for layer in sandwich.layers if layer.kind.is_bread { <p>"On {layer.name}"</p> }
    </hgroup>
    <ul>
      for layer in sandwich.layers if not layer.kind.is_bread {
        <FillingChoice
          layer={layer}
          amount={@amounts.get(layer.id) else :regular}
          free={stock.free(layer.id)}
          on.choose={@amounts[layer.id] = value}
        />
      }
    </ul>
    <div class="how-many">
      <Verdict item={@line.item} possible={@possible} stock={stock}/>
      <Stepper quantity={edit @quantity} most={min(@possible, max_quantity)}/>
    </div>
    <footer>
      <button on.click={on.close()}>"Cancel"</button>
      <button
        class="primary"
        disabled={@quantity > @possible}
        on.click={
          on.done(@line)
          on.close()
        }
      >
        "{verb} · {dollars(@line.price())}"
      </button>
    </footer>
  </Dialog>
}

table label_of(amount: Amount) -> Str {
  :off     => "None"
  :regular => "Regular"
  :double  => "Double"
}

view FillingChoice(layer: Layer, amount: Amount, free: Int, on.choose: Amount) {
  <li>
    <div>
      <Swatch kind={layer.kind}/>
      {layer.name}
      <small>{hint(layer, free)}</small>
    </div>
    <div class="segmented" role="group" aria-label={layer.name}>
      for choice in Amount.all {
        <button
          aria-label="{layer.name}: {label_of(choice)}"
          aria-pressed={choice == amount}
          disabled={layer.part(choice).portions() > free}
          on.click={on.choose(choice)}
        >
          {label_of(choice)}
        </button>
      }
    </div>
  </li>
}

fn hint(layer: Layer, free: Int) -> Text {
  if free < layer.serving { return "Not enough left" }
  if free < 2 * layer.serving { return "Too little to double" }
  if layer.extra_price == 0 {
    "Free to double"
  } else {
    "Double for {dollars(layer.price_to_double())}"
  }
}

view Verdict(item: Item, possible: Int, stock: Stock) {
  <p role="status" class.impossible={possible == 0}>
    if possible > 0 {
      "We can make {possible} this way."
    } else {
      "There isn't enough {locale.list(stock.short_for(Line { item, quantity: 1 }))}."
    }
  </p>
}

view Stepper(edit quantity: Quantity, most: Int) {
  fn step(by: Int) { @quantity = Quantity.of(@quantity + by) else return }

  <div class="stepper" role="group" aria-label="How many">
    <button class="icon" aria-label="One fewer" disabled={@quantity == 1} on.click={step(-1)}>
      <Icon name={icons.minus}/>
    </button>
    <output>"{@quantity}"</output>
    <button class="icon" aria-label="One more" disabled={@quantity >= most} on.click={step(1)}>
      <Icon name={icons.plus}/>
    </button>
  </div>
}
