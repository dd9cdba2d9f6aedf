// One sandwich on the menu: how many are left, and what leaving something off would allow.
import locale
import ../../share/availability { Offer, Stock, few }
import ../../share/lines { Line }
import ../../share/sandwich { Layer, Sandwich }
import ./bag
import ./customizer { Customizer }
import ./picture { Picture }
import ./wording { dollars }

pub view SandwichCard(sandwich: Sandwich, stock: Stock) {
  live left = stock.after(bag.lines)
  live offer = @left.offer(sandwich)
  var is_customizing = false

  <li class="sandwich" class.sold-out={@offer.count == 0}>
    <div class="plate">
      <CountBadge offer={@offer} is_sold_out={stock.offer(sandwich).count == 0}/>
      <Picture item={@offer.item}/>
    </div>
    <div class="words">
      <div class="title">
        <h2>{sandwich.name}</h2>
        <span class="price">{dollars(sandwich.price)}</span>
      </div>
      if not sandwich.description.is_blank() { <p>{sandwich.description}</p> }
      <p class="layers">
        for i, layer in sandwich.layers {
          if i > 0 { ", " }
          if @offer.short.has(layer) { <del>{layer.name}</del> } else { {layer.name} }
        }
      </p>
      <Outlook offer={@offer} suggestion={@left.suggestion(sandwich)}/>
      <div class="buttons">
        if @offer.count > 0 { <AddButton offer={@offer}/> }
        if not @offer.short.any(layer => layer.kind.is_bread) {
          <button
            class="ghost"
            aria-label="Customize {sandwich.name}"
            on.click={@is_customizing = true}
          >
            "Customize"
          </button>
        }
      </div>
    </div>
    if @is_customizing {
      <Customizer
        sandwich={sandwich}
        start={Line { item: @offer.item, quantity: 1 }}
        stock={@left}
        verb="Add"
        on.done={bag.add(value)}
        on.close={@is_customizing = false}
      />
    }
  </li>
}

view AddButton(offer: Offer) {
  live without = if offer.short.is_empty() { "" } else { " without {names(offer.short)}" }

  <button
    class="add"
    aria-label="Add {offer.item.name}{@without}"
    on.click={bag.add(Line { item: offer.item, quantity: 1 })}
  >
    if offer.short.is_empty() { "Add to bag" } else { "Add{@without}" }
  </button>
}

view CountBadge(offer: Offer, is_sold_out: Bool) {
  if is_sold_out {
    <span class="count none">"Sold out"</span>
  } else if offer.count == 0 {
    <span class="count none">"None after your bag"</span>
  } else if offer.short.is_empty() {
    <span class="count" class.few={offer.count <= few}>"{offer.count} left"</span>
  } else {
    <span class="count few">"{offer.count} left without {names(offer.short)}"</span>
  }
}

view Outlook(offer: Offer, suggestion: Offer?) {
  if offer.count == 0 {
    <p class="outlook">
      "There isn't enough {names(offer.short.filter(it => not it.is_optional))}."
    </p>
  } else if suggestion is some(better) {
    <p class="outlook" class.quiet={offer.count > few}>
      "Leave off {names(better.short)}, and we can make {better.count}."
    </p>
  }
}

fn names(layers: [Layer]) -> Text { locale.list(layers.map(layer => layer.name)) }
