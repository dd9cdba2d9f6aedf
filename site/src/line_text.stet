// A line of an order, as it reads in the bag, on a receipt and on a ticket.
import ../../share/lines { Line }
import ./wording { dollars }

pub view LineText(line: Line) {
  <div class="line">
    <strong>"{line.quantity} × {line.item.name}"</strong>
    <span class="number">{dollars(line.price())}</span>
    <div class="changes">
      for part in line.item.parts {
        match part.amount {
          :off => <span class="change off">"No {part.name}"</span>
          :double => <span class="change double">"Double {part.name}"</span>
          :regular => {}
        }
      }
    </div>
  </div>
}
