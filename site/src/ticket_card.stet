// One ticket, with what a cook needs to make it and the button that moves it on.
import calls
import widgets/dialog { Dialog }
import widgets/relative_time { RelativeTime }
import widgets/toasts
import ../../share/lines { Item, total }
import ../../share/status { NextStatus, Status }
import ../../src/hours { Day }
import ../../src/kitchen
import ../../src/ticket { Ticket }
import ./layout { Field }
import ./line_text { LineText }
import ./wording { deli_time, dollars, portions_of }

table verb_for(next: NextStatus) -> Str {
  :making    => "Start"
  :ready     => "Mark ready"
  :picked_up => "Picked up"
}

// A sandwich that a cook wants to make again, with its ticket's number and its line's position.
pub data Remake { number: Int, position: Int, item: Item }

pub view TicketCard(ticket: Ticket, now: Moment, day: Day?, on.remake: Remake) {
  var is_canceling = false

  <article class="ticket">
    <div class="top">
      <h3>"#{ticket.number} {ticket.name}"</h3>
      <output>{dollars(total(ticket.lines))}</output>
    </div>
    if ticket.address is some(address) { <p class="account">"Account: {address}"</p> }
    <p class="when">
      if ticket.pickup_at is some(time) {
        <span class="badge primary">"For {deli_time(time, day)}"</span>
      }
      if ticket.status is :waiting and ticket.start_by is some(time) {
        <span class="badge">"Start by {deli_time(time, day)}"</span>
      }
      if ticket.is_outside_hours { <span class="badge warning">"Outside hours"</span> }
      if ticket.status is :waiting | :making and now > ticket.due_at {
        <span class="badge danger">"Late"</span>
      }
      <span>"Ordered " <RelativeTime at={ticket.placed_at} is_past={true}/></span>
    </p>
    for i, line in ticket.lines key i {
      <div class="entry">
        <LineText line={line}/>
        if ticket.status is not :ready { <Build item={line.item}/> }
        if ticket.status.can_be_remade() {
          <button
            class="small"
            aria-label="Remake one {line.item.name} for #{ticket.number}"
            on.click={on.remake(Remake { number: ticket.number, position: i, item: line.item })}
          >
            "Remake one"
          </button>
        }
      </div>
    }
    if not ticket.note.is_blank() { <p class="note">{ticket.note}</p> }
    <div class="buttons">
      if ticket.status.next() is some(next) {
        <button
          class="primary"
          aria-label="{verb_for(next)} #{ticket.number}"
          on.click={await Server.kitchen.advance(ticket.number, next)}
        >
          {verb_for(next)}
        </button>
      }
      <button class="ghost" aria-label="Cancel #{ticket.number}" on.click={@is_canceling = true}>
        "Cancel"
      </button>
    </div>
    if @is_canceling {
      <CancelDialog ticket={ticket} on.close={@is_canceling = false}/>
    }
  </article>
}

// The portions that go into each sandwich, as in "Rye, 4 × Ham".
view Build(item: Item) {
  live used = item.parts.filter(part => part.amount is not :off)

  <p class="build">
    for i, part in @used {
      <span>
        {portions_of(part.name, part.portions())} if i < @used.size - 1 { ", " }
      </span>
    }
  </p>
}

// A ticket that changes stage is drawn afresh in another column, which closes this.
view CancelDialog(ticket: Ticket, on.close) {
  live decision = calls.deciding_on(ticket.status)

  <Dialog aria-label="Cancel a ticket" on.close={on.close()}>
    <form on.submit={await Server.kitchen.cancel(ticket.number, @decision.seen, form)}>
      <h2>"Cancel #{ticket.number} for {ticket.name}?"</h2>
      <p>
        if ticket.status is :waiting {
          "It hasn't been started, so its portions go back on the menu."
        } else {
          "It has been started, so its portions are written off."
        }
      </p>
      <Field label="Tell the customer why" name="reason" autocomplete="off"/>
      <footer>
        <button type="button" on.click={on.close()}>"Keep it"</button>
        <button class="danger">"Cancel ticket"</button>
      </footer>
    </form>
  </Dialog>
}

// The board draws this, and not the card, so that it stays open if the ticket changes stage.
pub view RemakeDialog(remake: Remake, on.close) {
  <Dialog aria-label="Remake a sandwich" on.close={on.close()}>
    <form
      on.submit={
        Remake { number, position, item } = remake
        await Server.kitchen.remake(number, position)
        toasts.show("Took one {item.name} out of the trays.", kind: :success)
        on.close()
      }
    >
      <h2>"Remake one {remake.item.name} for #{remake.number}?"</h2>
      <Build item={remake.item}/>
      <footer>
        <button type="button" on.click={on.close()}>"Never mind"</button>
        <button class="primary">"Remake it"</button>
      </footer>
    </form>
  </Dialog>
}
