// One ticket, with what a cook needs to make it and the button that moves it on.
import calls
import widgets/dialog { Dialog }
import widgets/relative_time { RelativeTime }
import ../../share/lines { Item, total }
import ../../share/status { NextStatus, Status }
import ../../src/hours { Day }
import ../../src/kitchen
import ../../src/ticket { Ticket }
import ./layout { Field }
import ./line_text { LineText }
import ./wording { deli_time, dollars, portions_of }

table verb_for(next: NextStatus) -> Str {
  :making    => "Start"
  :ready     => "Mark ready"
  :picked_up => "Picked up"
}

pub view TicketCard(ticket: Ticket, now: Moment, day: Day?) {
  var is_canceling = false

  <article class="ticket">
    <div class="top">
      <h3>"#{ticket.number} {ticket.name}"</h3>
      <output>{dollars(total(ticket.lines))}</output>
    </div>
    if ticket.address is some(address) { <p class="account">"Account: {address}"</p> }
    <p class="when">
      if ticket.pickup_at is some(time) {
        <span class="badge primary">"For {deli_time(time, day)}"</span>
      }
      if ticket.status is :waiting and ticket.start_by is some(time) {
        <span class="badge">"Start by {deli_time(time, day)}"</span>
      }
      if ticket.is_outside_hours { <span class="badge warning">"Outside hours"</span> }
      if ticket.status is :waiting | :making and now > ticket.due_at {
        <span class="badge danger">"Late"</span>
      }
      <span>"Ordered " <RelativeTime at={ticket.placed_at} is_past={true}/></span>
    </p>
    for i, line in ticket.lines key i {
      <div class="entry">
        <LineText line={line}/>
        if ticket.status is not :ready { <Build item={line.item}/> }
      </div>
    }
    if not ticket.note.is_blank() { <p class="note">{ticket.note}</p> }
    <div class="buttons">
      if ticket.status.next() is some(next) {
        <button
          class="primary"
          aria-label="{verb_for(next)} #{ticket.number}"
          on.click={await Server.kitchen.advance(ticket.number, next)}
        >
          {verb_for(next)}
        </button>
      }
      <button class="ghost" aria-label="Cancel #{ticket.number}" on.click={@is_canceling = true}>
        "Cancel"
      </button>
    </div>
    if @is_canceling {
      <CancelDialog ticket={ticket} on.close={@is_canceling = false}/>
    }
  </article>
}

// The portions that go into each sandwich, as in "Rye, 4 × Ham".
view Build(item: Item) {
  live used = item.parts.filter(part => part.amount is not :off)

  <p class="build">
    for i, part in @used {
      <span>
        {portions_of(part.name, part.portions())} if i < @used.size - 1 { ", " }
      </span>
    }
  </p>
}

// A ticket that changes stage is drawn afresh in another column, which closes this.
view CancelDialog(ticket: Ticket, on.close) {
  live decision = calls.deciding_on(ticket.status)

  <Dialog aria-label="Cancel a ticket" on.close={on.close()}>
    <form on.submit={await Server.kitchen.cancel(ticket.number, @decision.seen, form)}>
      <h2>"Cancel #{ticket.number} for {ticket.name}?"</h2>
      <p>
        if ticket.status is :waiting {
          "It hasn't been started, so its portions go back on the menu."
        } else {
          "It has been started, so its portions are written off."
        }
      </p>
      <Field label="Tell the customer why" name="reason" autocomplete="off"/>
      <footer>
        <button type="button" on.click={on.close()}>"Keep it"</button>
        <button class="danger">"Cancel ticket"</button>
      </footer>
    </form>
  </Dialog>
}
