// A customer's own orders, which move along as staff work on them.
import locale
import widgets/dialog
import ../../share/lines { total }
import ../../share/status { Status }
import ../../src/hours { Day }
import ../../src/orders
import ../../src/ticket { Ticket }
import ./layout { Shell }
import ./line_text { LineText }
import ./wording { deli_time, dollars }

view OrdersScreen(before: Text? = none) at "/orders" in Shell {
  live page = await Server.orders.mine(before)
  live day = await Server.hours.today()
  live is_one_ready = @page.tickets.any(ticket => ticket.status is :ready)

  <title>
    {if @is_one_ready { "Your order is ready!" } else { "My orders" }}
  </title>
  <h1>"My orders"</h1>
  if @page.tickets.is_empty() {
    <div class="empty">
      <p>"You haven't ordered anything yet."</p>
      <a class="button primary" href="/">"See what's left"</a>
    </div>
  }
  <div class="receipts">
    for ticket in @page.tickets { <Receipt ticket={ticket} day={@day}/> }
  </div>
  <nav class="row">
    if before is not none { <a href="/orders">"Newest orders"</a> }
    if @page.next is some(next) {
      <a href="/orders?before={next}" class="end">"Older orders"</a>
    }
  </nav>
}

view Receipt(ticket: Ticket, day: Day?) {
  <article
    class="receipt card stack is-{ticket.status.name}"
    class.closed={not ticket.status.is_open}
  >
    <div class="top">
      <h2>"Order #{ticket.number}"</h2>
      <small class="muted">{locale.date_time(ticket.placed_at)}</small>
    </div>
    if ticket.status.is_open { <Progress status={ticket.status}/> }
    <p class="news" role="status">{news(ticket, day)}</p>
    for i, line in ticket.lines key i { <LineText line={line}/> }
    if not ticket.note.is_blank() { <p class="muted">"“{ticket.note}”"</p> }
    <p class="total"><span>"Total"</span><output>{dollars(total(ticket.lines))}</output></p>
    if ticket.status is :waiting { <CancelButton number={ticket.number}/> }
  </article>
}

view Progress(status: Status) {
  <ol>
    for step in Status.all if step.is_open {
      <li class.reached={Int(step) <= Int(status)} aria-current={if step == status { "step" }}>
        {step.label}
      </li>
    }
  </ol>
}

fn news(ticket: Ticket, day: Day?) -> Text {
  if ticket.staff_reason is some(reason) { return "The deli canceled this order. {reason}".trim() }
  when = if ticket.pickup_at is some(time) {
    "for {deli_time(time, day)}"
  } else {
    "as soon as we can"
  }

  match ticket.status {
    :waiting => "Your portions are set aside. We'll make it {when}."
    :making if ticket.pickup_at is not none => "We're making it now, {when}."
    :making => "We're making it now."
    :ready => "It's ready! Pay at the counter, under the name {ticket.name}."
    :picked_up => "Picked up. Thank you!"
    :canceled | :written_off => "You canceled this order."
  }
}

view CancelButton(number: Int) {
  <button
    aria-label="Cancel order #{number}"
    on.click={
      detail = "Its portions will go back on the menu for anyone to order."
      if await dialog.confirm(
        "Cancel order #{number}?",
        detail,
        accept: "Cancel it",
        decline: "Keep it",
        is_destructive: true,
      ) {
        await Server.orders.cancel(number)
      }
    }
  >
    "Cancel order"
  </button>
}
