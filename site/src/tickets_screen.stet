// The kitchen's rail of tickets, with a column for each stage.
import ../../share/status { Status }
import ../../src/kitchen
import ./layout { Shell }
import ./ticket_card { TicketCard }

view TicketsScreen() at "/tickets" in Shell {
  live tickets = await Server.kitchen.open_tickets()
  live waiting = @tickets.count(ticket => ticket.status is :waiting)
  var now = Clock.now()

  task keep_time {
    loop {
      await sleep(15s)
      @now = Clock.now()
    }
  }

  <title>
    {if @waiting > 0 { "({@waiting}) Tickets" } else { "Tickets" }}
  </title>
  <header>
    <h1>"Tickets"</h1>
  </header>
  <div class="rails">
    for stage in Status.all if stage.is_open {
      on_rail = @tickets.filter(ticket => ticket.status == stage)
      <section class="rail rail-{stage.name}" aria-label={stage.label}>
        <h2>{stage.label} " " <span class="badge">"{on_rail.size}"</span></h2>
        for ticket in on_rail { <TicketCard ticket={ticket} now={@now}/> }
        if on_rail.is_empty() {
          <p class="muted">"Nothing is {stage.label.lower_ascii()}."</p>
        }
      </section>
    }
  </div>
}
