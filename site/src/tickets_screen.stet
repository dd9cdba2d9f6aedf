// The kitchen's rail of tickets, with a column for each stage.
import ../../share/status { Status }
import ../../src/hours { Day }
import ../../src/kitchen
import ../../src/menu
import ../../src/ticket { Ticket }
import ./blockers_panel { BlockersPanel, LinkToBlockers }
import ./booked_quarters { BookedQuarters }
import ./layout { Shell }
import ./ticket_card { Remake, RemakeDialog, TicketCard }

view TicketsScreen() at "/tickets" in Shell {
  live tickets = await Server.kitchen.open_tickets()
  live menu = await Server.menu.today()
  live day = await Server.hours.today()
  live booked = await Server.kitchen.booked_quarters()
  live waiting = @tickets.count(ticket => ticket.status is :waiting)
  var now = Clock.now()
  var remaking: Remake? = none

  task keep_time {
    loop {
      await sleep(15s)
      @now = Clock.now()
    }
  }

  <title>
    {if @waiting > 0 { "({@waiting}) Tickets" } else { "Tickets" }}
  </title>
  <header>
    <h1>"Tickets"</h1>
    <OpenSwitch is_open={@menu.is_open}/>
    <a class="button" href="/tickets/history">"All tickets"</a>
  </header>
  <LinkToBlockers menu={@menu}/>
  if not @booked.is_empty() { <BookedQuarters quarters={@booked} day={@day}/> }
  <div class="with-blockers">
    <div class="rails">
      for stage in Status.all if stage.is_open {
        <Rail
          stage={stage}
          tickets={@tickets.filter(ticket => ticket.status == stage)}
          now={@now}
          day={@day}
          on.remake={@remaking = value}
        />
      }
    </div>
    <BlockersPanel menu={@menu}/>
  </div>
  if @remaking is some(remake) {
    <RemakeDialog remake={remake} on.close={@remaking = none}/>
  }
}

view OpenSwitch(is_open: Bool) {
  live shown = Server.kitchen.set_open.pending.last()?.args.is_open else is_open

  <div class="row">
    if not is_open { <span class="badge warning">"Ordering is paused"</span> }
    <label>
      <input
        type="checkbox"
        role="switch"
        checked={@shown}
        on.change={Server.kitchen.set_open(checked)}
      />
      "Taking orders"
    </label>
  </div>
}

view Rail(stage: Status, tickets: List<Ticket>, now: Moment, day: Day?, on.remake: Remake) {
  <section class="rail rail-{stage.name}" aria-label={stage.label}>
    <h2>{stage.label} " " <span class="badge">"{tickets.size}"</span></h2>
    for ticket in tickets {
      <TicketCard ticket={ticket} now={now} day={day} on.remake={on.remake(value)}/>
    }
    if tickets.is_empty() {
      <p class="muted">"Nothing is {stage.label.lower_ascii()}."</p>
    }
  </section>
}
