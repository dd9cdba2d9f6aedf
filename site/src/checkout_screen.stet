// Where a bag becomes an order. A visitor is asked to sign in first, and keeps their bag.
import locale
import router
import ../../share/food { Name, Remark }
import ../../src/account
import ../../src/menu
import ../../src/orders { BagId, Lines, Pickup }
import ./bag
import ./bag_panel { BagPanel, PausedNotice, can_be_ordered }
import ./layout { Field, Shell }

view CheckoutScreen() at "/checkout" in Shell {
  live my_name = await Server.account.my_name()
  live today = await Server.menu.today()

  action place(name: Name, time: Int?, note: Remark) {
    skip if running

    id = BagId.of(bag.id) else return
    lines = Lines.of(bag.lines) else return
    pickup = Pickup {
      name,
      note,
      time: if time is some(ms) { Moment.checked_from_ms(ms) } else { none },
    }

    number = await Server.orders.place(id, lines, pickup)
    bag.finish(id, number)
    router.replace("/orders")
  }

  <title>"Check out"</title>
  <div class="checkout stack">
    <hgroup>
      <h1>"Check out"</h1>
      <p>"You'll pay at the counter, and can cancel until we start making it."</p>
    </hgroup>
    if not @today.is_open { <PausedNotice/> }
    <div class="with-bag">
      <form class="card" on.submit={place(form)}>
        <Field label="Name to call out" name="name" value={@my_name} required/>
        <PickupTime/>
        <div>
          <label>
            "Note for the kitchen"
            <textarea name="note" placeholder="Cut in half, an allergy…"></textarea>
          </label>
        </div>
        <footer>
          <a class="button ghost" href="/">"Back to the menu"</a>
          <button class="primary" disabled={not can_be_ordered(@today, bag.lines)}>
            "Place order"
          </button>
        </footer>
      </form>
      <BagPanel today={@today}/>
    </div>
  </div>
}

// The choices stay as they were when this appeared, so that the chosen one can't vanish. If it has
// passed, the server says so.
view PickupTime() {
  var times = pickup_times(Clock.now())

  <div>
    <label>
      "Pickup"
      <select name="time">
        <option value="">"As soon as possible"</option>
        for time in @times key time.ms() {
          <option value="{time.ms()}">{locale.moment_time(time)}</option>
        }
      </select>
    </label>
  </div>
}

// Each quarter hour for eight hours, starting at least a quarter of an hour from now.
fn pickup_times(now: Moment) -> List<Moment> {
  quarter = 15m
  latest_quarter = now - Duration.from_ms(now.ms().floor_mod(quarter.ms()))
  List.filled_by(32, i => latest_quarter + quarter * (i + 2))
}
