// Where a bag becomes an order. A visitor is asked to sign in first, and keeps their bag.
import locale
import router
import ../../share/food { Name, Remark }
import ../../share/room { time_is_gone, times_for }
import ../../src/account
import ../../src/hours { Day }
import ../../src/menu
import ../../src/orders { BagId, Lines, Pickup }
import ./bag
import ./bag_panel { BagPanel, PausedNotice, can_be_ordered }
import ./layout { Field, Shell }
import ./pickup_entry
import ./wording { deli_time }

view CheckoutScreen() at "/checkout" in Shell {
  live my_name = await Server.account.my_name()
  live today = await Server.menu.today()
  live day = await Server.hours.today()
  live room_left = await Server.hours.room_left()
  live latest_offer = @room_left.map(left => Offer {
    times: times_for(left, bag.sandwich_count),
    picked: pickup_entry.current.time,
  })

  var offer_when_sent: Offer? = none
  var bag_refused_for_time: Text? = none

  // An order that's on its way may fill its own time, which mustn't then seem to change or to go.
  live offer = if place.running { @offer_when_sent } else { @latest_offer }

  action place(name: Name, time: Text, note: Remark) {
    skip if running

    id = BagId.of(bag.id) else return
    lines = Lines.of(bag.lines) else return
    (sent, pickup) = (bag.Sent { id, lines }, Pickup { name, time: time_of(time), note })
    (@offer_when_sent, @bag_refused_for_time) = (@latest_offer, none)
    bag.remember(sent)
    number = await Server.orders.place(id, lines, pickup) catch e {
      may_have_gone_in = e.kind is :uncertain | :failed
      if not may_have_gone_in { bag.forget(sent) }
      if e.message != time_is_gone { fail e }

      // OfferedTimes says so, or else those words would be there twice.
      @bag_refused_for_time = id
      return
    }

    bag.finish(sent, number)
    router.replace("/orders")
  }

  <title>"Check out"</title>
  <div class="checkout stack">
    <hgroup>
      <h1>"Check out"</h1>
      <p>"You'll pay at the counter, and can cancel until we start making it."</p>
    </hgroup>
    if not @today.is_open { <PausedNotice/> }
    <div class="with-bag">
      // pickup_entry keeps these fields, so the page needs no copy of its own.
      <form class="card" data-never-store="" on.submit={place(form)}>
        <Field
          label="Name to call out"
          name="name"
          value={pickup_entry.current.name else @my_name}
          on.input={pickup_entry.set_name(value)}
          required
        />
        if @offer is some(offer) {
          <OfferedTimes
            offer={offer}
            day={@day}
            was_refused={@bag_refused_for_time == bag.id}
            is_locked={place.running}
            on.pick={
              pickup_entry.set_time(value)
              @bag_refused_for_time = none
            }
          />
        } else {
          <PickupTime/>
        }
        <div>
          <label>
            "Note for the kitchen"
            <textarea
              name="note"
              placeholder="Cut in half, an allergy…"
              value={pickup_entry.current.note}
              on.input={pickup_entry.set_note(value)}
            ></textarea>
          </label>
        </div>
        if place.running { <p class="alert" role="status">"Sending your order…"</p> }
        <footer>
          <a class="button ghost" href="/">"Back to the menu"</a>
          <button
            class="primary"
            disabled={not can_be_ordered(@today, bag.lines) or @offer?.has_time() == false}
          >
            "Place order"
          </button>
        </footer>
      </form>
      <BagPanel today={@today} is_locked={place.running}/>
    </div>
  </div>
}

// The times that are available for the bag, and the one that the customer picked, if they have.
data Offer { times: List<Moment>, picked: Moment? }

fn Offer.selected(self) -> Moment? {
  if @picked is none { @times.first() } else { @picked }
}

fn Offer.has_time(self) -> Bool { @selected() is some(time) and @times.has(time) }

// These are buttons, since a select can't tell that someone has picked the time that it was on.
view OfferedTimes(offer: Offer, day: Day?, was_refused: Bool, is_locked: Bool, on.pick: Moment) {
  live lost_pick = if offer.has_time() { none } else { offer.picked }

  <fieldset class="stack">
    <legend>"Pickup"</legend>
    <input type="hidden" name="time" value={option_for(offer.selected())}/>
    if not offer.times.is_empty() {
      <div class="times">
        for time in offer.times key time.ms() {
          <button
            type="button"
            aria-pressed={time == offer.selected()}
            disabled={is_locked}
            on.click={on.pick(time)}
          >
            {deli_time(time, day)}
          </button>
        }
      </div>
    }
    if @lost_pick is some(time) { <p class="muted">"You picked {deli_time(time, day)}."</p> }
    if was_refused or @lost_pick is not none {
      <p class="alert warning" role="alert">{time_is_gone}</p>
    }
    if offer.times.is_empty() {
      <p class="alert warning" role="status">
        "We have no pickup time for this bag in the next 12 hours."
      </p>
    }
  </fieldset>
}

// This is the field until the hours are first saved. Its choices stay as they were when it
// appeared, so that the chosen one can't vanish. If that has passed, the server says so.
view PickupTime() {
  var opened_at = Clock.now()
  live times = pickup_times(@opened_at, pickup_entry.current.time)

  <div>
    <label>
      "Pickup"
      <select
        name="time"
        value={option_for(pickup_entry.current.time)}
        on.change={pickup_entry.set_time(time_of(value))}
      >
        <option value="">"As soon as possible"</option>
        for time in @times key time.ms() {
          <option value={option_for(time)}>{locale.moment_time(time)}</option>
        }
      </select>
    </label>
  </div>
}

fn option_for(time: Moment?) -> Text { time.map(it => "{it.ms()}") else "" }
fn time_of(option: Str) -> Moment? { Moment.checked_from_ms(try option.to_int()) }

// Each quarter hour for eight hours, starting at least a quarter of an hour from now. A time that
// was chosen earlier is still offered, though it's now too near.
fn pickup_times(now: Moment, chosen: Moment?) -> List<Moment> {
  quarter = 15m
  latest_quarter = now - Duration.from_ms(now.ms().floor_mod(quarter.ms()))
  var times = List.filled_by(32, i => latest_quarter + quarter * (i + 2))
  if chosen is some(time) and not times.any(it => it.ms() == time.ms()) { times.insert(0, time) }
  times
}
