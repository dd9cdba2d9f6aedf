// Where a bag becomes an order. A visitor is asked to sign in first, and keeps their bag.
import router
import ../../share/food { Name, Remark }
import ../../src/account
import ../../src/hours
import ../../src/menu
import ../../src/orders { BagId, Lines, Pickup }
import ./bag
import ./bag_panel { BagPanel, PausedNotice, can_be_ordered }
import ./layout { Field, Shell }
import ./pickup_entry
import ./time_pickers {
  PickupTimeButtons, TimeListWithoutHours, is_time_gone, pickup_picker, time_in_field,
}

view CheckoutScreen() at "/checkout" in Shell {
  live my_name = await Server.account.my_name()
  live menu = await Server.menu.today()
  live day = await Server.hours.today()
  live room_left = await Server.hours.room_left()
  live picker = pickup_picker(@room_left, is_sending: place.running)

  action place(name: Name, time: Text, note: Remark) {
    skip if running

    id = BagId.of(bag.id) else return
    lines = Lines.of(bag.lines) else return
    @picker.hold_for_sending()
    await bag.order(id, lines, Pickup { name, time: time_in_field(time), note }) catch e {
      // The buttons say this themselves, so if the form did too it would be there twice.
      if is_time_gone(e) { return @picker.show_refusal(id) }
      fail e
    }

    router.replace("/orders")
  }

  <title>"Check out"</title>
  <div class="checkout stack">
    <hgroup>
      <h1>"Check out"</h1>
      <p>"You'll pay at the counter, and can cancel until we start making it."</p>
    </hgroup>
    if not @menu.is_open { <PausedNotice/> }
    <div class="with-bag">
      // pickup_entry keeps these fields, so the page needs no copy of its own.
      <form class="card" data-never-store="" on.submit={place(form)}>
        <Field
          label="Name to call out"
          name="name"
          value={pickup_entry.current.name else @my_name}
          on.input={pickup_entry.set_name(value)}
          required
        />
        if @picker.times is some(times) {
          <PickupTimeButtons picker={@picker} times={times} day={@day}/>
        } else {
          <TimeListWithoutHours/>
        }
        <div>
          <label>
            "Note for the kitchen"
            <textarea
              name="note"
              placeholder="Cut in half, an allergy…"
              value={pickup_entry.current.note}
              on.input={pickup_entry.set_note(value)}
            ></textarea>
          </label>
        </div>
        if place.running { <p class="alert" role="status">"Sending your order…"</p> }
        <footer>
          <a class="button ghost" href="/">"Back to the menu"</a>
          <button
            class="primary"
            disabled={not can_be_ordered(@menu, bag.lines) or @picker.times?.has_time() == false}
          >
            "Place order"
          </button>
        </footer>
      </form>
      <BagPanel menu={@menu} is_locked={place.running}/>
    </div>
  </div>
}
