// The checkout's two ways to pick a time. Once the hours are saved there are pickup times, and a
// button for each that has room. Until then there are none, and a plain list stands in.
// Either one gives the form a field named "time", which `time_in_field` reads.
import calls { CallError }
import locale
import ../../share/room { RoomLeft, quarter, time_is_gone, times_for }
import ../../src/hours { Day }
import ./bag
import ./pickup_entry
import ./wording { deli_time }

fn field_for(time: Moment?) -> Text { time.map(it => "{it.ms()}") else "" }
pub fn time_in_field(text: Str) -> Moment? { Moment.checked_from_ms(try text.to_int()) }

// ## Once the hours are saved

// The times that are available for the bag, and the one that the customer picked, if they have.
pub data PickupTimes { available: List<Moment>, picked: Moment? }

fn PickupTimes.selected(self) -> Moment? {
  if @picked is none { @available.first() } else { @picked }
}

pub fn PickupTimes.has_time(self) -> Bool { @selected() is some(time) and @available.has(time) }

// What the buttons show. `times` is none until the hours are saved.
pub helper pickup_picker(room_left: RoomLeft?, is_sending: Bool) {
  var times_when_sent: PickupTimes? = none
  var refused_bag_id: Text? = none

  live latest_times = room_left.map(left => PickupTimes {
    available: times_for(left, bag.sandwich_count),
    picked: pickup_entry.current.time,
  })

  // An order that's on its way may fill its own time, which mustn't then seem to change or to go.
  pub live times = if is_sending { @times_when_sent } else { @latest_times }
  pub live is_locked = is_sending
  pub live was_refused = @refused_bag_id == bag.id

  pub fn pick(time: Moment) {
    pickup_entry.set_time(time)
    @refused_bag_id = none
  }

  pub fn hold_for_sending() { (@times_when_sent, @refused_bag_id) = (@latest_times, none) }
  pub fn show_refusal(bag_id: Str) { @refused_bag_id = bag_id }
}

// Only its words tell this refusal from the others. It has no code, and its field is "time" like
// those from before the hours are saved, which the form has to show.
pub fn is_time_gone(refusal: CallError) -> Bool { refusal.message == time_is_gone }

// These are buttons, since a select can't tell that someone has picked the time that it was on.
pub view PickupTimeButtons(picker: pickup_picker, times: PickupTimes, day: Day?) {
  live lost_pick = if times.has_time() { none } else { times.picked }

  <fieldset class="stack">
    <legend>"Pickup"</legend>
    <input type="hidden" name="time" value={field_for(times.selected())}/>
    if not times.available.is_empty() {
      <div class="times">
        for time in times.available key time.ms() {
          <button
            type="button"
            aria-pressed={time == times.selected()}
            disabled={picker.is_locked}
            on.click={picker.pick(time)}
          >
            {deli_time(time, day)}
          </button>
        }
      </div>
    }
    if @lost_pick is some(time) { <p class="muted">"You picked {deli_time(time, day)}."</p> }
    if picker.was_refused or @lost_pick is not none {
      <p class="alert warning" role="alert">{time_is_gone}</p>
    }
    if times.available.is_empty() {
      <p class="alert warning" role="status">
        "We have no pickup time for this bag in the next 12 hours."
      </p>
    }
  </fieldset>
}

// ## Before the hours are saved

// Its choices stay as they were when it appeared, so that the chosen one can't vanish. If that has
// passed, the server says so.
pub view TimeListWithoutHours() {
  var opened_at = Clock.now()
  live times = times_without_hours(@opened_at, pickup_entry.current.time)

  <div>
    <label>
      "Pickup"
      <select
        name="time"
        value={field_for(pickup_entry.current.time)}
        on.change={pickup_entry.set_time(time_in_field(value))}
      >
        <option value="">"As soon as possible"</option>
        for time in @times key time.ms() {
          <option value={field_for(time)}>{locale.moment_time(time)}</option>
        }
      </select>
    </label>
  </div>
}

const listed_span = 8h

// Quarter hours, from the first that's over a quarter of an hour away. A time that was chosen
// earlier is still listed, though it's now too near.
fn times_without_hours(now: Moment, chosen: Moment?) -> List<Moment> {
  first = now.round_down(quarter) + quarter * 2
  var times = List.filled_by(listed_span / quarter, i => first + quarter * i)
  if chosen is some(time) and not times.has(time) { times.insert(0, time) }
  times
}
