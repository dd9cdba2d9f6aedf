// Where staff say when the deli is open, and how much it can make.
import editing { Draft }
import text_search
import widgets/combobox { Option, SelectField }
import widgets/toasts
import ../../share/week { OpenDay }
import ../../src/hours
import ./layout { Field, Shell }

view HoursScreen() at "/hours" in Shell {
  live settings = await Server.hours.settings()
  live zones = await Server.hours.zones()
  var draft = Draft.of(@settings)

  <title>"Hours"</title>
  <hgroup>
    <h1>"Hours"</h1>
    <p>"Orders that are already in keep their times, whatever you change here."</p>
  </hgroup>
  <form
    edits={edit @draft}
    key={1}
    on.submit={
      await Server.hours.save(form)
      toasts.show("The hours are saved.", kind: :success)
    }
  >
    if @settings.zone is none {
      <p class="alert">"Until you save these, customers can order any amount for any time."</p>
    }
    <div class="card stack">
      <ZoneField zone={edit @draft.zone} saved={@settings.zone} names={@zones}/>
      <Field
        label="Pace, in sandwiches each quarter hour"
        value={edit @draft.pace}
        inputmode="numeric"
        required
      />
      <h2>"Open on"</h2>
      <DayRow name="Monday" day={edit @draft.week.monday}/>
      <DayRow name="Tuesday" day={edit @draft.week.tuesday}/>
      <DayRow name="Wednesday" day={edit @draft.week.wednesday}/>
      <DayRow name="Thursday" day={edit @draft.week.thursday}/>
      <DayRow name="Friday" day={edit @draft.week.friday}/>
      <DayRow name="Saturday" day={edit @draft.week.saturday}/>
      <DayRow name="Sunday" day={edit @draft.week.sunday}/>
    </div>
    <footer><button class="primary">"Save"</button></footer>
  </form>
}

view ZoneField(edit zone: Draft<Text?>, saved: Text?, names: List<Text>) {
  var typed = ""
  live matches = names.filter(name => text_search.contains(spaced(name), spaced(@typed)))

  <div class="zone">
    <label>
      "Time zone"
      <SelectField
        value={edit @zone}
        options={@matches.map(name => option_for(name))}
        saved={saved.map(name => option_for(name))}
        placeholder="A nearby city, such as New York"
        no_options="No time zone matches. Try a larger city."
        not_an_option="Choose a time zone from the list."
        on.search={@typed = value}
        required
      />
    </label>
  </div>
}

fn option_for(zone: Str) -> Option { Option { value: zone, label: zone } }

// So that "new york" finds America/New_York.
fn spaced(zone: Str) -> Text { zone.replace("_", " ") }

view DayRow(name: Str, edit day: Draft<OpenDay?>) {
  <div class="day">
    <label><input type="checkbox" checked={edit @day}/>{name}</label>
    if @day.is_on() {
      <div class="times">
        <input type="time" step="900" aria-label="{name} opens" value={edit @day.opens} required/>
        "to"
        <input type="time" step="900" aria-label="{name} closes" value={edit @day.closes} required/>
      </div>
    } else {
      <span class="muted">"Closed"</span>
    }
  </div>
}
