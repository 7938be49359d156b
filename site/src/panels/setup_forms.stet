// The site, the hour and the telescope. Each entry takes effect as soon as it's made.
import browser
import time
import ../rules/settings { Setting, adjusted, starting_at, value_of }
import ../session
import ./number_field { NumberField }

live has_begun = not session.run.measured.is_empty()

fn start_at(start: Moment) { session.set_up(setup => starting_at(setup, start)) }

fn start_next_minute() {
  start_at(Moment.epoch() + 1m * Clock.now().ms().ceil_div(60_000))
}

// A field of the setup enters what's been typed in it as it loses the focus. Each has this class,
// so that a field with nothing to enter, such as the search under Stars, keeps the focus.
pub fn finish_entry() {
  if document.query_selector(".setup-entry:focus") is some(field) { field.blur() }
}

view Fields(settings: [Setting], is_locked: Bool = false) {
  for setting in settings {
    <NumberField
      label={setting.label}
      name={setting.label}
      unit={setting.unit}
      number={value_of(session.setup, setting)}
      is_locked={is_locked}
      on.enter={session.set_up(setup => adjusted(setup, setting, value))}
    />
  }
}

view Group(title: Str, hint: Str, children: view()) {
  <section>
    <h3>{title}</h3>
    <div class="fields">children()</div>
    <small class="muted">{hint}</small>
  </section>
}

pub view NightForm() {
  live day = time.date(session.setup.night.start)
  live hour = time.time_of_day(session.setup.night.start)

  if @has_begun {
    <p class="alert">"The site and the start are fixed once a star has been measured."</p>
  }
  <Group title="Site" hint="South and west are negative.">
    <Fields settings={[:latitude, :longitude]} is_locked={@has_begun}/>
  </Group>
  <Group title="Start" hint="Every time on this page is in UTC.">
    <label>
      "Date"
      <input
        class="setup-entry"
        type="date"
        disabled={@has_begun}
        value={@day}
        on.change={start_at(value.at(@hour))}
      />
    </label>
    <label>
      "Time"
      <input
        class="setup-entry"
        type="time"
        disabled={@has_begun}
        value={@hour}
        on.change={start_at(@day.at(value))}
      />
    </label>
    <button disabled={@has_begun} on.click={start_next_minute()}>"Start now"</button>
  </Group>
  <Group title="Run" hint="The sky counts as sampled within that angle of a visited star.">
    <Fields settings={[:minutes, :dwell, :max_stars, :sample_radius]}/>
  </Group>
}

pub view TelescopeForm() {
  <Group
    title="Motors"
    hint="Both run at once. Allow for speeding up and braking in the settling time."
  >
    <Fields settings={[:azimuth_speed, :altitude_speed, :settle]}/>
  </Group>
  <Group title="Altitude limits" hint="A star has to stay between the two for its whole visit.">
    <Fields settings={[:min_altitude, :max_altitude, :park_altitude]}/>
  </Group>
  <Group
    title="Cable limits"
    hint="In degrees from north through east. Both -90 and 270 face west, with the cable wound opposite ways."
  >
    <Fields settings={[:min_turn, :max_turn, :park_turn]}/>
  </Group>
}
