// What to point at next, and the buttons that move the run along.
import browser
import icons { Icon }
import widgets/toasts
import ../rules/itinerary { Stop }
import ../rules/offset { Entry }
import ../rules/visit { Visit }
import ../rules/warning { Warning, warning_for }
import ../session
import ../wording { clock, degrees }
import ./clicks { is_first_click }
import ./offset_fields { OffsetFields }
import ./setup_forms { finish_entry }

var real_time = Clock.now()
var entry = Entry {}

live star_name: Text? = session.tour.visits.first()?.star.name

// What's typed belongs to the star, so it outlasts a replan that only moves that star's visit.
task empty_the_fields {
  restart on @star_name

  @entry = Entry {}
}

// This wakes as each second begins, so that a warning is never more than a second late.
task keep_time {
  loop {
    @real_time = Clock.now()
    await sleep(@real_time.round_down(1s) + 1s - @real_time)
  }
}

pub fn measure(visit: Visit) {
  offset = @entry.read() catch bad { return toasts.show(bad.reason, kind: :warning) }
  session.apply(:measure(visit, offset, Clock.now()))

  // A click leaves the focus where it was, and the next star's Across mustn't be typed into Up.
  if document.query_selector("#next-up:focus") is not none { Window.focus("next-across") }
}

fn press_enter(visit: Visit) {
  if @entry.is_blank() { return }
  measure(visit)
  Window.focus("next-across")
}

fn wait_a_minute() {
  session.apply(:wait_until(min(session.run.now + 60, session.setup.seconds()), Clock.now()))
}

pub view NextStar() {
  <section class="next" aria-label="Next star" tabindex="-1">
    if session.stops.get(session.run.measured.size) is some(stop) {
      <Target stop={stop}/>
    } else {
      <NothingLeft/>
    }
    <small class="origin">
      "Planned from "
      if session.run.measured.last() is some(last) {
        "{last.star.name}, the last star measured,"
      } else {
        "the parked position"
      }
      " at {clock(session.setup.night.start, session.run.now)}."
    </small>
  </section>
}

view Target(stop: Stop) {
  live warning = warning_for(stop.visit, session.tour.conditions, @real_time)

  <hgroup aria-live="polite">
    <h2>{stop.name} <small>" Next, {stop.number} of {session.stops.size}"</small></h2>
    if @warning != :out_of_reach { <Position stop={stop}/> }
  </hgroup>
  if @warning is some(warning) { <Caution visit={stop.visit} warning={warning}/> }
  <OffsetFields id="next" entry={edit @entry} on.keydown.enter={press_enter(stop.visit)}/>
  <Buttons visit={stop.visit}/>
}

fn arrival(visit: Visit) -> Text { clock(session.setup.night.start, visit.arrival.second) }

view Position(stop: Stop) {
  pose = stop.visit.arrival.pose
  (azimuth, altitude) = (degrees(pose.direction().azimuth), degrees(pose.altitude))

  <p class="where">"{arrival(stop.visit)} UTC · azimuth {azimuth} · altitude {altitude}"</p>
  <p>
    "Wind the cable to {degrees(pose.turn)}"
    if stop.goes_long_way() { ", " <strong>"the long way around"</strong> }
    "."
  </p>
}

view Caution(visit: Visit, warning: Warning) {
  <p class="caution" role="alert">
    match warning {
      :too_early => "{visit.star.name} isn't in reach yet. Wait until {arrival(visit)}."
      :out_of_reach => "{visit.star.name} is out of reach now. Catch up before you slew."
      :run_is_over => "This run is over, and its positions are out of date."
    }
  </p>
}

view Buttons(visit: Visit) {
  // Taking the focus from a half-finished entry would replan, and change the star under the click.
  // So the entry waits until the click has bubbled up from its button.
  <div
    class="row"
    role="presentation"
    on.mousedown={event.prevent_default()}
    on.click={finish_entry()}
  >
    <button class="primary" on.click={if is_first_click(event) { measure(visit) }}>
      <Icon name={icons.check}/>"Measured"
    </button>
    <button
      data-tip="Leave this star out, and replan"
      on.click={if is_first_click(event) { session.apply(:skip(visit.star.name, Clock.now())) }}
    >
      "Skip"
    </button>
    <button data-tip="Running late? Replan with a minute less" on.click={wait_a_minute()}>
      "Wait 1 min"
    </button>
    if session.run.is_late(@real_time) {
      <button data-tip="Replan from the real time" on.click={session.apply(:catch_up(Clock.now()))}>
        "Catch up"
      </button>
    }
  </div>
}

view NothingLeft() {
  <hgroup>
    if session.run.measured.is_empty() {
      <h2>"No star can be reached"</h2>
      <p>"Erase some cloud, widen the limits, or give the run more stars or time."</p>
    } else {
      set_aside = session.run.measured.count(visit => visit.is_set_aside)
      <h2>
        "{session.run.measured.size.with_noun("star", "stars")} measured"
        if set_aside > 0 { <small>" {set_aside} set aside"</small> }
      </h2>
      <p>"No more fit in this run, with the sky and the setup as they are."</p>
    }
  </hgroup>
}
