// A graph of the cable through the run, which is also the slider for looking ahead.
import icons { Icon }
import ../preview
import ../rules/angles { in_degrees }
import ../rules/spot { Spot }
import ../rules/tour { Tour }
import ../rules/visit { Fix, Visit }
import ../session
import ../wording { clock, degrees }
import ./paths

fn activity(tour: Tour, second: Int) -> Text {
  var from = tour.origin
  for visit in tour.visits {
    name = visit.star.name
    ready = from.second + tour.conditions.setup.mount.slew_seconds(from.pose, visit.arrival.pose)
    if second < ready { return "Slewing to {name}" }
    if second < visit.arrival.second { return "Waiting for {name}" }
    if second < visit.departure.second { return "Measuring {name}" }
    from = visit.departure
  }

  "At rest"
}

// The graph has seconds across and degrees up.
fn plotted(fix: Fix) -> Spot { Spot { x: F64(fix.second), y: in_degrees(-fix.pose.turn) } }

fn graph(visits: [Visit]) -> List<Spot> {
  visits.flat_map(visit => [plotted(visit.arrival), plotted(visit.departure)])
}

pub view Timeline() {
  live time = clock(session.setup.night.start, preview.second)

  <section class="timeline" aria-label="Preview">
    <button class="play" on.click={preview.play_or_pause()}>
      if preview.is_playing {
        <Icon name={icons.pause}/> "Pause"
      } else {
        <Icon name={icons.play}/> "Preview"
      }
    </button>
    <p class="moment">
      <strong>"{@time} UTC"</strong>
      <span>{activity(session.tour, preview.second)}</span>
      <span class="cable">"Cable {degrees(preview.pose.turn)}"</span>
    </p>
    <div class="graph">
      <CableGraph/>
      <small class="upper">{degrees(session.setup.mount.max_turn)}</small>
      <small class="lower">{degrees(session.setup.mount.min_turn)}</small>
      <input
        type="range"
        aria-label="Preview time"
        aria-valuetext={@time}
        min="0"
        max={session.setup.seconds()}
        value={preview.second}
        on.input={preview.seek(value)}
      />
    </div>
  </section>
}

view CableGraph() {
  mount = session.setup.mount
  (top, height) = (in_degrees(-mount.max_turn), in_degrees(mount.max_turn - mount.min_turn))
  arrivals = session.tour.visits.map(visit => plotted(visit.arrival))

  <svg
    viewBox="0 {top} {session.setup.seconds()} {height}"
    preserveAspectRatio="none"
    aria-hidden="true"
  >
    <rect class="past" y={top} width={session.run.now} height={height}/>
    <path class="done" d={paths.line(graph(session.run.measured))}/>
    <path
      class="ahead"
      d={paths.line([plotted(session.tour.origin)] + graph(session.tour.visits))}
    />
    <path class="arrivals" d={paths.dots(arrivals)}/>
  </svg>
}
