// The tour on the chart. Each number stands where its star is when the telescope arrives.
import ../rules/itinerary { Stop }
import ../rules/spot { Spot }
import ../session
import ./paths

pub view Route() {
  for stop in session.stops {
    if stop.from is some(from) {
      <path
        class="slew"
        class.measured={stop.is_measured}
        class.long-way={stop.goes_long_way()}
        d={paths.slew(from, stop.visit.arrival.pose)}
      />
    }
  }
  for stop in session.stops { <Marker stop={stop}/> }
}

view Marker(stop: Stop) {
  spot = Spot.showing(stop.visit.arrival.pose.direction())

  if session.outcome.suspect_number() == stop.number {
    <circle class="suspect" cx={spot.x} cy={spot.y} r="5"/>
  }
  <g
    class="marker"
    class.measured={stop.is_measured}
    class.pinned={stop.is_pinned}
    class.set-aside={stop.visit.is_set_aside}
    data-star={stop.name}
  >
    <circle cx={spot.x} cy={spot.y} r="2.7"/>
    <text x={spot.x} y={spot.y}>"{stop.number}"</text>
  </g>
}
