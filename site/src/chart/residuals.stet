// Each residual as an arrow from its stop, which points the way that it does on the sky.
import ../rules/angles { in_degrees }
import ../rules/fit { Miss }
import ../rules/spot { Spot }
import ../session
import ../wording { arcsecond_sign }
import ./paths
import ./pointer { chart_width }

// An arrow starts at its marker's rim, which would otherwise hide a short one.
const rim = 3.0
const scale_length = 18.0

// What the scale may stand for, in arcseconds: 1, 2, 5, 10, 20 and so on.
const scales: List<Int> = List.filled_by(18, i => [1, 2, 5][i % 3] * 10.pow(i / 3))

// The spot that's this far from a residual's stop, in its direction.
fn along(residual: Miss, distance: F64) -> Spot {
  // Down is outward on the chart, and across is a right angle on from that.
  bearing = in_degrees(residual.place.azimuth) + residual.across.atan2(-residual.up).to_degrees()
  (stop, step) = (Spot.showing(residual.place), Spot.polar(bearing, distance))
  Spot { x: stop.x + step.x, y: stop.y + step.y }
}

fn tip(residual: Miss, scale: Int) -> Spot {
  along(residual, rim + scale_length * residual.length() / F64(scale))
}

fn has_room(residual: Miss, scale: Int) -> Bool {
  end = tip(residual, scale)
  residual.length() <= F64(scale) and max(end.x.abs(), end.y.abs()) <= chart_width / 2.0
}

// The finest scale at which no arrow is longer than the scale's own, or runs off the chart.
fn scale_for(residuals: [Miss]) -> Int {
  scales.first_where(scale => residuals.all(it => has_room(it, scale))) else scales[scales.size - 1]
}

pub view Residuals() {
  :fitted(fit) = session.outcome else return
  scale = scale_for(fit.residuals)
  (left, right) = (Spot { x: 97.0 - scale_length, y: 91.0 }, Spot { x: 97.0, y: 91.0 })

  for residual in fit.residuals {
    <path
      class="residual"
      data-number={residual.number}
      d={paths.arrow(along(residual, rim), tip(residual, scale))}
    />
  }
  <g class="scale">
    <path d={paths.arrow(left, right)}/>
    <text x={right.x} y="98">"Residual {scale}{arcsecond_sign}"</text>
  </g>
}
