// The sky itself: its stars, what's unsampled, and what the telescope can't see.
import ../preview
import ../rules/clouds { Clouds }
import ../rules/spot { Spot }
import ../session
import ./paths { radius_of }

table Brightness | width: F64 {
  bright         | 1.3
  medium         | 0.8
  faint          | 0.45
}

fn brightness_of(magnitude: F64?) -> Brightness {
  known = magnitude else return :medium
  if known < 2.5 { :bright } else if known < 4.0 { :medium } else { :faint }
}

pub view Stars() {
  for size in Brightness.all {
    spots = preview.risen.filter(it => brightness_of(it.0.magnitude) == size).map(it => it.1)
    <path class="stars {size.name}" stroke-width={size.width} d={paths.dots(spots)}/>
  }
}

pub view Cloud(clouds: Clouds) {
  <defs>
    <filter id="soften" filterUnits="userSpaceOnUse" x="-95" y="-95" width="190" height="190">
      <feGaussianBlur stdDeviation="1.4"/>
    </filter>
    <clipPath id="above-horizon"><circle r="90"/></clipPath>
  </defs>
  <path
    class="cloud"
    filter="url(#soften)"
    clip-path="url(#above-horizon)"
    d={paths.cloud(clouds)}
  />
}

pub view Unsampled() {
  <defs>
    <radialGradient id="glow">
      <stop offset="0" stop-color="#0b1533"/>
      <stop offset="1" stop-color="#182c5c"/>
    </radialGradient>
    <pattern
      id="hatch"
      width="1.4"
      height="1.4"
      patternUnits="userSpaceOnUse"
      patternTransform="rotate(45)"
    >
      <rect class="hatch" width="1.4" height="1.4" opacity="0.16"/>
      <rect class="hatch" width="0.35" height="1.4" opacity="0.5"/>
    </pattern>
    <mask id="gaps">
      <circle r="90" fill="white"/>
      <path
        class="sampled"
        fill="black"
        d={paths.sampled(session.counted_visits, session.setup.sample_radius)}
      />
    </mask>
  </defs>
  <circle r="90" fill="url(#glow)"/>
  <circle r={radius_of(session.setup.mount.min_altitude)} fill="url(#hatch)" mask="url(#gaps)"/>
}

pub view Limits() {
  lowest = radius_of(session.setup.mount.min_altitude)

  <circle class="too-low" r={(90.0 + lowest) / 2.0} stroke-width={90.0 - lowest}/>
  <circle class="limit lowest" r={lowest}/>
  <circle class="limit highest" r={radius_of(session.setup.mount.max_altitude)}/>
  <path class="blocked" d={paths.blocked(session.setup)}/>
}

table compass_point(azimuth: Int) -> Str? {
  0    => "N"
  90   => "E"
  180  => "S"
  270  => "W"
  else => none
}

pub view Grid() {
  <circle class="horizon" r="90"/>
  for altitude in [30, 60] {
    <circle class="grid" r={90 - altitude}/>
    <text x="3" y={altitude - 88}>"{altitude}°"</text>
  }
  for azimuth in 0..360 by 30 {
    bearing = F64(azimuth)
    label = Spot.polar(bearing, 84.0)
    <path class="grid" d={paths.line([Spot.polar(bearing, 10.0), Spot.polar(bearing, 79.0)])}/>
    if compass_point(azimuth) is some(letter) {
      <text class="compass" x={label.x} y={label.y}>{letter}</text>
    } else {
      <text x={label.x} y={label.y}>"{azimuth}°"</text>
    }
  }
}
