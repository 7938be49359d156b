// The numbers in a setup, in the units that people type them in.
import time
import ./angles { from_degrees, in_degrees }
import ./setup { Obstruction, Setup }

pub table Setting | label: Str          | unit: Str | low: F64 | high: F64 {
  latitude        | "Latitude"          | "° N"     | -90.0    | 90.0
  longitude       | "Longitude"         | "° E"     | -180.0   | 180.0
  azimuth_speed   | "Azimuth speed"     | "°/s"     | 0.25     | 90.0
  altitude_speed  | "Altitude speed"    | "°/s"     | 0.25     | 90.0
  settle          | "Settling time"     | "s"       | 0.0      | 600.0
  min_altitude    | "Lowest altitude"   | "°"       | 0.0      | 89.0
  max_altitude    | "Highest altitude"  | "°"       | 0.0      | 89.0
  min_turn        | "Cable from"        | "°"       | -720.0   | 720.0
  max_turn        | "Cable to"          | "°"       | -720.0   | 720.0
  park_turn       | "Parked at"         | "°"       | -720.0   | 720.0
  park_altitude   | "Parked altitude"   | "°"       | 0.0      | 90.0
  minutes         | "Length"            | "min"     | 1.0      | 180.0
  dwell           | "Time on each star" | "s"       | 1.0      | 600.0
  max_stars       | "At most"           | "stars"   | 1.0      | 200.0
  sample_radius   | "Sampled within"    | "°"       | 1.0      | 45.0
}

// An obstruction's numbers, in degrees.
pub table Edge | label: Str       | low: F64 | high: F64 {
  from         | "From azimuth"   | 0.0      | 360.0
  to           | "To azimuth"     | 0.0      | 360.0
  height       | "Up to altitude" | 0.0      | 90.0
}

pub data BadSetting { reason: Text }

pub fn value_of(setup: Setup, setting: Setting) -> F64 {
  match setting {
    :latitude => setup.night.latitude
    :longitude => setup.night.longitude
    :azimuth_speed => in_degrees(setup.mount.azimuth_speed)
    :altitude_speed => in_degrees(setup.mount.altitude_speed)
    :settle => F64(setup.mount.settle_seconds)
    :min_altitude => in_degrees(setup.mount.min_altitude)
    :max_altitude => in_degrees(setup.mount.max_altitude)
    :min_turn => in_degrees(setup.mount.min_turn)
    :max_turn => in_degrees(setup.mount.max_turn)
    :park_turn => in_degrees(setup.park.turn)
    :park_altitude => in_degrees(setup.park.altitude)
    :minutes => F64(setup.minutes)
    :dwell => F64(setup.dwell_seconds)
    :max_stars => F64(setup.max_stars)
    :sample_radius => in_degrees(setup.sample_radius)
  }
}

pub fn adjusted(setup: Setup, setting: Setting, value: F64) -> Setup fails BadSetting {
  check_range(setting.label, value, setting.low, setting.high)

  // The mount and its parked pose are changed apart, since a setup needs them to agree.
  var rest = copy setup, mount = setup.mount, park = setup.park
  angle = from_degrees(value)
  match setting {
    :latitude => rest.night.latitude = value
    :longitude => rest.night.longitude = value
    :azimuth_speed => mount.azimuth_speed = angle
    :altitude_speed => mount.altitude_speed = angle
    :settle => mount.settle_seconds = whole(setting, value)
    :min_altitude => mount.min_altitude = angle
    :max_altitude => mount.max_altitude = angle
    :min_turn => mount.min_turn = angle
    :max_turn => mount.max_turn = angle
    :park_turn => park.turn = angle
    :park_altitude => park.altitude = angle
    :minutes => rest.minutes = whole(setting, value)
    :dwell => rest.dwell_seconds = whole(setting, value)
    :max_stars => rest.max_stars = whole(setting, value)
    :sample_radius => rest.sample_radius = angle
  }

  if mount.min_altitude >= mount.max_altitude {
    refuse("The lowest altitude has to be below the highest.")
  }

  if mount.min_turn >= mount.max_turn { refuse("“Cable from” has to be less than “Cable to”.") }
  if not mount.cable_allows(park.turn) {
    refuse("“Parked at” has to be within the cable's limits.")
  }

  Setup { ..rest, mount, park }
}

pub fn starting_at(setup: Setup, start: Moment) -> Setup fails BadSetting {
  // The sky's formulas are short series in time, which get worse with the centuries.
  if not (1900 <= time.date(start).year <= 2100) { refuse("The year has to be from 1900 to 2100.") }
  var moved = copy setup
  moved.night.start = start
  moved
}

pub fn value_at(obstruction: Obstruction, edge: Edge) -> F64 {
  in_degrees(match edge {
    :from => obstruction.from
    :to => obstruction.to
    :height => obstruction.height
  })
}

// `index` is the obstruction's place in the setup.
pub fn with_edge_at(setup: Setup, index: Int, edge: Edge, value: F64) -> Setup fails BadSetting {
  check_range(edge.label, value, edge.low, edge.high)
  var moved = copy setup
  match edge {
    :from => moved.obstructions[index].from = from_degrees(value)
    :to => moved.obstructions[index].to = from_degrees(value)
    :height => moved.obstructions[index].height = from_degrees(value)
  }

  moved
}

fn check_range(label: Str, value: F64, low: F64, high: F64) {
  if not (low <= value <= high) { refuse("“{label}” has to be from {low} to {high}.") }
}

fn whole(setting: Setting, value: F64) -> Int {
  if value != value.round() { refuse("“{setting.label}” has to be a whole number.") }
  value.to_int() else panic("it's within the setting's range")
}

fn refuse(reason: Str) -> never { fail BadSetting { reason } }
