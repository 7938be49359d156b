// The run as a file, for a control system or a logbook.
import csv
import ./angles { in_degrees }
import ./fit { Outcome }
import ./itinerary { Stop }
import ./offset { Entry }

const titles: List<Text> = [
  "number", "name", "ra", "dec", "arrival", "departure", "azimuth", "altitude", "cable", "status",
  "across", "up", "residual",
]

fn status(stop: Stop) -> Str {
  if stop.visit.is_set_aside {
    "set aside"
  } else if stop.is_measured {
    "measured"
  } else {
    "planned"
  }
}

pub fn to_csv(stops: [Stop], outcome: Outcome, start: Moment) -> Text {
  var file = csv.Writer.for_people(',')
  file.write_row(titles)
  for stop in stops {
    (star, pose) = (stop.visit.star, stop.visit.arrival.pose)
    offset = Entry.showing(stop.visit.offset)
    file.write_row([
      "{stop.number}",
      star.name,
      star.ra.to_fixed(6),
      star.dec.to_fixed(6),
      "{start + 1s * stop.visit.arrival.second}",
      "{start + 1s * stop.visit.departure.second}",
      in_degrees(pose.direction().azimuth).to_fixed(3),
      in_degrees(pose.altitude).to_fixed(3),
      in_degrees(pose.turn).to_fixed(3),
      status(stop),
      offset.across,
      offset.up,
      outcome.residual_of(stop.number)?.to_fixed(1) else "",
    ])
  }

  file.take_text()
}
