// Twelve stars on the example's night of 2027-03-02, in the order that they're toured, with where
// each is met and its offset in arcseconds.
import time
import ./example
import ./fixtures { rehearsal }
import ./offset { Offset }
import ./run { Run }
import ./setup { Setup }
import ./star_list

pub table KnownStar | line: Str                       | azimuth: Int | altitude: Int | across: Int | up: Int {
  suhail            | "Suhail, 136.999, -43.433"      | 170_239      | 76_464        | 24          | -30
  sirius            | "Sirius, 101.287, -16.716"      | 286_613      | 57_033        | 16          | -18
  procyon           | "Procyon, 114.825, 5.225"       | 328_570      | 49_877        | 24          | -6
  rigel             | "Rigel, 78.634, -8.202"         | 280_593      | 33_119        | 37          | -15
  canopus           | "Canopus, 95.988, -52.696"      | 220_438      | 53_590        | 29          | -28
  alphard           | "Alphard, 141.897, -8.659"      | 16_084       | 67_798        | 16          | -4
  pollux            | "Pollux, 116.329, 28.026"       | 340_036      | 28_808        | 40          | 1
  regulus           | "Regulus, 152.093, 11.967"      | 21_969       | 45_332        | 34          | 5
  miaplacidus       | "Miaplacidus, 138.300, -69.717" | 179_540      | 50_407        | 40          | -25
  acrux             | "Acrux, 186.650, -63.099"       | 151_334      | 44_727        | 46          | -18
  denebola          | "Denebola, 177.265, 14.572"     | 45_756       | 31_635        | 45          | 7
  spica             | "Spica, 201.298, -11.161"       | 86_275       | 29_110        | 50          | 0
}

pub fn example_setup() -> Setup {
  example.tonight(time.parse("2027-03-01T12:00:00Z") else panic("that's a time")).setup
}

pub fn twelve_stars() -> Run {
  Run(example_setup(), star_list.read(KnownStar.all.map(star => star.line).join("\n")))
}

pub fn arcseconds(across: Int, up: Int) -> Offset? { Offset { across: across * 10, up: up * 10 } }

pub fn good_offsets() -> List<Offset?> { KnownStar.all.map(it => arcseconds(it.across, it.up)) }

// Procyon's Across has the wrong sign.
pub fn slipped_offsets() -> List<Offset?> {
  var offsets = good_offsets()
  offsets[2] = arcseconds(-24, -6)
  offsets
}

// The run once a star has been measured for each of these offsets.
pub fn measured_with(offsets: [Offset?]) -> Run {
  var run = twelve_stars()
  for offset in offsets { run.apply(:measure(run.tour().visits[0], offset, rehearsal)) }
  run
}
