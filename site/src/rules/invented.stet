// An invented star list, for trying the page or rehearsing a run.
import random
import ./sky { Star }

const beginnings = [
  "Al", "Bel", "Cor", "Den", "El", "Fom", "Gal", "Hal", "Is", "Kel", "Lum", "Mir", "Nash", "Or",
  "Ras", "Sul",
]

const middles = ["ad", "en", "ir", "om", "ush", "av", "ek", "ith", "ol"]
const endings = ["a", "is", "ar", "on", "ia", "eb", "ux"]

// The same stars each time, scattered over the whole sphere, with more faint ones than bright.
pub fn stars() -> List<Star> {
  var rng = random.new(7)

  // The three sizes share no factor, so every index gives a different name.
  List.filled_by(beginnings.size * middles.size * endings.size, i => Star {
    name: "{beginnings[i % beginnings.size]}{middles[i % middles.size]}{endings[i % endings.size]}",
    ra: (360.0 * rng.float()).round_to(3),
    dec: (2.0 * rng.float() - 1.0).asin().to_degrees().round_to(3),
    magnitude: (5.0 + (1.0 - rng.float()).ln()).round_to(1),
  })
}

expect Set.of(stars().map(star => star.name)).size == 1008

// Half of a sphere lies within 30° of its equator.
expect 460 < stars().count(star => star.dec.abs() < 30.0) < 550
