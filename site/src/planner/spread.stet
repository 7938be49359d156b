// Chooses evenly spaced places to aim at.
import ../rules/vector { Vector }

const relaxing_rounds = 12

// Spreads up to `count` points over an area, around those that are already `fixed`.
pub fn spread(area: [Vector], fixed: [Vector], count: Int) -> List<Vector> {
  var points = farthest_first(area, fixed, count)
  for _ in 0..relaxing_rounds { points = relaxed(area, fixed, points) }

  // The middle of a patch may be outside it, as when it curls around a cloud.
  points.filter_map(point => area.max_by(probe => probe.closeness(point)))
}

// Puts each point in the widest gap that the earlier ones left.
fn farthest_first(area: [Vector], fixed: [Vector], count: Int) -> List<Vector> {
  var closeness = area.map(probe => probe.closeness_to_any(fixed)), points = List<Vector>()
  for _ in 0..min(count, area.size) {
    var farthest = 0
    for i, value in closeness {
      if value < closeness[farthest] { farthest = i }
    }

    points.push(area[farthest])
    for i, probe in area {
      closeness[i] = max(closeness[i], probe.closeness(area[farthest]))
    }
  }

  points
}

// Moves each point to the middle of the patch that's nearest to it. This is Lloyd's algorithm.
fn relaxed(area: [Vector], fixed: [Vector], points: [Vector]) -> List<Vector> {
  var sums = List.filled(points.size, Vector {})
  for probe in area {
    var owner: Int? = none, best = probe.closeness_to_any(fixed)
    for i, point in points {
      closeness = probe.closeness(point)
      if closeness > best { (owner, best) = (i, closeness) }
    }

    if owner is some(i) { sums[i] = sums[i].plus(probe) }
  }

  List.filled_by(points.size, i => sums[i].normalized() else points[i])
}
