// The moment that the chart is showing.
import ./rules/sky { Star }
import ./rules/spot { Spot }
import ./session

pub live second = session.run.now

// The stars that are above the horizon then, and where they are on the chart.
pub live risen: List<(Star, Spot)> = session.run.stars.filter_map(star => {
  place = session.tour.conditions.sky.locate(star, @second)
  if place.altitude < 0 { return none }
  (star, Spot.showing(place))
})
