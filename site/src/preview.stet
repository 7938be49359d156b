// The moment that the chart is showing. Looking ahead changes nothing in the run.
import ./rules/setup { Second }
import ./rules/sky { Star }
import ./rules/spot { Spot }
import ./session

const times_real_speed = 60.0

var wanted_second = 0.0
pub var is_playing = false

pub live second: Second =
  max(session.run.now, @wanted_second.to_int_clamped(0, session.setup.seconds()))

pub live pose = session.tour.pose_at(@second)

// The stars that are above the horizon then, and where they are on the chart.
pub live risen: List<(Star, Spot)> = session.run.stars.filter_map(star => {
  place = session.tour.conditions.sky.locate(star, @second)
  if place.altitude < 0 { return none }
  (star, Spot.showing(place))
})

pub fn seek(to: Int) { (@wanted_second, @is_playing) = (F64(to), false) }

pub fn play_or_pause() {
  is_at_end = @second >= session.setup.seconds()
  @wanted_second = F64(if is_at_end { session.run.now } else { @second })
  @is_playing = not @is_playing
}

task return_to_the_present {
  restart on session.run.now

  seek(0)
}

task play {
  run while @is_playing

  var last_frame = await Window.next_frame()
  while @second < session.setup.seconds() {
    frame = await Window.next_frame()

    // A hidden tab gets no frames, so the gap is limited.
    @wanted_second += min(frame - last_frame, 250.0) / 1000.0 * times_real_speed
    last_frame = frame
  }

  @is_playing = false
}
