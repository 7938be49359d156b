// The round chart, from its lowest layer to its highest.
import ../rules/sky { Star }
import ../rules/spot { Spot }
import ../session
import ./backdrop { Cloud, Grid, Limits, Stars, Unsampled }
import ./paths
import ./pointer { chart_width }
import ./residuals { Residuals }
import ./route { Route }
import ./telescope { Cable, Reticle }

pub view SkyChart() {
  corner = -chart_width / 2.0

  // The element around this one hears the keys.
  <svg
    id="chart"
    viewBox="{corner} {corner} {chart_width} {chart_width}"
    role="presentation"
    class.painting={pointer.tool != :pin}
    class.on-star={pointer.hovered is not none}
    on.click={pointer.click(event)}
    on.pointerdown={pointer.press(event)}
    on.pointermove={pointer.move(event)}
    on.pointerup={pointer.release(event)}
    on.pointercancel={pointer.cancel_stroke()}
    on.pointerleave={pointer.leave()}
  >
    <Unsampled/>
    <Stars/>
    <Cloud clouds={pointer.clouds}/>
    <Limits/>
    <Grid/>
    <Route/>
    <Residuals/>
    <Cable/>
    <Reticle/>
    if pointer.hovered is some((star, spot)) { <Hovered star={star} spot={spot}/> }
    if pointer.position is some(spot) {
      radius = if pointer.tool == :pin { 1 } else { pointer.brush_radius }
      <circle class="brush" cx={spot.x} cy={spot.y} r={radius}/>
    }
  </svg>
}

// A star's name, and its track across the sky during the run.
view Hovered(star: Star, spot: Spot) {
  sky = session.tour.conditions.sky
  places = List.filled_by(session.setup.minutes + 1, minute => sky.locate(star, minute * 60))

  <path class="track" d={paths.track(places)}/>
  <circle class="halo" cx={spot.x} cy={spot.y} r="3.6"/>
  <text class="star-name" x={spot.x} y={spot.y - 5.0}>{star.name}</text>
}
