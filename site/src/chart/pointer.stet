// What the pointer does on the chart: it pins stars, and paints or erases cloud. The keys can move
// and press it too.
import ../preview
import ../rules/clouds { Brush, Clouds }
import ../rules/sky { Star }
import ../rules/spot { Spot }
import ../session

pub const chart_width = 200.0
const pick_radius = 3.0

pub table Tool | label: Str | hint: Str {
  pin          | "Pin"      | "Click a star to pin it to the tour."
  paint        | "Cloud"    | "Drag over the sky to paint cloud."
  erase        | "Erase"    | "Drag over cloud to rub it out."
}

// A stroke gathers the squares that it touches, so the tour is replanned only once, when it ends.
data Stroke { pointer_id: Int, brush: Brush, erases: Bool, last: Spot, patch: Clouds = Clouds {} }

pub var tool = Tool.pin
pub var brush_radius = 9
pub var position: Spot? = none
var stroke: Stroke? = none

pub live clouds = {
  var shown = copy session.run.clouds
  if @stroke is some(current) {
    if current.erases { shown.remove(current.patch) } else { shown.add(current.patch) }
  }

  shown
}

pub live hovered: (Star, Spot)? = if @tool == :pin and @position is some(spot) {
  star_at(spot)
} else {
  none
}

pub fn choose(choice: Tool) { @tool = choice }
pub fn resize_brush(radius: Int) { @brush_radius = radius }

fn spot_of(event: PointerEvent) -> Spot {
  Spot {
    x: (event.x / event.width - 0.5) * chart_width,
    y: (event.y / event.height - 0.5) * chart_width,
  }
}

// The tour's markers are drawn over the other stars, so they're picked first.
fn star_at(spot: Spot) -> (Star, Spot)? {
  markers = session.visits.map(visit => (visit.star, Spot.showing(visit.arrival.pose.direction())))
  if nearest(markers, spot) is some(marker) { marker } else { nearest(preview.risen, spot) }
}

fn nearest(stars: [(Star, Spot)], spot: Spot) -> (Star, Spot)? {
  found = try stars.min_by(it => it.1.distance_to(spot))
  if found.1.distance_to(spot) <= pick_radius { found } else { none }
}

fn pin_at(spot: Spot) {
  if star_at(spot) is some((star, _)) { session.toggle_pin(star.name) }
}

pub fn click(event: PointerEvent) {
  if @tool == :pin { pin_at(spot_of(event)) }
}

pub fn press(event: PointerEvent) {
  if @tool == :pin or event.button != 0 or @stroke is not none { return }
  brush = Brush { radius: F64(@brush_radius) }
  @stroke = Stroke { pointer_id: event.id, brush, erases: @tool == :erase, last: spot_of(event) }
  move(event)
}

pub fn move(event: PointerEvent) {
  spot = spot_of(event)
  @position = spot
  if edit @stroke is some(current) and current.pointer_id == event.id {
    current.patch.stroke(current.brush, current.last, spot)
    current.last = spot
  }
}

pub fn release(event: PointerEvent) {
  if @stroke?.pointer_id != event.id { return }
  finished = @stroke.take() else return
  apply_patch(finished.patch, finished.erases)
}

fn apply_patch(patch: Clouds, erases: Bool) {
  session.apply(if erases { :erase(patch, Clock.now()) } else { :paint(patch, Clock.now()) })
}

pub fn cancel_stroke() { @stroke = none }
pub fn leave() { @position = none }

pub fn press_key(event: KeyEvent) {
  if @stroke is not none or event.ctrl or event.alt or event.meta { return }
  step = if event.shift { 10.0 } else { 2.0 }
  match event.key {
    "ArrowLeft" => nudge(-step, 0.0)
    "ArrowRight" => nudge(step, 0.0)
    "ArrowUp" => nudge(0.0, -step)
    "ArrowDown" => nudge(0.0, step)
    "Enter" | " " => if not event.repeat and @position is some(spot) { use_tool_at(spot) }
    else => return
  }

  event.prevent_default()
}

// The keys start from the zenith.
fn nudge(across: F64, down: F64) {
  from = @position else Spot { x: 0.0, y: 0.0 }
  @position = Spot {
    x: (from.x + across).clamp(-90.0, 90.0),
    y: (from.y + down).clamp(-90.0, 90.0),
  }
}

fn use_tool_at(spot: Spot) {
  if @tool == :pin { return pin_at(spot) }
  var patch = Clouds {}
  patch.stroke(Brush { radius: F64(@brush_radius) }, spot, spot)
  apply_patch(patch, @tool == :erase)
}
