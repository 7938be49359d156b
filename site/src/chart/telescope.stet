// Where the telescope points, and how far its cable is wound.
import ../preview
import ../rules/angles { in_degrees }
import ../rules/mount { Mount }
import ../rules/spot { Spot }
import ../session
import ./paths

pub view Reticle() {
  spot = Spot.showing(preview.pose.direction())

  <g class="reticle" transform="translate({spot.x.round_to(1)} {spot.y.round_to(1)})">
    <circle r="4"/>
    <path d="M-6 0h2.8M6 0h-2.8M0-6v2.8M0 6v-2.8"/>
  </g>
}

// The cable's range is a spiral around the horizon, so that its overlapping ends can be told apart.
fn coil_radius(mount: Mount, turn: Int) -> F64 {
  92.5 + 5.5 * F64(turn - mount.min_turn) / F64(max(mount.max_turn - mount.min_turn, 1))
}

fn coil(mount: Mount, from: Int, to: Int) -> Text {
  paths.line(paths.spiral(from, to, coil_radius(mount, from), coil_radius(mount, to)))
}

pub view Cable() {
  mount = session.setup.mount

  <path class="range" d={coil(mount, mount.min_turn, mount.max_turn)}/>
  <path class="wound" d={coil(mount, (mount.min_turn + mount.max_turn) / 2, preview.pose.turn)}/>
  <Bead class="end-stop" turn={mount.min_turn}/>
  <Bead class="end-stop" turn={mount.max_turn}/>
  <Bead class="bead" turn={preview.pose.turn}/>
}

view Bead(turn: Int, ...circle) {
  spot = Spot.polar(in_degrees(turn), coil_radius(session.setup.mount, turn))

  <circle cx={spot.x} cy={spot.y} r="1.2" .../>
}
