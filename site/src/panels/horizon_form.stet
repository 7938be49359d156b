// The ridges and buildings that block the horizon.
import icons { Icon }
import widgets/toasts
import ../rules/angles { degree, from_degrees, in_degrees }
import ../rules/setup { Obstruction }
import ../session
import ./number_field { NumberField }

table Edge | label: Str       | most: F64 {
  from     | "From azimuth"   | 360.0
  to       | "To azimuth"     | 360.0
  height   | "Up to altitude" | 90.0
}

const new_obstruction = Obstruction { from: 345 * degree, to: 15 * degree, height: 30 * degree }

fn angle_of(obstruction: Obstruction, edge: Edge) -> Int {
  match edge {
    :from => obstruction.from
    :to => obstruction.to
    :height => obstruction.height
  }
}

fn change(make_change: fn(edit List<Obstruction>)) {
  var setup = copy session.setup
  make_change(edit setup.obstructions)
  session.set_up(setup)
}

fn move_edge(index: Int, edge: Edge, degrees: F64) {
  if not (0.0 <= degrees <= edge.most) {
    return toasts.show("“{edge.label}” has to be from 0 to {edge.most}.", kind: :warning)
  }

  change(all => match edge {
    :from => all[index].from = from_degrees(degrees)
    :to => all[index].to = from_degrees(degrees)
    :height => all[index].height = from_degrees(degrees)
  })
}

pub view HorizonForm() {
  <small class="muted">
    "Add each ridge or building that's in the way. Azimuth runs from north through east, so one from 345 to 15 spans north."
  </small>
  if session.setup.obstructions.is_empty() { <p>"Nothing blocks the horizon."</p> }
  for index, obstruction in session.setup.obstructions key index {
    <div class="obstruction">
      for edge in Edge.all {
        <NumberField
          label={edge.label}
          name="{edge.label}, obstruction {index + 1}"
          unit="°"
          number={in_degrees(angle_of(obstruction, edge))}
          on.enter={move_edge(index, edge, value)}
        />
      }
      <button
        class="ghost icon"
        aria-label="Remove obstruction {index + 1}"
        on.click={if event.click_count != 2 { change(all => _ = all.remove(index)) }}
      >
        <Icon name={icons.x}/>
      </button>
    </div>
  }
  <button on.click={change(all => all.push(new_obstruction))}>
    <Icon name={icons.plus}/>"Add an obstruction"
  </button>
}
