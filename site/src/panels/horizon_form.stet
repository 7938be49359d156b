// The ridges and buildings that block the horizon.
import icons { Icon }
import ../rules/angles { degree }
import ../rules/settings { Edge, value_at, with_edge_at }
import ../rules/setup { Obstruction, Setup }
import ../session
import ./clicks { is_second_click }
import ./number_field { NumberField }

const new_obstruction = Obstruction { from: 345 * degree, to: 15 * degree, height: 30 * degree }

fn add() {
  session.set_up(setup => Setup { ..setup, obstructions: setup.obstructions + [new_obstruction] })
}

fn remove(index: Int) {
  session.set_up(setup => Setup {
    ..setup,
    obstructions: setup.obstructions[..index] + setup.obstructions[index + 1..],
  })
}

pub view HorizonForm() {
  <small class="muted">
    "Add each ridge or building that's in the way. Azimuth runs from north through east, so one from 345 to 15 spans north."
  </small>
  if session.setup.obstructions.is_empty() { <p>"Nothing blocks the horizon."</p> }
  for index, obstruction in session.setup.obstructions key index {
    <div class="obstruction">
      for edge in Edge.all {
        <NumberField
          label={edge.label}
          name="{edge.label}, obstruction {index + 1}"
          unit="°"
          number={value_at(obstruction, edge)}
          on.enter={session.set_up(setup => with_edge_at(setup, index, edge, value))}
        />
      }
      <button
        class="ghost icon"
        aria-label="Remove obstruction {index + 1}"
        on.click={if not is_second_click(event) { remove(index) }}
      >
        <Icon name={icons.x}/>
      </button>
    </div>
  }
  <button on.click={add()}>
    <Icon name={icons.plus}/>"Add an obstruction"
  </button>
}
