// The whole star list, in which to find a star by name and pin it or go to it next.
import fields
import icons { Icon }
import extra/data_table { column }
import ../rules/angles { in_degrees }
import ../rules/sky { Star }
import ../session
import ./clicks { is_first_click }
import ./list_dialog { ListDialog }

data Row is fields.Fields { name: Text, magnitude: F64?, altitude: F64, stop: Int? }

// The name takes whatever width is left, so that a row fits a phone.
const columns = [
  column("name", "Star"),
  column("magnitude", "Mag", width: 52, searchable: false),
  column("altitude", "Alt", width: 50, searchable: false),
  column("stop", "Stop", width: 54, searchable: false),
  data_table.actions_column("Actions", width: 118),
]

// A star that has several stops is given the one that counts or is planned, or else its latest.
live stop_numbers = {
  var numbers = Map<Text, Int>()
  for stop in session.stops.sorted_by(it => it.visit.counts()) { numbers[stop.name] = stop.number }
  numbers
}

fn row_for(star: Star) -> Row {
  Row {
    name: star.name,
    magnitude: star.magnitude,
    altitude: in_degrees(session.tour.conditions.sky.locate(star, session.run.now).altitude),
    stop: @stop_numbers.get(star.name),
  }
}

pub view StarTable() {
  var is_replacing = false
  live rows = session.run.stars.map(star => row_for(star))
  live table =
    data_table.table(@rows, row => row.name, columns, default_sort: "-altitude", is_paged: false)

  <div class="row">
    <data_table.Search table={@table}/>
    <button class="end" on.click={@is_replacing = true}>"Change list"</button>
  </div>
  <data_table.Table table={@table} label="Star list" class="star-list fills-panel" cards={false}>
    view cell(row, field) {
      match field {
        "magnitude" => if row.magnitude is some(magnitude) { "{magnitude.to_fixed(1)}" }
        "altitude" => "{row.altitude.to_fixed(1)}°"
        "actions" => <div class="choices">
          if not session.run.has_counted(row.name) { <GoNextButton name={row.name}/> }
          <MarkButton name={row.name}/>
        </div>
        else => "{@table.cell_text(row, field)}"
      }
    }
  </data_table.Table>
  if @is_replacing { <ListDialog on.close={@is_replacing = false}/> }
}

view GoNextButton(name: Str) {
  <button
    class="small"
    aria-label="Go next: {name}"
    on.click={if is_first_click(event) { session.apply(:go_next(name, Clock.now())) }}
  >
    "Go next"
  </button>
}

view MarkButton(name: Str) {
  if session.run.has_counted(name) {
    <small class="measured">"Measured"</small>
  } else if session.run.marks.get(name) == :skipped {
    <button
      class="small"
      aria-label="Unskip {name}"
      on.click={session.apply(:mark(name, none, Clock.now()))}
    >
      "Unskip"
    </button>
  } else {
    <button
      class="small ghost icon"
      aria-label="Pin {name}"
      aria-pressed={session.run.is_pinned(name)}
      on.click={session.toggle_pin(name)}
    >
      <Icon name={icons.pin}/>
    </button>
  }
}
