// The recorded visits in order, with their offsets and residuals.
import fields
import icons { Icon }
import extra/data_table { Query, column }
import widgets/toasts
import ../rules/itinerary { Stop }
import ../rules/offset { Entry }
import ../rules/run { Amendment }
import ../rules/visit { Visit }
import ../session
import ../wording { to_a_tenth }
import ./clicks { is_first_click }
import ./offset_dialog { OffsetDialog }

data Row is fields.Fields {
  number: Int,
  star: Text,
  across: Text,
  up: Text,
  residual: Text,
  is_set_aside: Bool,
}

const columns = [
  column("number", "#", sortable: false),
  column("star", "Star", sortable: false),
  column("across", "Across", sortable: false, numeric: true),
  column("up", "Up", sortable: false, numeric: true),
  column("residual", "Residual", sortable: false, numeric: true),
  data_table.actions_column("Edit", width: 48),
]

fn row_for(stop: Stop) -> Row {
  entry = Entry.showing(stop.visit.offset)
  residual = session.outcome.residual_of(stop.number).map(to_a_tenth) else ""
  Row {
    number: stop.number,
    star: stop.name,
    across: entry.across,
    up: entry.up,
    residual,
    is_set_aside: stop.visit.is_set_aside,
  }
}

fn amend(row: Row, amendment: Amendment) {
  session.apply(:amend(row.number - 1, amendment, session.run.measured))
  if amendment == :measure_again and not session.run.is_listed(row.star) {
    toasts.show("{row.star} is no longer in the list, so it can't be toured again.", kind: :warning)
  }
}

pub view RecordTable() {
  // This keeps the record as it was shown, since another tab may change it under the dialog.
  var editing: (Int, List<Visit>)? = none
  live rows = session.stops.filter(stop => stop.is_measured).map(stop => row_for(stop))
  live table =
    data_table.table(@rows, row => "{row.number}", columns, Query { page_size: max(@rows.size, 1) })

  <data_table.Table
    table={@table}
    label="Record, in arcseconds"
    class="record fills-panel"
    cards={false}
    empty="No star has been measured yet."
  >
    view cell(row, field) {
      match field {
        "star" => <StarCell row={row}/>
        "actions" => <button
          class="small ghost icon"
          aria-label="Edit the offset of {row.star}, number {row.number}"
          data-tip="Edit the offset"
          on.click={@editing = (row.number - 1, session.run.measured)}
        >
          <Icon name={icons.pencil}/>
        </button>
        else => <span class.set-aside={row.is_set_aside}>{@table.cell_text(row, field)}</span>
      }
    }
  </data_table.Table>
  if @editing is some((index, record)) {
    <OffsetDialog record={record} index={index} on.close={@editing = none}/>
  }
}

view StarCell(row: Row) {
  "{row.star} "
  if session.outcome.suspect_number() == row.number { <span class="badge warning">"suspect"</span> }
  if row.is_set_aside { <span class="badge">"set aside"</span> }
  <div class="choices">
    <AmendButton
      row={row}
      label={if row.is_set_aside { "Count again" } else { "Set aside" }}
      amendment={if row.is_set_aside { :count_again } else { :set_aside }}
    />
    <AmendButton row={row} label="Measure again" amendment={:measure_again}/>
  </div>
}

view AmendButton(row: Row, label: Str, amendment: Amendment) {
  <button
    class="link"
    aria-label="{label}: {row.star}, number {row.number}"
    on.click={if is_first_click(event) { amend(row, amendment) }}
  >
    {label}
  </button>
}
