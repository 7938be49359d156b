// The timetable. It can't be sorted, since its order is the point.
import browser
import fields
import icons { Icon }
import page
import extra/data_table { Query, column }
import ../rules/itinerary { Stop }
import ../rules/run_file
import ../session
import ../wording { clock, degrees }

data Row is fields.Fields {
  number: Int,
  star: Text,
  time: Text,
  azimuth: Text,
  altitude: Text,
  cable: Text,
  is_measured: Bool,
  is_set_aside: Bool,
  is_pinned: Bool,
  goes_long_way: Bool,
}

const columns = [
  column("number", "#", sortable: false),
  column("star", "Star", sortable: false),
  column("time", "UTC", sortable: false, numeric: true),
  column("azimuth", "Az", sortable: false, numeric: true),
  column("altitude", "Alt", sortable: false, numeric: true),
  column("cable", "Cable", sortable: false, numeric: true),
]

fn row_for(stop: Stop, start: Moment) -> Row {
  pose = stop.visit.arrival.pose
  Row {
    number: stop.number,
    star: stop.name,
    time: clock(start, stop.visit.arrival.second),
    azimuth: degrees(pose.direction().azimuth),
    altitude: degrees(pose.altitude),
    cable: degrees(pose.turn),
    is_measured: stop.is_measured,
    is_set_aside: stop.visit.is_set_aside,
    is_pinned: stop.is_pinned,
    goes_long_way: stop.goes_long_way(),
  }
}

fn download() {
  text = run_file.to_csv(session.stops, session.outcome, session.setup.night.start)
  Files.download(File([text], "star-run.csv"))
}

// This scrolls only the table, since on a phone the page would jump away from the buttons.
fn scroll_to_last_measured() {
  box = document.query_selector(".tour") else return
  first = page.rect(".tour tbody tr") else return
  last = page.rect(".tour tbody tr:nth-child({session.run.measured.size})") else first
  box.scroll_top = last.y - first.y
}

pub view TourTable() {
  live rows = session.stops.map(stop => row_for(stop, session.setup.night.start))
  live table =
    data_table.table(@rows, row => "{row.number}", columns, Query { page_size: max(@rows.size, 1) })

  task follow_the_run {
    restart on session.run.measured.size

    await next_draw()
    scroll_to_last_measured()
  }

  <data_table.Table
    table={@table}
    label="Tour"
    class="tour fills-panel"
    cards={false}
    empty="There are no stars on the tour."
  >
    view cell(row, field) {
      <span class.measured={row.is_measured} class.set-aside={row.is_set_aside}>
        {@table.cell_text(row, field)}
        if field == "star" { <Remarks row={row}/> }
      </span>
    }
  </data_table.Table>
  <button disabled={@rows.is_empty()} on.click={download()}>
    <Icon name={icons.download}/>"Download as CSV"
  </button>
}

view Remarks(row: Row) {
  if row.is_set_aside {
    <small>" set aside"</small>
  } else if row.is_measured {
    <i role="img" aria-label="measured"><Icon name={icons.check}/></i>
  }
  if row.is_pinned {
    <i class="pinned" role="img" aria-label="pinned"><Icon name={icons.pin}/></i>
  }
  if row.goes_long_way { <small class="long-way">" long way around"</small> }
}
