// The ride's totals, and every entry, the newest first.
import fields
import icons { Icon }
import extra/data_table
import ../clock
import ../entering
import ../outlook
import ../rules/units { exact }
import ../state
import ../wording

data LogRow { position: Size, time: Text, what: Text, odometer: Text }
LogRow is fields.Fields

pub view Log() {
  live columns = [
    data_table.column("time", "Time", sortable: false),
    data_table.column("what", "Entry", sortable: false, cell_class: "wrap"),
    data_table.column("odometer", "Odometer", sortable: false, numeric: true),
  ]
  live table = data_table.table(rows(), row => "{row.position}", @columns)

  <div class="stack log">
    <Totals/>
    <data_table.Table
      table={@table}
      label="Log"
      cards={false}
      empty="Your taps, stops and wrong turns will be listed here."
    >
      view cell(row, field) {
        if field == "odometer" {
          <button
            class="ghost"
            aria-label="Correct “{row.what}” at {row.time}"
            on.click={entering.open(:correction(row.position))}
          >
            <span>{row.odometer}</span><Icon name={icons.pencil}/>
          </button>
        } else {
          {@table.cell_text(row, field)}
        }
      }
    </data_table.Table>
    if @table.page_count > 1 { <data_table.Footer table={@table}/> }
  </div>
}

view Totals() {
  live trip = outlook.ride.trip

  <dl>
    <Total label="Ridden" distance={@trip.ridden}/>
    <Total label="On the route" distance={@trip.totals.on_route}/>
    <Total label="Detours" distance={@trip.detours}/>
    if @trip.totals.unplaced > 0 {
      <Total label="Could be either" distance={@trip.totals.unplaced}/>
    }
  </dl>
}

view Total(label: Str, distance: Int) {
  <div><dt>{label}</dt><dd>{outlook.unit.show(distance)}</dd></div>
}

fn rows() -> List<LogRow> {
  var found = List<LogRow>()
  for position, entry in reverse state.journey.log {
    found.push(LogRow {
      position,
      time: clock.text(entry.time),
      what: wording.event(entry.event, outlook.route),
      odometer: entry.reading().map(it => exact(it)) else "",
    })
  }

  found
}
