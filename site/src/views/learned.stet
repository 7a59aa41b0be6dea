// What the page has learned, and the legs that it learned it from.
import fields
import icons { Icon }
import extra/data_table
import ../outlook
import ../rules/forecast { slow_percent }
import ../rules/legs { Leg }
import ../rules/route { Slope }
import ../rules/units { hour, tenths }
import ../state { Settings }

pub view LearnedFigures() {
  live scale = outlook.learned.scale

  <dl class="learned" aria-label="What the page has learned">
    <div class.guess={@scale.leg_count == 0}>
      <dt><Icon name={icons.ruler}/>"Odometer"</dt>
      <dd><b>{signed_percent(@scale.excess_per_mille())}</b></dd>
      <dd>
        if @scale.leg_count == 0 { "a guess" } else { "vs. the notes" }
      </dd>
    </div>
    for slope in Slope.all { <SlopeFigure slope={slope}/> }
  </dl>
}

view SlopeFigure(slope: Slope) {
  live pace = outlook.learned.pace.on(slope)

  <div class.guess={not @pace.is_learned}>
    <dt>
      <Icon
        name={match slope {
          :up => icons.trending_up
          :level => icons.move_right
          :down => icons.trending_down
        }}
      />
      {slope.label}
    </dt>
    <dd><b>{tenths(@pace.distance_an_hour())}</b>" {outlook.unit.speed}"</dd>
    <dd>
      if @pace.is_learned { "over {outlook.unit.show(@pace.timed)}" } else { "a guess" }
    </dd>
  </div>
}

fn signed_percent(per_mille: Int) -> Text {
  "{if per_mille > 0 { "+" } else { "" }}{tenths(per_mille * 100)}%"
}

data LegRow { index: Size, to: Text, noted: Text, ridden: Text, speed: Text }
LegRow is fields.Fields

pub view Legs() {
  live columns = [
    data_table.column("to", "Leg to", sortable: false, cell_class: "wrap"),
    data_table.column("noted", "Notes", sortable: false, numeric: true),
    data_table.column("ridden", "Yours", sortable: false, numeric: true),
    data_table.column("speed", outlook.unit.speed, sortable: false, numeric: true),
  ]
  live table =
    data_table.table(outlook.learned.legs.map(leg => row_of(leg)), row => "{row.index}", @columns)

  <div class="stack legs">
    <data_table.Table
      table={@table}
      label="Legs"
      cards={false}
      empty="Match two landmarks, and the leg between them shows here."
    />
    if @table.page_count > 1 { <data_table.Footer table={@table}/> }
    <p>
      "Your distances leave out detours, and your speeds leave out stops. A dash is a figure too uncertain to learn from. “If slow” adds {slow_percent(outlook.learned.legs)}% to the time."
    </p>
    <label>
      "Allow for breaks still to come"
      <select
        value={state.settings.break_minutes}
        on.change={state.set_settings(Settings { ..state.settings, break_minutes: value })}
      >
        for minutes in [0, 5, 10, 15, 20, 30] {
          <option value="{minutes}">"{minutes} min for each hour of riding"</option>
        }
      </select>
    </label>
  </div>
}

fn row_of(leg: Leg) -> LegRow {
  LegRow {
    index: leg.to,
    to: outlook.name_of(leg.to),
    noted: tenths(leg.noted),
    ridden: if leg.is_measured { tenths(leg.ridden) } else { "–" },
    speed: if leg.is_timed { tenths(leg.ridden * hour / leg.seconds) } else { "–" },
  }
}
