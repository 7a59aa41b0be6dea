// What the days ahead are planned from, besides her stopping time and her breaks.
import ../rules/liters { Milliliters, liters, read_liters }
import ../state { Plan }

pub view DaySettings() {
  <fieldset class="settings">
    <legend>"Your days and your water"</legend>
    <label>
      "Start time"
      <input
        type="time"
        required
        value={state.plan.start_at}
        on.change={state.set_plan(Plan { ..state.plan, start_at: value })}
      />
    </label>
    <Liters
      label="Liters an hour"
      amount={state.plan.water_an_hour}
      on.change={state.set_plan(Plan { ..state.plan, water_an_hour: value })}
    />
    <Liters
      label="Liters for a dry night"
      amount={state.plan.water_a_dry_night}
      on.change={state.set_plan(Plan { ..state.plan, water_a_dry_night: value })}
    />
    <Liters
      label="Liters you can carry"
      amount={state.plan.can_carry}
      on.change={state.set_plan(Plan { ..state.plan, can_carry: value })}
    />
  </fieldset>
}

// What's refused doesn't stay in the field, which always shows the figure that the plan uses.
view Liters(label: Str, amount: Milliliters, on.change: Milliliters) {
  var is_refused = false

  fn consider(typed: Str) {
    found = read_liters(typed)
    @is_refused = found is none
    if found is some(accepted) { on.change(accepted) }
  }

  <label>
    {label}
    <input inputmode="decimal" value={liters(amount)} on.change={consider(value)}/>
  </label>
  if @is_refused {
    <p class="danger" role="alert">"That wasn’t changed. Type a number from 0 to 50."</p>
  }
}
