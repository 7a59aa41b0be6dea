// What the days ahead are planned from, besides her stopping time and her breaks.
import ../rules/liters { Milliliters, liters, read_liters }
import ../state { Settings }

pub view DaySettings() {
  <fieldset class="settings">
    <legend>"Your days and your water"</legend>
    <label>
      "Start time"
      <input
        type="time"
        required
        value={state.settings.start_at}
        on.change={state.set_settings(Settings { ..state.settings, start_at: value })}
      />
    </label>
    <LitersField
      label="Liters an hour"
      amount={state.settings.water_an_hour}
      on.change={state.set_settings(Settings { ..state.settings, water_an_hour: value })}
    />
    <LitersField
      label="Liters for a dry night"
      amount={state.settings.water_a_dry_night}
      on.change={state.set_settings(Settings { ..state.settings, water_a_dry_night: value })}
    />
    <LitersField
      label="Liters you can carry"
      amount={state.settings.can_carry}
      on.change={state.set_settings(Settings { ..state.settings, can_carry: value })}
    />
  </fieldset>
}

// What's refused doesn't stay in the field, which always shows the figure that the plan uses.
view LitersField(label: Str, amount: Milliliters, on.change: Milliliters) {
  var is_refused = false

  fn consider(typed: Str) {
    found = read_liters(typed)
    @is_refused = found is none
    if found is some(accepted) { on.change(accepted) }
  }

  <label>
    {label}
    <input inputmode="decimal" value={liters(amount)} on.change={consider(value)}/>
  </label>
  if @is_refused {
    <p class="danger" role="alert">"That wasn’t changed. Type a number from 0 to 50."</p>
  }
}
