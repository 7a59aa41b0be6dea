import ../rules/units { tenths }

// A reading, drawn as the drums of a mechanical odometer.
pub view Odometer(reading: Int) {
  live shown = tenths(reading)

  <span class="odometer" role="img" aria-label={@shown}>
    for i, digit in @shown.chars.list() key i {
      <span class={if digit == '.' { "point" } else { "drum" }}>
        "{digit}"
      </span>
    }
  </span>
}
