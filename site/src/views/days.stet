// The rest of the ride, a day at a time.
import ./day_settings { DaySettings }

pub view Days() {
  <div class="stack days">
    <DaySettings/>
  </div>
}
