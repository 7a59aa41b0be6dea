import icons { Icon }
import ../outlook
import ../rules/days { most_days }
import ../rules/liters { liters }
import ../rules/loads { Water }
import ../state

// What to leave a water with, if it's before the finish.
pub view Load(water: Water) {
  live name = outlook.name_of(water.landmark)

  <p class="load">
    <Icon name={icons.droplet}/>
    if water.load is some(load) {
      <span>"Leave {@name} with " <b>"{liters(load)} liters"</b></span>
      if load > state.plan.can_carry {
        <strong>"{liters(load - state.plan.can_carry)} over what you can carry"</strong>
      }
    } else {
      <span>"No load for {@name}: the stretch from it outlasts the {most_days} days"</span>
    }
  </p>
}
