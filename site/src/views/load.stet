import icons { Icon }
import ../clock
import ../outlook
import ../rules/days { most_days }
import ../rules/liters { liters }
import ../rules/loads { Need, Water }
import ../state

// What to leave a water with, if it's before the finish.
pub view Load(water: Water) {
  live name = outlook.name_of(water.landmark)

  <p class="load">
    <Icon name={icons.droplet}/>
    if water.load is some(load) {
      <span>"Leave {@name} with " <b>"{liters(load)} liters"</b></span>
      if load > state.settings.can_carry {
        <strong>"{liters(load - state.settings.can_carry)} over what you can carry"</strong>
      }
    } else {
      <span>"No load for {@name}: the stretch from it outlasts the {most_days} days"</span>
    }
  </p>
}

// What she has to have with her now, while she isn't at a water.
pub view Needed(need: Need) {
  live goal = need.water.map(it => outlook.name_of(it)) else "the finish"
  live nights = if need.dry_nights == 0 {
    "no dry night"
  } else {
    need.dry_nights.with_noun("dry night", "dry nights")
  }

  <p class="need">
    <Icon name={icons.milk}/>
    <span>
      "You need " <b>"{liters(need.milliliters)} liters"</b> " to reach {@goal}, with {@nights}"
    </span>
    if need.riding_on is some(today) {
      <span>
        "Or " <b>"{liters(today.milliliters)} liters"</b>
        " if you ride there today, arriving at {clock.text(today.arrival)}"
      </span>
    }
    if outlook.ride.trip.is_off_route() {
      <span>"That leaves out your way back to the route"</span>
    }
  </p>
}
