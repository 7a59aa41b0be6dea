import icons { Icon }
import ../clock
import ../outlook
import ../rules/advice { missed_water, next_water }
import ../rules/days { most_days }
import ../rules/forecast { Estimate }
import ../rules/units { tenths }
import ../state
import ./load { Load, Needed }
import ./odometer { Odometer }

pub view WaterCard() {
  <section class="answer water" aria-labelledby="water-title">
    <header><h2 id="water-title"><Icon name={icons.droplet}/>"Next water"</h2></header>
    if next_water(outlook.ahead) is some(at) {
      <NextWater water={outlook.ahead[at]}/>
      <WhatToCarry/>
      <p class="aside">{after_that(at)}</p>
    } else {
      <p class="place">"No more water in the notes"</p>
      <p class="detail">{way_to_end(outlook.ahead.last()?.to_go else 0)}</p>
      <WhatToCarry/>
    }
    if missed_water(outlook.ahead) is some(missed) {
      <p class="caution">
        "You may have passed {outlook.name_of(missed.landmark)}, about {outlook.unit.show(-missed.to_go)} back."
      </p>
    }
  </section>
}

view NextWater(water: Estimate) {
  <p class="place">{outlook.name_of(water.landmark)}</p>
  <p class="figure">
    <Odometer reading={water.odometer}/>
    <small>
      if outlook.ride.is_position_known() {
        "± {outlook.unit.show(water.margin)}"
      } else {
        "very rough"
      }
    </small>
  </p>
  <p class="detail">
    if outlook.ride.trip.is_off_route() {
      "{outlook.unit.show(max(0, water.to_go))} from your last reading on the route"
    } else if water.to_go <= 0 {
      "It should be about here. Look around."
    } else if water.arrival <= state.now {
      "{outlook.unit.show(water.to_go)} from your last reading, and due now"
    } else {
      "{outlook.unit.show(water.to_go)} from your last reading, "
      <span style.white-space="nowrap">{when(water)}</span>
    }
  </p>
}

// The plan's first water is the one that she's at, or else the next.
view WhatToCarry() {
  if outlook.need is some(need) { <Needed need={need}/> }
  if outlook.waters.first() is some(water) and not water.is_finish { <Load water={water}/> }
}

fn when(water: Estimate) -> Text {
  planned = outlook.waters.first_where(it => it.landmark == water.landmark)
  if planned is none and not outlook.days.is_empty() { return "over {most_days} days away" }
  if planned is some(it) and it.day > 0 and it.arrival is some(arrival) {
    day = if it.day == 1 { "tomorrow" } else { "on day {it.day + 1}" }
    return "{day} at {clock.text(arrival)}"
  }

  "in about {clock.duration_text(water.arrival - state.now)}"
}

// She needs this to know how much to carry from the next water, or what she's facing if it's dry.
fn after_that(at: Size) -> Text {
  (water, later) = (outlook.ahead[at], outlook.ahead[at + 1..])
  if next_water(later) is some(next) {
    gap = outlook.unit.show(later[next].to_go - water.to_go)
    return "Then {gap} to {outlook.name_of(later[next].landmark)}, at {tenths(later[next].odometer)}."
  }

  last = later.last() else return "It’s where the notes end."
  "Fill up: it’s the last, with {outlook.unit.show(last.to_go - water.to_go)} still to ride."
}

fn way_to_end(to_go: Int) -> Text {
  if to_go > 0 { "They end in {outlook.unit.show(to_go)}." } else { "You’re at the end of them." }
}
