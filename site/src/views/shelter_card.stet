import icons { Icon }
import ../clock
import ../outlook
import ../rules/advice { Behind, chance, shelter_behind, shelters }
import ../rules/forecast { Estimate }
import ../rules/units { hour, minute, tenths }
import ../state { Settings }

pub view ShelterCard() {
  live found = shelters(outlook.ahead, outlook.stop_time)
  live aim = @found.aim.map(at => outlook.ahead[at])
  live beyond = @found.beyond.map(at => outlook.ahead[at])
  live behind = shelter_behind(outlook.route, outlook.ride, outlook.learned.scale, outlook.ahead)
  live is_at_shelter = @behind?.distance == 0 and is_at_last_reading()

  <section class="answer shelter" aria-labelledby="shelter-title">
    <header>
      <h2 id="shelter-title"><Icon name={icons.house}/>"Shelter by"</h2>
      <input
        type="time"
        aria-label="Stopping time"
        required
        value={state.settings.stop_by}
        on.change={state.set_settings(Settings { ..state.settings, stop_by: value })}
      />
    </header>
    if @aim is some(aim) {
      <Aim shelter={aim}/>
      <Dryness shelter={aim.landmark}/>
      if @beyond is some(beyond) { <p class="aside">{outlook_for(beyond)}</p> }
    } else if @is_at_shelter and @behind is some(here) {
      <p class="place">"Stay at {outlook.name_of(here.landmark)}"</p>
      <p class="detail">
        if @beyond is some(beyond) {
          {outlook_for(beyond)}
        } else {
          "It’s the last shelter in the notes."
        }
      </p>
      <Dryness shelter={here.landmark}/>
    } else {
      <NoneInReach nearest={@beyond} behind={@behind}/>
    }
    if outlook.ride.trip.is_off_route() {
      <p class="caution">"This doesn’t count your way back to the route."</p>
    }
  </section>
}

view Aim(shelter: Estimate) {
  <p class="place">{outlook.name_of(shelter.landmark)}</p>
  <p class="figure">
    <strong>{clock.text(shelter.arrival)}</strong>
    <small>"or {clock.text(shelter.slow_arrival)} if slow"</small>
  </p>
  <p class="detail">
    "Probably in reach: {outlook.unit.show(max(0, shelter.to_go))} on, at {tenths(shelter.odometer)}"
  </p>
}

view Dryness(shelter: Size) {
  if outlook.route.landmarks.get(shelter) is some(it) and not it.has_water {
    <p class="waterless">"{it.name} has no water."</p>
  }
}

view NoneInReach(nearest: Estimate?, behind: Behind?) {
  <p class="place">
    if nearest is none {
      "No more shelter in the notes"
    } else if state.now > outlook.stop_time {
      "It’s past your stopping time"
    } else {
      "No shelter is safely in reach"
    }
  </p>
  if nearest is some(shelter) { <p class="caution">{outlook_for(shelter)}</p> }
  if behind is some(shelter) {
    <p class="aside">
      "Behind you: {outlook.name_of(shelter.landmark)}, {way_back(shelter.distance)}."
    </p>
  }
}

// Unless she has stopped, she'll have ridden away before long.
fn is_at_last_reading() -> Bool {
  trip = outlook.ride.trip
  outlook.ride.is_position_known() and (trip.is_stopped or state.now - trip.time < 10 * minute)
}

fn way_back(distance: Int) -> Text {
  if distance == 0 { "your last landmark" } else { "{outlook.unit.show(distance)} back" }
}

fn outlook_for(shelter: Estimate) -> Text {
  place = "{outlook.name_of(shelter.landmark)}, {outlook.unit.show(max(0, shelter.to_go))} on,"
  if shelter.arrival - state.now > 12 * hour { return "{place} is over 12 hours away." }
  if chance(shelter, outlook.stop_time) == :tight {
    "{place} is tight: {clock.text(shelter.arrival)}, or {clock.text(shelter.slow_arrival)} if it’s slow going."
  } else {
    "{place} would take until {clock.text(shelter.arrival)}."
  }
}
