import ../entering
import ../outlook
import ../rules/way { Place }
import ../wording

// The landmarks ahead, each of which she can choose to sleep at, and then to rest at.
pub view NightChoices() {
  live places = outlook.way?.choices() else []

  if not @places.is_empty() {
    <fieldset class="choices">
      <legend>"Choose where to sleep"</legend>
      for i, place in @places {
        <Choice place={place} is_finish={i + 1 == @places.size}/>
      }
    </fieldset>
  }
}

view Choice(place: Place, is_finish: Bool) {
  index = place.landmark
  landmark = outlook.route.landmarks.get(index) else return

  <div class="choice" class.chosen={place.is_chosen}>
    <label class="sleep">
      <input
        type="checkbox"
        aria-label="Sleep at {landmark.name}"
        aria-describedby="night-{index}"
        checked={place.is_chosen}
        on.change={entering.choose_night(index, checked)}
      />
      <span>
        <strong>{landmark.name}</strong>
        <small id="night-{index}">{wording.details(landmark, outlook.unit)}</small>
      </span>
    </label>
    if place.is_chosen and not is_finish {
      <label class="rest">
        <input
          type="checkbox"
          aria-label="Rest a day at {landmark.name}"
          checked={place.has_rest}
          on.change={entering.choose_rest(index, checked)}
        />
        "Rest a day"
      </label>
    }
  </div>
}
