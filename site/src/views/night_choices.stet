import ../entering
import ../outlook
import ../wording

// The landmarks ahead, each of which she can choose to sleep at.
pub view NightChoices() {
  live places = outlook.way?.choices() else []

  if not @places.is_empty() {
    <fieldset class="choices">
      <legend>"Choose where to sleep"</legend>
      for place in @places {
        <Choice index={place.landmark} is_chosen={place.is_chosen}/>
      }
    </fieldset>
  }
}

view Choice(index: Size, is_chosen: Bool) {
  landmark = outlook.route.landmarks.get(index) else return

  <label>
    <input
      type="checkbox"
      aria-label="Sleep at {landmark.name}"
      aria-describedby="night-{index}"
      checked={is_chosen}
      on.change={entering.choose_night(index, checked)}
    />
    <span>
      <strong>{landmark.name}</strong>
      <small id="night-{index}">{wording.details(landmark, outlook.unit)}</small>
    </span>
  </label>
}
