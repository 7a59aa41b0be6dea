// Tells the sample day's story, and moves its clock and its odometer on.
import icons { Icon }
import ../clock
import ../editing
import ../rules/units { exact }
import ../state

pub view SampleBar() {
  <aside aria-label="Sample ride">
    <p aria-live="polite">
      <b>"Sample ride · {clock.text(state.now)} · odometer {exact(state.scene.odometer)}"</b>
      <span>{state.scene.story}</span>
    </p>
    <div>
      if state.own_journey is none {
        <button on.click={editing.open()}>"Use my own notes"</button>
      } else {
        <button on.click={state.visit_sample(false)}>"Back to my ride"</button>
      }
      <button
        class="onward"
        on.click={if state.has_next_scene { state.pedal_on() } else { state.visit_sample(true) }}
      >
        if state.has_next_scene {
          "Pedal on" <Icon name={icons.arrow_right}/>
        } else {
          "Ride it again"
        }
      </button>
    </div>
  </aside>
}
