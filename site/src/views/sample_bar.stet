import ../editing
import ../state

pub view SampleBar() {
  <aside aria-label="Sample ride">
    <p>{state.scene.story}</p>
    if state.own_journey is none {
      <button on.click={editing.open()}>"Use my own notes"</button>
    } else {
      <button on.click={state.visit_sample(false)}>"Back to my ride"</button>
    }
  </aside>
}
