import icons { Icon }
import ../outlook
import ../state

pub view TopBar() {
  <header>
    <span class="logo"><Icon name={icons.bike}/></span>
    <hgroup>
      <p>"Handlebar Route Notes"</p>
      <h1>{outlook.route.title}</h1>
    </hgroup>
    <button
      class="ghost icon"
      aria-label="Undo"
      disabled={not state.can_undo}
      on.click={state.undo_change()}
    >
      <Icon name={icons.undo_2}/>
    </button>
  </header>
}
