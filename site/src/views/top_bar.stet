import browser
import icons { Icon }
import widgets/dialog
import widgets/menus
import ../editing
import ../entering
import ../outlook
import ../rules/handing_on { write_notes }
import ../state

pub view TopBar() {
  <header>
    <span class="logo"><Icon name={icons.bike}/></span>
    <hgroup>
      <p>"Handlebar Route Notes"</p>
      <h1>{outlook.route.title}</h1>
    </hgroup>
    <button
      class="ghost icon"
      aria-label="Undo"
      disabled={not state.can_undo}
      on.click={entering.undo()}
    >
      <Icon name={icons.undo_2}/>
    </button>
    <MoreMenu/>
  </header>
}

view MoreMenu() {
  <menus.Menu class="ghost icon" aria-label="More">
    view label() { <Icon name={icons.ellipsis_vertical}/> }
    <menus.MenuItem disabled={not outlook.ride.has_started()} on.click={entering.open(:reset)}>
      "My odometer was reset"
    </menus.MenuItem>
    <menus.MenuItem on.click={hand_on()}>"Download the notes with my distances"</menus.MenuItem>
    if state.is_sample {
      <menus.MenuItem on.click={state.visit_sample(true)}>"Restart the sample"</menus.MenuItem>
    } else {
      <menus.MenuItem on.click={editing.open()}>"Edit or replace the notes"</menus.MenuItem>
      <menus.MenuItem
        disabled={state.journey.log.is_empty() and state.journey.chosen.is_empty()}
        on.click={start_again()}
      >
        "Start the ride again"
      </menus.MenuItem>
      <menus.MenuItem on.click={state.visit_sample(true)}>"See the sample ride"</menus.MenuItem>
    }
  </menus.Menu>
}

fn hand_on() {
  text = write_notes(outlook.route, outlook.learned, outlook.unit)
  Files.download(File([text], "route-notes.txt"))
}

action start_again() {
  skip if running

  detail = "The notes stay. Your log, all that was learned from it, and your choices of where to sleep are cleared."
  if await dialog.confirm(
    "Start the ride again?",
    detail: detail,
    accept: "Clear the ride",
    is_destructive: true,
  ) {
    entering.start_again()
  }
}
