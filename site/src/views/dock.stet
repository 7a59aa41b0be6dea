// The buttons that she needs while riding. On a phone they stay under her thumb.
import icons { Icon }
import ../clock
import ../entering
import ../outlook
import ../rules/units { exact, tenths }
import ../state

pub view Dock() {
  live trip = outlook.ride.trip

  <section class="dock" aria-label="Riding">
    if not outlook.ride.has_started() {
      <p role="status">"Not at the start? Tap any landmark in the list."</p>
      <div class="lead">
        <button class="primary big" on.click={entering.tap(0)}>
          "Start at {outlook.name_of(0)}"
        </button>
      </div>
      return
    }
    <p role="status" class.notable={@trip.is_stopped or @trip.is_off_route()}>{status()}</p>
    if @trip.is_stopped {
      <p>
        "Already set off? Instead of Ride on, give an Odometer reading, which leaves this leg untimed."
      </p>
    }
    if @trip.has_unmarked_stop(state.now) and not outlook.ahead.is_empty() {
      <p role="status" class="notable">
        "Times assume that you leave from {exact(@trip.odometer)} now."
      </p>
    }
    if @trip.is_off_route() {
      <div class="lead">
        <button class="primary big" on.click={entering.ask(:rejoined)}>"Back on the route"</button>
      </div>
    } else if outlook.ahead.first_where(it => it.is_in_play()) is some(next) {
      <div class="lead">
        <button
          class="primary big"
          aria-label="I’m at {outlook.name_of(next.landmark)}"
          on.click={entering.tap(next.landmark)}
        >
          <span><small>"I’m at"</small>{outlook.name_of(next.landmark)}</span>
          <small>"≈ {tenths(next.odometer)}"</small>
        </button>
        <button class="tile" on.click={entering.enter(:skipped(next.landmark))}>
          <Icon name={icons.eye_off}/>"Skip"
        </button>
      </div>
    }
    <div class="marks">
      <button
        on.click={if @trip.is_stopped { entering.enter(:rode_on) } else { entering.ask(:stopped) }}
        class.called-for={@trip.is_stopped}
      >
        if @trip.is_stopped {
          <Icon name={icons.play}/>"Ride on"
        } else {
          <Icon name={icons.pause}/>"Stop"
        }
      </button>
      <button disabled={@trip.is_off_route()} on.click={entering.ask(:turned_round)}>
        <Icon name={icons.split}/>"Wrong turn"
      </button>
      <button on.click={entering.ask(:riding)}><Icon name={icons.gauge}/>"Odometer"</button>
    </div>
  </section>
}

fn status() -> Text {
  trip = outlook.ride.trip
  rough = "Estimates are rough until you tap a landmark."
  is_rough = not trip.is_off_route() and not outlook.ride.is_position_known()
  if trip.is_stopped {
    stopped = "Stopped at {exact(trip.odometer)}. Times assume that you leave now."
    return if is_rough { "{stopped} {rough}" } else { stopped }
  }

  if trip.is_off_route() { return "Off the route. This isn’t counted as progress." }

  if is_rough { return rough }
  if outlook.ahead.is_empty() { return "You’ve reached the end of the notes. Well ridden." }
  age = state.now - trip.time
  ago = if age < 60 { "just now" } else { "{clock.duration_text(age)} ago" }
  "Last reading {exact(trip.odometer)}, {ago}"
}
