// Asks for the odometer's reading.
import widgets/dialog
import ../entering
import ../outlook
import ../rules/doubt { Doubt, doubt_about }
import ../rules/entry { Mark, PlainMark }
import ../rules/units { Reading, exact, read_distance, tenths }
import ../state
import ../wording
import ./question { Question }

pub view ReadingSheet(asked: PlainMark) {
  var mark: PlainMark = asked

  <dialog.Dialog class="entry-sheet" aria-label={title(asked)} on.close={entering.close()}>
    // In the sample, the page can see the odometer for itself.
    <CheckedReading
      mark={edit @mark}
      offered={if state.is_sample { exact(state.scene.odometer) } else { "" }}
      on.reading={entering.enter(:read(value, @mark))}
    />
  </dialog.Dialog>
}

// Asks for a reading, and questions it if it's doubtful. A question about a landmark records its
// own answer, in place of `on.reading`. `children` are other ways to answer.
pub view CheckedReading(
  edit mark: PlainMark,
  offered: Text = "",
  children: view() = view() {},
  on.reading: Reading,
) {
  var typed = offered
  var doubted: (Reading, Doubt)? = none

  fn consider(reading: Reading) {
    scale = outlook.learned.scale
    match doubt_about(reading, @mark, state.now, outlook.route, outlook.ride, scale) {
      some(doubt) => @doubted = (reading, doubt)
      none => on.reading(reading)
    }
  }

  if @doubted is some((reading, doubt)) {
    <Question
      doubt={doubt}
      reading={reading}
      on.back={@doubted = none}
      on.accept_leap={on.reading(reading)}
    />
  } else {
    <ReadingForm mark={edit @mark} typed={edit @typed} on.reading={consider(value)}>
      children()
    </ReadingForm>
  }
}

view ReadingForm(edit mark: PlainMark, edit typed: Text, children: view(), on.reading: Reading) {
  var problem: Text? = none
  live last = outlook.ride.trip.odometer

  fn submit() {
    match read_distance(@typed) {
      none => @problem = wording.not_a_reading
      some(reading) if outlook.ride.has_started() and reading < @last =>
        @problem = too_low(@mark, @last)
      some(reading) => on.reading(reading)
    }
  }

  <form on.submit={submit()}>
    <h2>{title(@mark)}</h2>
    if @mark is :turned_round | :left_route {
      <fieldset aria-label="What happened">
        <Choice mark={edit @mark} means={:turned_round}>
          "A wrong turn. I’m turning round here."
        </Choice>
        <Choice mark={edit @mark} means={:left_route}>
          "A detour. I left the route at this reading."
        </Choice>
      </fieldset>
    } else if @mark is :rejoined | :rejoined_elsewhere {
      <fieldset aria-label="Where you rejoined">
        <Choice mark={edit @mark} means={:rejoined}>"At the spot where I left it"</Choice>
        <Choice mark={edit @mark} means={:rejoined_elsewhere}>"Somewhere else"</Choice>
      </fieldset>
    }
    <ReadingField typed={edit @typed} problem={edit @problem}/>
    if outlook.ride.has_started() {
      <button type="button" class="link" on.click={(@typed, @problem) = (exact(@last), none)}>
        "It still {if @mark is :before_reset { "read" } else { "reads" }} {exact(@last)}"
      </button>
    }
    <p class="muted">{hint(@mark)}</p>
    children()
    <footer>
      <button type="button" on.click={entering.close()}>"Cancel"</button>
      <button class="primary">"Save"</button>
    </footer>
  </form>
}

view Choice(edit mark: PlainMark, means: PlainMark, children: view()) {
  <label>
    <input type="radio" name="mark" checked={@mark == means} on.change={@mark = means}/>
    <span>children()</span>
  </label>
}

pub view ReadingField(edit typed: Text, edit problem: Text?) {
  <label>
    "Odometer, in {outlook.unit.plural}"
    <input
      id="reading"
      class="reading"
      inputmode="decimal"
      autocomplete="off"
      autofocus
      aria-invalid={@problem is not none}
      value={edit @typed}
      on.input={@problem = none}
    />
  </label>
  if @problem is some(message) { <p class="danger" role="alert">{message}</p> }
}

fn title(mark: Mark) -> Text {
  match mark {
    :landmark(index, _) => outlook.name_of(index)
    :riding => "Where are you now?"
    :stopped => "Stopping"
    :turned_round | :left_route => "Off the route"
    :rejoined | :rejoined_elsewhere => "Back on the route"
    :before_reset => "What did it read just before?"
  }
}

fn too_low(mark: Mark, last: Reading) -> Text {
  if_reset = if mark is :before_reset {
    ""
  } else {
    " If the odometer was reset, say so in the menu."
  }

  "That’s less than your last reading, {exact(last)}. If that one was wrong, correct it in the log.{if_reset}"
}

fn hint(mark: Mark) -> Text {
  match mark {
    :landmark(index, _) => landmark_hint(index)
    :riding => "A reading between landmarks brings the distances and times up to date."
    :stopped => "Time stopped isn’t counted against your pace."
    :turned_round =>
      "Ride back to where you went wrong. The way back shows how long the detour was."
    :left_route => "Nothing counts as progress until you’re back."
    :rejoined => "The detour counts as distance ridden, but not as progress."
    :rejoined_elsewhere => "Estimates will be rough until you tap another landmark."
    :before_reset => "If you don’t know, estimates will be rough until you tap a landmark."
  }
}

fn landmark_hint(index: Size) -> Text {
  if not outlook.ride.has_started() { return "Your ride starts here, at any reading." }
  estimate = outlook.estimate_for(index) else return "You’re already past this point in the notes."
  if outlook.ride.trip.is_off_route() { return "This also ends your detour." }
  "The notes put it at about {tenths(estimate.odometer)}."
}
