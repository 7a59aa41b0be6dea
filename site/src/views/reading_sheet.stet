// Asks for the odometer's reading.
import widgets/dialog
import ../entering
import ../outlook
import ../rules/doubt { Doubt, doubt_about }
import ../rules/entry { Mark, PlainMark }
import ../rules/units { Reading, exact, read_distance, tenths }
import ../state
import ../wording
import ./question { Question }

pub view ReadingSheet(asked: PlainMark) {
  // In the sample, the page can see the odometer for itself.
  var typed = if state.is_sample { exact(state.scene.odometer) } else { "" }
  var mark: PlainMark = asked
  var doubted: (Reading, Doubt)? = none

  fn consider(reading: Reading) {
    scale = outlook.learned.scale
    match doubt_about(reading, @mark, state.now, outlook.route, outlook.ride, scale) {
      some(doubt) => @doubted = (reading, doubt)
      none => entering.enter(:read(reading, @mark))
    }
  }

  <dialog.Dialog class="entry-sheet" aria-label={title(asked)} on.close={entering.close()}>
    if @doubted is some((reading, doubt)) {
      <Question doubt={doubt} reading={reading} mark={@mark} on.back={@doubted = none}/>
    } else {
      <ReadingForm mark={edit @mark} typed={edit @typed} on.reading={consider(value)}/>
    }
  </dialog.Dialog>
}

view ReadingForm(edit mark: PlainMark, edit typed: Text, on.reading: Reading) {
  var problem: Text? = none
  live last = outlook.ride.trip.odometer

  fn submit() {
    match read_distance(@typed) {
      none => @problem = wording.not_a_reading
      some(reading) if outlook.ride.has_started() and reading < @last => @problem = "That’s less than your last reading, {exact(@last)}. If that one was wrong, correct it in the log. If the odometer was reset, say so in the menu."
      some(reading) => on.reading(reading)
    }
  }

  <form on.submit={submit()}>
    <h2>{title(@mark)}</h2>
    if @mark is :turned_round | :left_route {
      <fieldset aria-label="What happened">
        <Choice mark={edit @mark} means={:turned_round}>
          "A wrong turn. I’m turning round here."
        </Choice>
        <Choice mark={edit @mark} means={:left_route}>
          "A detour. I left the route at this reading."
        </Choice>
      </fieldset>
    } else if @mark is :rejoined | :rejoined_elsewhere {
      <fieldset aria-label="Where you rejoined">
        <Choice mark={edit @mark} means={:rejoined}>"At the spot where I left it"</Choice>
        <Choice mark={edit @mark} means={:rejoined_elsewhere}>"Somewhere else"</Choice>
      </fieldset>
    }
    <ReadingField typed={edit @typed} problem={edit @problem}/>
    if outlook.ride.has_started() {
      <button type="button" class="link" on.click={(@typed, @problem) = (exact(@last), none)}>
        "It still reads {exact(@last)}"
      </button>
    }
    <p class="muted">{hint(@mark)}</p>
    <footer>
      <button type="button" on.click={entering.close()}>"Cancel"</button>
      <button class="primary">"Save"</button>
    </footer>
  </form>
}

view Choice(edit mark: PlainMark, means: PlainMark, children: view()) {
  <label>
    <input type="radio" name="mark" checked={@mark == means} on.change={@mark = means}/>
    <span>children()</span>
  </label>
}

pub view ReadingField(edit typed: Text, edit problem: Text?) {
  <label>
    "Odometer, in {outlook.unit.plural}"
    <input
      id="reading"
      class="reading"
      inputmode="decimal"
      autocomplete="off"
      autofocus
      aria-invalid={@problem is not none}
      value={edit @typed}
      on.input={@problem = none}
    />
  </label>
  if @problem is some(message) { <p class="danger" role="alert">{message}</p> }
}

fn title(mark: Mark) -> Text {
  match mark {
    :landmark(index, _) => outlook.name_of(index)
    :riding => "Where are you now?"
    :stopped => "Stopping"
    :turned_round | :left_route => "Off the route"
    :rejoined | :rejoined_elsewhere => "Back on the route"
  }
}

fn hint(mark: Mark) -> Text {
  match mark {
    :landmark(index, _) => landmark_hint(index)
    :riding => "A reading between landmarks brings the distances and times up to date."
    :stopped => "Time stopped isn’t counted against your pace."
    :turned_round =>
      "Ride back to where you went wrong. The way back shows how long the detour was."
    :left_route => "Nothing counts as progress until you’re back."
    :rejoined => "The detour counts as distance ridden, but not as progress."
    :rejoined_elsewhere => "Estimates will be rough until you tap another landmark."
  }
}

fn landmark_hint(index: Size) -> Text {
  if not outlook.ride.has_started() { return "Your ride starts here, at any reading." }
  estimate = outlook.estimate_for(index) else return "You’re already past this point in the notes."
  if outlook.ride.trip.is_off_route() { return "This also ends your detour." }
  "The notes put it at about {tenths(estimate.odometer)}."
}
