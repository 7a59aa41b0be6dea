// The sheets for putting the record straight.
import widgets/dialog
import ../clock
import ../entering
import ../outlook
import ../rules/entry { PlainMark }
import ../rules/units { Reading, exact, read_distance }
import ../state
import ../wording
import ./reading_sheet { CheckedReading, ReadingField }

pub view CorrectionSheet(position: Size) {
  live logged = state.journey.log.get(position)
  var typed = @logged?.reading().map(it => exact(it)) else ""
  var problem: Text? = none

  fn amend(reading: Reading?) {
    entering.amend(position, reading) catch conflict {
      clash = wording.event(conflict.entry.event, outlook.route)
      @problem =
        "{wording.refusal(conflict.refusal)} See “{clash}” at {clock.text(conflict.entry.time)}."
    }
  }

  fn submit() {
    if read_distance(@typed) is some(reading) {
      amend(reading)
    } else {
      @problem = wording.not_a_reading
    }
  }

  entry = @logged else return

  <dialog.Dialog class="entry-sheet" aria-label="Correct an entry" on.close={entering.close()}>
    <form on.submit={submit()}>
      <h2>{wording.event(entry.event, outlook.route)}</h2>
      if entry.reading() is not none {
        <ReadingField typed={edit @typed} problem={edit @problem}/>
      }
      <button type="button" class="link" on.click={amend(none)}>"Remove this entry"</button>
      <footer>
        <button type="button" autofocus={entry.reading() is none} on.click={entering.close()}>
          "Cancel"
        </button>
        if entry.reading() is not none { <button class="primary">"Save"</button> }
      </footer>
    </form>
  </dialog.Dialog>
}

// Nothing is recorded until she has answered both of its questions.
pub view ResetSheet() {
  var reset_to: Reading? = none
  var mark: PlainMark = :before_reset

  <dialog.Dialog class="entry-sheet" aria-label="Odometer reset" on.close={entering.close()}>
    if @reset_to is some(to) {
      <CheckedReading
        mark={edit @mark}
        on.reading={entering.enter(:reset(to), before_reset: value)}
      >
        <button type="button" on.click={entering.enter(:blind_reset(to))}>"I don’t know"</button>
      </CheckedReading>
    } else {
      <ResetForm on.reading={@reset_to = value}/>
    }
  </dialog.Dialog>
}

view ResetForm(on.reading: Reading) {
  var typed = "0"
  var problem: Text? = none

  fn submit() {
    match read_distance(@typed) {
      some(reading) => on.reading(reading)
      none => @problem = wording.not_a_reading
    }
  }

  <form on.submit={submit()}>
    <h2>"What was it reset to?"</h2>
    <ReadingField typed={edit @typed} problem={edit @problem}/>
    <footer>
      <button type="button" on.click={entering.close()}>"Cancel"</button>
      <button class="primary">"Next"</button>
    </footer>
  </form>
}
