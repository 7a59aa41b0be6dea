// The sheet that's open, and what happens when the rider makes an entry or takes one back.
import widgets/toasts
import ./outlook
import ./rules/entry { Event, PlainMark }
import ./rules/journey { Conflict }
import ./rules/ride { Refusal }
import ./rules/units { Reading }
import ./state { Overtaken }
import ./wording

// A correction is of the entry at that position in the log.
pub type Sheet = reading(PlainMark) | reset | correction(position: Size)

pub var sheet: Sheet? = none

task close_stale_sheet {
  restart on state.edition

  close()
}

pub fn open(opened: Sheet) { @sheet = opened }

pub fn close() { @sheet = none }

pub fn ask(mark: PlainMark) { open(:reading(mark)) }

pub fn tap(landmark: Size) { ask(:landmark(landmark, :in_order)) }

pub fn enter(event: Event, before_reset: Reading? = none) {
  close()
  state.record(event, before_reset) catch failure {
    return match failure {
      Refusal(refusal) => toasts.show(wording.refusal(refusal), kind: :error)
      Overtaken(_) => report_overtaken()
    }
  }

  report(wording.event(event, outlook.route))
}

// With no reading, the entry is removed. If that can't be done, the sheet stays open to say why.
pub fn amend(position: Size, reading: Reading?) fails Conflict {
  state.amend(position, reading) catch Overtaken(_) { return report_overtaken() }
  close()
  report(if reading is none { "Entry removed" } else { "Reading corrected" })
}

pub fn choose_night(landmark: Size, is_chosen: Bool) {
  state.choose_night(landmark, is_chosen) catch _ { report_overtaken() }
}

pub fn choose_rest(landmark: Size, has_rest: Bool) {
  state.choose_rest(landmark, has_rest) catch _ { report_overtaken() }
}

pub fn undo() {
  state.undo_change() catch _ { return report_overtaken() }
  report("Undone")
}

pub fn start_again() {
  state.start_ride_again() catch _ { report_overtaken() }
}

fn report(news: Str) { toasts.show(news, kind: :success, duration: 2500ms) }

fn report_overtaken() {
  toasts.show("The ride had changed in another tab, so that wasn’t done.", kind: :warning)
}
