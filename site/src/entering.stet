// The reading that's being asked for, and what happens when the rider makes an entry.
import widgets/toasts
import ./outlook
import ./rules/entry { Event, Mark }
import ./state
import ./wording

pub var asked: Mark? = none

task forget_stale_question {
  restart on state.edition

  @asked = none
}

pub fn ask(mark: Mark) { @asked = mark }

pub fn tap(landmark: Size) { ask(:landmark(landmark, :in_order)) }

pub fn close() { @asked = none }

pub fn enter(event: Event) {
  close()
  state.record(event) catch refusal { return toasts.show(wording.refusal(refusal), kind: :error) }
  toasts.show(wording.event(event, outlook.route), kind: :success, duration: 2500ms)
}
