// The notes while they're being edited.
import json { Json }
import locale
import storage
import widgets/dialog
import widgets/toasts
import ./rules/carry_over { CarriedOver, Droppable, carry_over }
import ./rules/journey { Journey }
import ./rules/notes { Notes }
import ./rules/units { Unit }
import ./state

pub data Draft { notes: Notes = Notes {}, odometer_unit: Unit = :kilometer }

data Editor { draft: Draft? = none }
Editor is Json

// A phone may reload the page while she's in another app, copying the next line.
live store = storage.slot("draft", Editor {}, area: :tab)

// The editor is open for as long as there's a draft.
pub live draft = @store.value.draft

fn saved_draft() -> Draft {
  own = state.own_journey else return Draft {}
  Draft { notes: own.notes, odometer_unit: own.odometer_unit }
}

pub fn open() { keep(saved_draft()) }

pub fn keep(draft: Draft) { @store.set(Editor { draft }) }

fn close() { @store.set(Editor {}) }

pub action cancel(draft: Draft) {
  skip if running

  if draft == saved_draft()
      or await dialog.confirm(
        "Discard your changes?",
        accept: "Discard",
        decline: "Keep editing",
        is_destructive: true,
      ) {
    close()
  }
}

// She's asked before text that isn't saved anywhere is replaced.
pub fn may_replace(text: Text) -> Bool {
  text.is_blank()
    or text == saved_draft().notes.text
    or await dialog.confirm(
      "Replace these notes with the file?",
      detail: "What’s in the editor hasn’t been saved.",
      accept: "Replace",
      decline: "Keep editing",
      is_destructive: true,
    )
}

pub action save(draft: Draft) {
  skip if running

  fresh = Journey { notes: draft.notes, odometer_unit: draft.odometer_unit }
  state.read_again()
  own = state.own_journey else fresh
  carried_over = carry_over(own, draft.notes, draft.odometer_unit)
  if carried_over is none and not await confirm_new_ride() { return }
  if carried_over is some(it) { report_dropped(own, it) }
  state.adopt(carried_over?.journey else fresh)
  close()
}

// It may change her water, so it stays until she has dismissed it.
pub fn report_dropped(own: Journey, carried_over: CarriedOver) {
  landmarks = own.route().landmarks
  dropped = carried_over.dropped.map(it => {
    landmark = landmarks[it.landmark]
    "{words_for(it.what)} {landmark.name} ({own.odometer_unit.show(landmark.distance)})"
  })

  if dropped.is_empty() { return }
  toasts.show("Your edit dropped {locale.list(dropped)}.", kind: :warning, duration: 0s)
}

table words_for(what: Droppable) -> Str {
  :skip   => "the skip of"
  :choice => "the choice to sleep at"
  :rest   => "the rest at"
}

fn confirm_new_ride() -> Bool {
  await dialog.confirm(
    "Start a new ride?",
    detail: "These notes lose or reorder a landmark that you’ve matched, or confuse it with another of that name, so your log can’t be kept. Every skip, choice of where to sleep and rest goes with it.",
    accept: "Start a new ride",
    decline: "Keep editing",
    is_destructive: true,
  )
}
