// Matches a stranger's route notes to a cyclist's odometer, to find the next water and shelter.
import site
import widgets/dialog
import widgets/toasts
import ./editing
import ./entering
import ./outlook
import ./rules/carry_over { carry_over }
import ./rules/journey { Journey }
import ./state
import ./views/corrections { CorrectionSheet, ResetSheet }
import ./views/dock { Dock }
import ./views/learned { LearnedFigures }
import ./views/notes_editor { NotesEditor }
import ./views/panorama { Panorama }
import ./views/question
import ./views/reading_sheet { ReadingSheet }
import ./views/roadbook { Roadbook }
import ./views/sample_bar { SampleBar }
import ./views/shelter_card { ShelterCard }
import ./views/start_card { StartCard }
import ./views/top_bar { TopBar }
import ./views/water_card { WaterCard }

// There's no signal on a plateau, so the page has to open without one.
const config = site.Config {
  base: "./",
  offline: site.Offline { files: ["icon.png"] },
  install: site.Install {
    name: "Handlebar Route Notes",
    short_name: "Handlebar",
    icon: "icon.png",
    theme_color: "#27304f",
  },
}

// A match is overruled only by her answer to the question, with that landmark and that reading.
claim before Journey.record(_, entry) {
  if entry.event is :read(_, :landmark(_, :overruling | :ridden_back)) {
    any question.said_yes(_, _, _) returned answer { answer == entry.event }
  }
}

claim never uses question.said_yes except [question.OutOfOrder]

// A reset is never taken to have lost no distance, unless she has read the odometer at that moment.
claim before Journey.record(_, entry) {
  if entry.event is :reset(_) {
    any Journey.record(_, earlier) returned _ {
      earlier.time == entry.time and earlier.event is :read(_, _)
    }
  }
}

// Her log is cleared, or left behind by new notes, only after she has agreed to that.
claim before state.start_ride_again() { dialog.confirm returned true }

claim before state.adopt(adopted) {
  dialog.confirm returned true
    or any carry_over(_, _, _) returned carried_over { carried_over?.journey == adopted }
}

// Nor is her ride carried over to edited notes without a report of what they drop.
claim before state.adopt(adopted) {
  dialog.confirm returned true
    or any editing.report_dropped(_, reported) returned _ { reported.journey == adopted }
}

// There's no other way to change the ride, or to save anything but her settings and her draft.
claim never uses state.keep except [
  state.record,
  state.amend,
  state.choose_night,
  state.choose_rest,
  state.undo_change,
  state.start_ride_again,
]

claim never uses Storage.set except [
  state.keep,
  state.adopt,
  state.set_settings,
  editing.keep,
  editing.close,
]

view Page() {
  <div class="page">
    if editing.draft is some(draft) {
      <NotesEditor opened={draft}/>
    } else {
      <TopBar/>
      if state.is_unreadable {
        <p class="alert danger">"The ride that was saved in this browser couldn’t be read."</p>
      }
      if state.is_sample { <SampleBar/> }
      <Riding/>
    }
    match entering.sheet {
      some(:reading(mark)) => <ReadingSheet asked={mark}/>
      some(:reset) => <ResetSheet/>
      some(:correction(position)) => <CorrectionSheet position={position}/>
      none => {}
    }
    <dialog.ConfirmDialog/>
    <toasts.ToastList class.during-stop={outlook.ride.trip.is_stopped and editing.draft is none}/>
  </div>
}

view Riding() {
  <main class="riding">
    <div class="overview">
      <div class="answers">
        if outlook.ride.has_started() { <WaterCard/><ShelterCard/> } else { <StartCard/> }
      </div>
      <Panorama/>
      <LearnedFigures/>
    </div>
    <Dock/>
    <Roadbook/>
  </main>
}
