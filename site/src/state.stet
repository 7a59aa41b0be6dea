// What the page remembers: the rider's own journey, which is saved, and the sample, which isn't.
import json { Json }
import storage
import time { TimeOfDay }
import extra/undo
import ./clock
import ./rules/entry { Entry, Event }
import ./rules/journey { Journey }
import ./rules/liters { Milliliters }
import ./rules/sample
import ./rules/units { Reading, Time, minute }

pub type BreakMinutes = Int where 0 <= it <= 60

pub data Settings {
  stop_by: TimeOfDay = TimeOfDay { hour: 18, minute: 0, second: 0, ms: 0 },
  // For each hour of riding.
  break_minutes: BreakMinutes = 10,
  start_at: TimeOfDay = TimeOfDay { hour: 8, minute: 0, second: 0, ms: 0 },
  water_an_hour: Milliliters = 500,
  water_a_dry_night: Milliliters = 3000,
  can_carry: Milliliters = 6000,
}

pub data Overtaken {}

data Saved { journey: Journey? = none, settings: Settings = Settings {} }

// Rides that are already saved have her settings under this name.
Saved is Json { settings as "plan" }

data Sample { dawn: Time, journey: Journey, settings: Settings = Settings {}, scene: Size = 0 }

// The area :unsent survives a phone whose battery dies just after a tap.
live store = storage.slot("handlebar", Saved {}, area: :unsent, on.outside_change: move_on())

var sample_day = new_sample()
var is_visiting_sample = false
var real_time = clock.read()
var history = undo.History<Journey>.new(max_steps: 50)

// This changes when the journey is swapped for another, as by a second tab. A form that was opened
// before then is about something that may no longer be there.
pub var edition = 0

pub live own_journey = @store.value.journey
pub live is_unreadable = @store.is_unreadable
pub live is_sample = @is_visiting_sample or @own_journey is none

pub live journey = if not @is_sample and @own_journey is some(own) {
  own
} else {
  @sample_day.journey
}

pub live settings = if @is_sample { @sample_day.settings } else { @store.value.settings }
pub live can_undo = @history.can_undo()
pub live scene = sample.scenes[@sample_day.scene]

pub live has_next_scene = @sample_day.scene + 1 < sample.scenes.size

pub live now = if @is_sample {
  Time(@sample_day.dawn + @scene.minutes * minute)
} else {
  @real_time
}

// A phone's timers stand still while its screen is off, so the clock is also read as that comes on.
task tick {
  loop {
    await sleep(10s)
    @real_time = clock.read()
  }
}

task wake {
  loop {
    await Window.wait_for(["visibilitychange", "focus"])
    @real_time = clock.read()
  }
}

fn new_sample() -> Sample {
  first_hour = TimeOfDay { hour: sample.first_hour, minute: 0, second: 0, ms: 0 }
  dawn = clock.today_at(first_hour, clock.read())
  Sample { dawn, journey: sample.morning(dawn) }
}

pub fn set_settings(chosen: Settings) {
  if @is_sample { @sample_day.settings = chosen } else { @store.change(it => it.settings = chosen) }
}

// Fails with the ride's refusal, if it has one. A reset and the reading before it are one step for
// Undo.
pub fn record(event: Event, before_reset: Reading?) {
  @real_time = clock.read()
  entry = Entry { time: @now, event }
  change(journey => {
    if before_reset is some(reading) {
      journey.record(Entry { ..entry, event: :read(reading, :before_reset) })
    }

    journey.record(entry)
  })
}

// Corrects the reading of an entry in the log, or with none, removes the entry.
pub fn amend(position: Size, reading: Reading?) {
  change(journey => match reading {
    some(corrected) => journey.correct(position, corrected)
    none => journey.remove(position)
  })
}

pub fn choose_night(landmark: Size, is_chosen: Bool) {
  change(journey => journey.choose(landmark, is_chosen))
}

pub fn choose_rest(landmark: Size, has_rest: Bool) {
  change(journey => journey.choose_rest(landmark, has_rest))
}

pub fn start_ride_again() {
  change(journey => {
    journey.log.clear()
    journey.chosen.clear()
    journey.rests.clear()
  })
}

// Takes in whatever another tab has saved that this one hasn't yet heard of.
pub fn read_again() { @store.read_again() }

// Saves this as her own journey, and leaves the sample.
pub fn adopt(adopted: Journey) {
  if @is_sample { @history.clear() } else { @history.record(@journey) }
  @store.change(it => it.journey = adopted)
  @is_visiting_sample = false
}

pub fn pedal_on() {
  if @has_next_scene { @sample_day.scene += 1 }
}

// The sample starts over at each visit.
pub fn visit_sample(is_visiting: Bool) {
  @sample_day = new_sample()
  @is_visiting_sample = is_visiting
  move_on()
}

// Makes a change to the journey that's showing, as one step for Undo.
fn change<E>(make_change: pure fn(edit Journey) fails E) fails E | Overtaken {
  catch_up()
  var changed = copy @journey
  make_change(edit changed)
  @history.record(@journey)
  keep(changed)
}

// She chose the change by what was showing. So it isn't made if another tab has saved something
// that this one hadn't yet heard of.
fn catch_up() {
  shown = copy @journey
  @store.read_again()
  if @journey != shown { fail Overtaken {} }
}

pub fn undo_change() {
  catch_up()
  var earlier = copy @journey
  if @history.undo(edit earlier) { keep(earlier) }
}

fn keep(changed: Journey) {
  if @is_sample { @sample_day.journey = changed } else { @store.change(it => it.journey = changed) }
}

fn move_on() {
  @history.clear()
  @edition += 1
}
