// All that's saved about a ride: the notes as they were typed, and the log. The rest is worked out
// from those two, so that a correction to either reaches every estimate.
import json { Json }
import ./entry { Entry }
import ./notes { Notes }
import ./ride { Refusal, Ride, is_sound, replay, replayed }
import ./route { Route }
import ./units { Reading, Unit }

pub data Journey { notes: Notes, odometer_unit: Unit = :kilometer, log: List<Entry> = [] }
pub Journey is Json

// The change would leave a later entry making no sense, for this reason.
pub data Conflict { entry: Entry, refusal: Refusal }

pub fn Journey.route(self) -> Route { @notes.read(@odometer_unit).route }

pub fn Journey.ride(self) -> Ride {
  claim replayed(Ride(@route().landmarks.size), @log) is some(ride) and identical(result, ride)
  claim result.landmark_count == @route().landmarks.size

  replay(@route().landmarks.size, @log).0
}

// An entry is logged exactly when the ride accepts it, and then does just what `Ride.record` does.
pub fn Journey.record(edit self, entry: Entry) {
  spec before = (old self).ride()
  claim succeeds == (before.refusal_of(entry) is none)
  claim identical(
    self,
    if fails { old self } else { Journey { ..old self, log: old @log + [entry] } },
  )
  claim if succeeds {
    before.after(entry) is some(next) and identical(@ride(), next)
  }

  if @ride().refusal_of(entry) is some(refusal) { fail refusal }
  @log.push(entry)
}

spec fn corrected(entry: Entry, reading: Reading) -> Entry {
  match entry.event {
    :read(_, mark) => Entry { time: entry.time, event: :read(reading, mark) }
    :reset(_) => Entry { time: entry.time, event: :reset(reading) }
    else => entry
  }
}

// Changes that one reading and nothing else, unless the ride would then refuse an entry.
pub fn Journey.correct(edit self, position: Size, reading: Reading) {
  require position < @log.size
  spec wanted =
    old @log[..position] + [corrected(old @log[position], reading)] + old @log[position + 1..]
  claim succeeds == is_sound(Ride(old @route().landmarks.size), wanted)
  claim if fails { identical(self, old self) } else { @log == wanted }
  claim @notes == old @notes and @odometer_unit == old @odometer_unit

  var log = @log
  match edit log[position].event {
    :read(old_reading, _) | :reset(old_reading) => old_reading = reading
    else => {}
  }

  @rewrite_log(log)
}

// Removes that one entry and nothing else, unless the ride would then refuse another.
pub fn Journey.remove(edit self, position: Size) {
  require position < @log.size
  spec wanted = old @log[..position] + old @log[position + 1..]
  claim succeeds == is_sound(Ride(old @route().landmarks.size), wanted)
  claim if fails { identical(self, old self) } else { @log == wanted }
  claim @notes == old @notes and @odometer_unit == old @odometer_unit

  @rewrite_log(@log[..position] + @log[position + 1..])
}

fn Journey.rewrite_log(edit self, take log: List<Entry>) {
  spec start = Ride(old @route().landmarks.size)
  claim succeeds == is_sound(start, log)
  claim identical(self, if fails { old self } else { Journey { ..old self, log } })

  var ride = Ride(@route().landmarks.size)
  for i, entry in log {
    invariant is_sound(start, log[..i])
    invariant replayed(start, log[..i]) is some(so_far) and identical(ride, so_far)

    ride.record(entry) catch refusal { fail Conflict { entry, refusal } }
  }

  @log = log
}

// The same ride under edited notes, or none if they've lost or reordered a landmark that she
// tapped.
pub fn Journey.under(self, notes: Notes, odometer_unit: Unit) -> Journey? {
  var edited = Journey { notes, odometer_unit }, log = List<Entry>()
  (before, after) = (@route_in(notes.unit, odometer_unit), edited.route())
  for entry in @log {
    event = match entry.event {
      :read(reading, :landmark(index, fit)) =>
        :read(reading, :landmark(try counterpart(index, before, after), fit))
      :skipped(index) => :skipped(counterpart(index, before, after) else continue)
      else => entry.event
    }

    log.push(Entry { ..entry, event })
  }

  edited.rewrite_log(log) catch _ { return none }

  // An old overruling may now have another match in its way.
  kept = replay(after.landmarks.size, edited.log).0.matches
  for it in replay(before.landmarks.size, @log).0.matches.all {
    now = try kept.find(try counterpart(it.landmark, before, after))
    if now.odometer != it.odometer or now.time != it.time { return none }
  }

  edited
}

// Her own landmarks, at the distances that these units give them. Correcting a unit changes every
// distance, and mustn't look as if the landmarks had moved.
fn Journey.route_in(self, notes_unit: Unit, odometer_unit: Unit) -> Route {
  route = @route()
  if notes_unit == @notes.unit and odometer_unit == @odometer_unit { return route }
  restated = Notes { ..@notes, unit: notes_unit }.read(odometer_unit).route
  if names_in(restated) == names_in(route) { restated } else { route }
}

fn names_in(route: Route) -> List<Text> { route.landmarks.map(it => it.name) }

// Where a landmark is in the edited route. Of several with its name, it's the nearest. If none has
// its name, it may have been renamed where it stands.
fn counterpart(index: Size, before: Route, after: Route) -> Size? {
  landmark = try before.landmarks.get(index)
  if after.landmarks.get(index) is some(in_place) and in_place.distance == landmark.distance {
    is_renamed = after.landmarks.size == before.landmarks.size
      and not before.landmarks.any(it => it.name == in_place.name)
    if in_place.name == landmark.name or is_renamed { return index }
  }

  namesakes = List
    .filled_by(after.landmarks.size, i => i)
    .filter(i => after.landmarks[i].name == landmark.name)
  nearest = try namesakes.min_by(i => (after.landmarks[i].distance - landmark.distance).abs())

  // If one of that name was deleted, and the nearest was there all along, then it was this one.
  found = after.landmarks[nearest]
  is_another = found.distance != landmark.distance
    and before.landmarks.any(it => it.name == found.name and it.distance == found.distance)
  is_one_deleted = namesakes.size < before.landmarks.count(it => it.name == landmark.name)
  if is_another and is_one_deleted { none } else { nearest }
}
