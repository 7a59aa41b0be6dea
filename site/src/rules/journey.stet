// All that's saved about a ride: the notes as they were typed, the log, and where she'll sleep. The
// rest is worked out from those, so that a correction to any of them reaches every estimate.
import json { Json }
import ./entry { Entry }
import ./forecast { distances_ahead }
import ./legs { legs_of }
import ./matches { Matches }
import ./notes { Notes }
import ./ride { Refusal, Ride, is_sound, replay, replayed }
import ./route { Route }
import ./scale { learn_scale }
import ./units { Reading, Unit }

pub data Journey {
  notes: Notes,
  odometer_unit: Unit = :kilometer,
  log: List<Entry> = [],
  // The landmarks at which she has chosen to sleep.
  chosen: List<Size> = [],
  // Those of them at which she'll also rest a day.
  rests: List<Size> = [],
}

pub Journey is Json

// The change would leave a later entry making no sense, for this reason.
pub data Conflict { entry: Entry, refusal: Refusal }

pub fn Journey.route(self) -> Route { @notes.read(@odometer_unit).route }

pub fn Journey.ride(self) -> Ride {
  claim replayed(Ride(@route().landmarks.size), @log) is some(ride) and identical(result, ride)
  claim result.landmark_count == @route().landmarks.size

  replay(@route().landmarks.size, @log).0
}

// An entry is logged exactly when the ride accepts it, and then does just what `Ride.record` does.
pub fn Journey.record(edit self, entry: Entry) {
  spec before = (old self).ride()
  claim succeeds == (before.refusal_of(entry) is none)
  claim identical(
    self,
    if fails { old self } else { Journey { ..old self, log: old @log + [entry] } },
  )
  claim if succeeds {
    before.after(entry) is some(next) and identical(@ride(), next)
  }

  if @ride().refusal_of(entry) is some(refusal) { fail refusal }
  @log.push(entry)
}

// Chooses to sleep at a landmark, or takes back that choice and its rest.
pub fn Journey.choose(edit self, landmark: Size, is_chosen: Bool) {
  claim every it: Size {
    @chosen.has(it) == if it == landmark { is_chosen } else { (old @chosen).has(it) }
  }

  claim every it: Size {
    @rests.has(it) == ((old @rests).has(it) and (is_chosen or it != landmark))
  }

  // That changes no match or distance, and nothing that her scale or her pace is learned from.
  claim identical(self, Journey { ..old self, chosen: @chosen, rests: @rests })
  claim identical(@route(), (old self).route()) and identical(@ride(), (old self).ride())

  @chosen.retain(it => it != landmark)
  if is_chosen { @chosen.push(landmark) } else { @rests.retain(it => it != landmark) }
}

// Chooses to rest a day at a landmark where she has chosen to sleep, or takes that rest back.
pub fn Journey.choose_rest(edit self, landmark: Size, has_rest: Bool) {
  claim every it: Size {
    @rests.has(it)
      == if it == landmark { has_rest and @chosen.has(it) } else { (old @rests).has(it) }
  }

  // That changes no match or distance, and nothing that her scale or her pace is learned from.
  claim identical(self, Journey { ..old self, rests: @rests })
  claim identical(@route(), (old self).route()) and identical(@ride(), (old self).ride())

  @rests.retain(it => it != landmark)
  if has_rest and @chosen.has(landmark) { @rests.push(landmark) }
}

spec fn corrected(journey: Journey, position: Size, reading: Reading) -> Entry {
  entry = journey.log[position]
  match entry.event {
    :read(_, :landmark(index, :after_detour(_))) => Entry {
      time: entry.time,
      event: :read(
        reading,
        :landmark(index, :after_detour(journey.excess(position, index, reading))),
      ),
    }
    :read(_, mark) => Entry { time: entry.time, event: :read(reading, mark) }
    :reset(_) => Entry { time: entry.time, event: :reset(reading) }
    :blind_reset(_) => Entry { time: entry.time, event: :blind_reset(reading) }
    else => entry
  }
}

// How far a reading is beyond the landmark's forecast, as the log before `position` gives that.
// There's no forecast if she has removed every earlier tap.
fn Journey.excess(self, position: Size, landmark: Size, reading: Reading) -> Size {
  route = @route()
  ride = replay(route.landmarks.size, @log[..position]).0
  ahead = distances_ahead(route, ride, learn_scale(legs_of(route, ride.matches)))
  expected = ahead.first_where(it => it.landmark == landmark) else return 0
  ride.trip.excess(reading, expected.odometer)
}

// Changes that one reading, unless the ride would then refuse an entry. If it's of a tap after a
// detour, the detour becomes its excess. Nothing else changes.
pub fn Journey.correct(edit self, position: Size, reading: Reading) {
  require position < @log.size
  spec wanted =
    old @log[..position] + [corrected(old self, position, reading)] + old @log[position + 1..]
  claim succeeds == is_sound(Ride(old @route().landmarks.size), wanted)
  claim if fails { identical(self, old self) } else { @log == wanted }
  claim @notes == old @notes and @odometer_unit == old @odometer_unit

  var log = @log
  match edit log[position].event {
    :read(old_reading, :landmark(index, :after_detour(length))) => {
      old_reading = reading
      length = @excess(position, index, reading)
    }
    :read(old_reading, _) | :reset(old_reading) | :blind_reset(old_reading) => old_reading = reading
    else => {}
  }

  @rewrite_log(log)
}

// The entries after this position, once the one there has gone.
spec fn left_after(log: [Entry], position: Int) -> [Entry] {
  if log[position].event is :read(_, :before_reset)
      and log.get(position + 1) is some(next)
      and next.event is :reset(reading) {
    return [Entry { time: next.time, event: :blind_reset(reading) }] + log[position + 2..]
  }

  log[position + 1..]
}

// Removes that one entry, unless the ride would then refuse another. Nothing else changes, except
// that a reset becomes blind if it loses the reading before it.
pub fn Journey.remove(edit self, position: Size) {
  require position < @log.size
  spec wanted = old @log[..position] + left_after(old @log, position)
  claim succeeds == is_sound(Ride(old @route().landmarks.size), wanted)
  claim if fails { identical(self, old self) } else { @log == wanted }
  claim @notes == old @notes and @odometer_unit == old @odometer_unit

  var later: List<Entry> = @log[position + 1..]
  if @log[position].event is :read(_, :before_reset) and later.first()?.event is some(:reset(to)) {
    later[0].event = :blind_reset(to)
  }

  @rewrite_log(@log[..position] + later)
}

fn Journey.rewrite_log(edit self, take log: List<Entry>) {
  spec start = Ride(old @route().landmarks.size)
  claim succeeds == is_sound(start, log)
  claim identical(self, if fails { old self } else { Journey { ..old self, log } })

  var ride = Ride(@route().landmarks.size)
  for i, entry in log {
    invariant is_sound(start, log[..i])
    invariant replayed(start, log[..i]) is some(so_far) and identical(ride, so_far)

    ride.record(entry) catch refusal { fail Conflict { entry, refusal } }
  }

  @log = log
}

// The landmark at `to` has the name of the one at `from`, or stands in its place under a new name.
spec fn is_same_place(before: Route, from: Int, after: Route, to: Int) -> Bool {
  (was, now) = (before.landmarks, after.landmarks)
  0 <= from < was.size
    and 0 <= to < now.size
    and (was[from].name == now[to].name
      or (from == to and was.size == now.size and was.all(it => it.name != now[to].name)))
}

spec fn has_same_places(before: Route, after: Route) -> Bool {
  before.landmarks.size == after.landmarks.size
    and every i, it in before.landmarks { it.name == after.landmarks[i].name }
}

// The entry as it's logged under edited notes, or none if they've lost its landmark.
spec fn carried(entry: Entry, before: Route, after: Route) -> Entry? {
  match entry.event {
    :read(reading, :landmark(index, fit)) => Entry {
      time: entry.time,
      event: :read(reading, :landmark(try counterpart(index, before, after), fit)),
    }
    :skipped(index) => Entry {
      time: entry.time,
      event: :skipped(try counterpart(index, before, after)),
    }
    else => entry
  }
}

// The log without each skip that the ride refuses when it comes to it.
spec fn without_refused_skips(start: Ride, log: [Entry]) -> [Entry] {
  claim if is_sound(start, log) { result == log }

  last = log.last() else return []
  earlier = log[..log.size - 1]
  is_dropped = last.event is :skipped(_)
    and replayed(start, earlier) is some(ride)
    and ride.refusal_of(last) is not none
  without_refused_skips(start, earlier) + if is_dropped { [] } else { [last] }
}

// A landmark that has been moved behind a match can't have been skipped after it.
fn drop_refused_skips(landmark_count: Size, log: [Entry]) -> List<Entry> {
  spec start = Ride(landmark_count)
  claim result == without_refused_skips(start, log)

  var ride = Ride(landmark_count), kept = List<Entry>()
  for i, entry in log {
    invariant replayed(start, log[..i]) is some(so_far) and identical(ride, so_far)

    ride.record(entry) catch _ {
      if entry.event is :skipped(_) { continue }
    }

    kept.push(entry)
  }

  kept
}

// The same ride under edited notes, or none if they've lost or reordered a landmark that she
// tapped.
pub fn Journey.under(self, notes: Notes, odometer_unit: Unit) -> Journey? {
  claim if result is some(carried_over) {
    carried_over.notes == notes
      and carried_over.odometer_unit == odometer_unit
      and is_sound(Ride(carried_over.route().landmarks.size), carried_over.log)
  }

  // Every entry is kept, with its time and its reading, but for the skip of a landmark that's gone
  // or is now behind a match.
  claim if result is some(carried_over) {
    (was, now) = (@route_in(notes.unit, odometer_unit), carried_over.route())
    moved = @log.filter_map(it => carried(it, was, now))
    carried_over.log == without_refused_skips(Ride(now.landmarks.size), moved)
      and @log.all(it => carried(it, was, now) is not none or it.event is :skipped(_))
  }

  // No match is lost, or moves to another place.
  claim if result is some(carried_over) {
    every was in @ride().matches.all {
      any now in carried_over.ride().matches.all {
        now.odometer == was.odometer
          and now.time == was.time
          and is_same_place(@route(), was.landmark, carried_over.route(), now.landmark)
      }
    }
  }

  // Notes that differ only in their distances, details or units always keep the whole log.
  claim if has_same_places(@route_in(notes.unit, odometer_unit), notes.read(odometer_unit).route) {
    if is_sound(Ride(@route().landmarks.size), @log) { result is not none and result?.log == @log }
  }

  var edited = Journey { notes, odometer_unit }, log = List<Entry>()
  (before, after) = (@route_in(notes.unit, odometer_unit), edited.route())
  spec is_unmoved = has_same_places(before, after) and is_sound(Ride(before.landmarks.size), @log)
  for i, entry in @log {
    invariant if is_unmoved { log == @log[..i] }
    invariant log == @log[..i].filter_map(it => carried(it, before, after))
    invariant @log[..i].all(it => carried(it, before, after) is not none or it.event is :skipped(_))

    event = match entry.event {
      :read(reading, :landmark(index, fit)) =>
        :read(reading, :landmark(try counterpart(index, before, after), fit))
      :skipped(index) => :skipped(counterpart(index, before, after) else continue)
      else => entry.event
    }

    log.push(Entry { ..entry, event })
  }

  edited.rewrite_log(drop_refused_skips(after.landmarks.size, log)) catch _ { return none }

  // An old overruling may now have another match in its way.
  kept = replay(after.landmarks.size, edited.log).0.matches
  matched = replay(before.landmarks.size, @log).0.matches
  prove identical(kept, edited.ride().matches) and identical(matched, @ride().matches)
  prove if is_unmoved { identical(kept, matched) }
  for i, it in matched.all {
    invariant every was in matched.all[..i] {
      any now in kept.all {
        now.odometer == was.odometer
          and now.time == was.time
          and is_same_place(before, was.landmark, after, now.landmark)
      }
    }

    prove if is_unmoved {
      counterpart(it.landmark, before, after) == it.landmark and kept.find(it.landmark) == it
    }

    now = try kept.find(try counterpart(it.landmark, before, after))
    if now.odometer != it.odometer or now.time != it.time { return none }
  }

  edited.chosen = carry_choices(@chosen, before, matched, after, kept)
  edited.rests = carry_choices(@rests, before, matched, after, kept)
  edited
}

// As with a skip, a choice goes if its landmark does, or is moved behind a match.
fn carry_choices(
  landmarks: [Size],
  before: Route,
  matched: Matches,
  after: Route,
  kept: Matches,
) -> List<Size> {
  landmarks.filter_map(was => {
    now = try counterpart(was, before, after)
    if was >= matched.frontier() and now < kept.frontier() { none } else { now }
  })
}

// Her own landmarks, at the distances that these units give them. Correcting a unit changes every
// distance, and mustn't look as if the landmarks had moved.
fn Journey.route_in(self, notes_unit: Unit, odometer_unit: Unit) -> Route {
  claim result.landmarks.size == @route().landmarks.size
  claim every i, it in @route().landmarks { result.landmarks[i].name == it.name }
  claim if Notes { ..@notes, unit: notes_unit }.read(odometer_unit) returns again {
    if again.route.landmarks.map(it => it.name) == @route().landmarks.map(it => it.name) {
      result == again.route
    }
  }

  route = @route()
  if notes_unit == @notes.unit and odometer_unit == @odometer_unit { return route }
  restated = Notes { ..@notes, unit: notes_unit }.read(odometer_unit).route
  if names_in(restated) == names_in(route) { restated } else { route }
}

fn names_in(route: Route) -> List<Text> { route.landmarks.map(it => it.name) }

// Where a landmark is in the edited route, or none if it's gone or can't be told from another of
// its name. If none has its name, it may have been renamed where it stands.
fn counterpart(index: Size, before: Route, after: Route) -> Size? {
  claim if result is some(to) { is_same_place(before, index, after, to) }

  // No landmark moves when only distances change, and one with a name of its own is never lost.
  claim if index < before.landmarks.size and has_same_places(before, after) { result == index }

  claim if before.landmarks.get(index) is some(it)
      and after.landmarks.count(now => now.name == it.name) == 1 {
    if before.landmarks.count(was => was.name == it.name) == 1 { result is not none }
  }

  landmark = try before.landmarks.get(index)
  if names_in(before) == names_in(after) { return index }
  if after.landmarks.size == before.landmarks.size {
    in_place = after.landmarks[index]
    is_renamed = not before.landmarks.any(it => it.name == in_place.name)
    if is_renamed and in_place.distance == landmark.distance { return index }
  }

  (were, are) = (places_named(landmark.name, before), places_named(landmark.name, after))
  nearest = try are.min_by(i => (after.landmarks[i].distance - landmark.distance).abs())
  if were.size == 1 and are.size == 1 { return nearest }
  is_at_its_distance = after.landmarks[nearest].distance == landmark.distance
  if were.size != are.size {
    return if is_at_its_distance { nearest } else { none }
  }

  // The second bridge is still the second, unless the distances suggest that one has been deleted
  // and another added.
  in_turn = are[were.count(i => i < index)]
  distance = after.landmarks[in_turn].distance
  is_disputed = is_at_its_distance or were.any(i => before.landmarks[i].distance == distance)
  if distance != landmark.distance and is_disputed { none } else { in_turn }
}

fn places_named(name: Str, route: Route) -> List<Int> {
  List.filled_by(route.landmarks.size, i => i).filter(i => route.landmarks[i].name == name)
}
