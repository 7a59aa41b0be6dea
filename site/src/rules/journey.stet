// All that's saved about a ride: the notes as they were typed, the log, and where she'll sleep. The
// rest is worked out from those, so that a correction to any of them reaches every estimate.
import json { Json }
import ./edits { follow_lines, is_in_same_order, is_same_place, names_in }
import ./entry { Entry }
import ./forecast { distances_ahead }
import ./legs { legs_of }
import ./notes { Notes }
import ./ride { Refusal, Ride, is_sound, replay, replayed }
import ./route { Landmark, Route }
import ./scale { learn_scale }
import ./units { Reading, Unit }

pub data Journey {
  notes: Notes,
  odometer_unit: Unit = :kilometer,
  log: List<Entry> = [],
  // The landmarks at which she has chosen to sleep.
  chosen: List<Size> = [],
  // Those of them at which she'll also rest a day.
  rests: List<Size> = [],
}

pub Journey is Json

// The change would leave a later entry making no sense, for this reason.
pub data Conflict { entry: Entry, refusal: Refusal }

// A skip, a choice of where to sleep or a rest, which an edit of the notes has dropped.
pub type Dropped = skip | choice | rest

pub fn Journey.route(self) -> Route { @notes.read(@odometer_unit).route }

pub fn Journey.ride(self) -> Ride {
  claim replayed(Ride(@route().landmarks.size), @log) is some(ride) and identical(result, ride)
  claim result.landmark_count == @route().landmarks.size

  replay(@route().landmarks.size, @log)
}

// An entry is logged exactly when the ride accepts it, and then does just what `Ride.record` does.
pub fn Journey.record(edit self, entry: Entry) {
  spec before = (old self).ride()
  claim succeeds == (before.refusal_of(entry) is none)
  claim identical(
    self,
    if fails { old self } else { Journey { ..old self, log: old @log + [entry] } },
  )
  claim if succeeds {
    before.after(entry) is some(next) and identical(@ride(), next)
  }

  if @ride().refusal_of(entry) is some(refusal) { fail refusal }
  @log.push(entry)
}

// Chooses to sleep at a landmark, or takes back that choice and its rest.
pub fn Journey.choose(edit self, landmark: Size, is_chosen: Bool) {
  claim every it: Size {
    @chosen.has(it) == if it == landmark { is_chosen } else { (old @chosen).has(it) }
  }

  claim every it: Size {
    @rests.has(it) == ((old @rests).has(it) and (is_chosen or it != landmark))
  }

  // That changes no match or distance, and nothing that her scale or her pace is learned from.
  claim identical(self, Journey { ..old self, chosen: @chosen, rests: @rests })
  claim identical(@route(), (old self).route()) and identical(@ride(), (old self).ride())

  @chosen.retain(it => it != landmark)
  if is_chosen { @chosen.push(landmark) } else { @rests.retain(it => it != landmark) }
}

// Chooses to rest a day at a landmark where she has chosen to sleep, or takes that rest back.
pub fn Journey.choose_rest(edit self, landmark: Size, has_rest: Bool) {
  claim every it: Size {
    @rests.has(it)
      == if it == landmark { has_rest and @chosen.has(it) } else { (old @rests).has(it) }
  }

  // That changes no match or distance, and nothing that her scale or her pace is learned from.
  claim identical(self, Journey { ..old self, rests: @rests })
  claim identical(@route(), (old self).route()) and identical(@ride(), (old self).ride())

  @rests.retain(it => it != landmark)
  if has_rest and @chosen.has(landmark) { @rests.push(landmark) }
}

spec fn corrected(journey: Journey, position: Size, reading: Reading) -> Entry {
  entry = journey.log[position]
  match entry.event {
    :read(_, :landmark(index, :after_detour(_))) => Entry {
      time: entry.time,
      event: :read(
        reading,
        :landmark(index, :after_detour(journey.excess(position, index, reading))),
      ),
    }
    :read(_, mark) => Entry { time: entry.time, event: :read(reading, mark) }
    :reset(_) => Entry { time: entry.time, event: :reset(reading) }
    :blind_reset(_) => Entry { time: entry.time, event: :blind_reset(reading) }
    else => entry
  }
}

// How far a reading is beyond the landmark's forecast, as the log before `position` gives that.
// There's no forecast if she has removed every earlier tap.
fn Journey.excess(self, position: Size, landmark: Size, reading: Reading) -> Size {
  route = @route()
  ride = replay(route.landmarks.size, @log[..position])
  ahead = distances_ahead(route, ride, learn_scale(legs_of(route, ride.matches)))
  expected = ahead.first_where(it => it.landmark == landmark) else return 0
  ride.trip.excess(reading, expected.odometer)
}

// Changes that one reading, unless the ride would then refuse an entry. If it's of a tap after a
// detour, the detour becomes its excess. Nothing else changes.
pub fn Journey.correct(edit self, position: Size, reading: Reading) {
  require position < @log.size
  spec wanted =
    old @log[..position] + [corrected(old self, position, reading)] + old @log[position + 1..]
  claim succeeds == is_sound(Ride(old @route().landmarks.size), wanted)
  claim if fails { identical(self, old self) } else { @log == wanted }
  claim @notes == old @notes and @odometer_unit == old @odometer_unit

  var log = @log
  match edit log[position].event {
    :read(old_reading, :landmark(index, :after_detour(length))) => {
      old_reading = reading
      length = @excess(position, index, reading)
    }
    :read(old_reading, _) | :reset(old_reading) | :blind_reset(old_reading) => old_reading = reading
    else => {}
  }

  @rewrite_log(log)
}

// The entries after this position, once the one there has gone.
spec fn left_after(log: [Entry], position: Int) -> [Entry] {
  if log[position].event is :read(_, :before_reset)
      and log.get(position + 1) is some(next)
      and next.event is :reset(reading) {
    return [Entry { time: next.time, event: :blind_reset(reading) }] + log[position + 2..]
  }

  log[position + 1..]
}

// Removes that one entry, unless the ride would then refuse another. Nothing else changes, except
// that a reset becomes blind if it loses the reading before it.
pub fn Journey.remove(edit self, position: Size) {
  require position < @log.size
  spec wanted = old @log[..position] + left_after(old @log, position)
  claim succeeds == is_sound(Ride(old @route().landmarks.size), wanted)
  claim if fails { identical(self, old self) } else { @log == wanted }
  claim @notes == old @notes and @odometer_unit == old @odometer_unit

  var later: List<Entry> = @log[position + 1..]
  if @log[position].event is :read(_, :before_reset) and later.first()?.event is some(:reset(to)) {
    later[0].event = :blind_reset(to)
  }

  @rewrite_log(@log[..position] + later)
}

fn Journey.rewrite_log(edit self, take log: List<Entry>) {
  spec start = Ride(old @route().landmarks.size)
  claim succeeds == is_sound(start, log)
  claim identical(self, if fails { old self } else { Journey { ..old self, log } })

  var ride = Ride(@route().landmarks.size)
  for i, entry in log {
    invariant is_sound(start, log[..i])
    invariant replayed(start, log[..i]) is some(so_far) and identical(ride, so_far)

    ride.record(entry) catch refusal { fail Conflict { entry, refusal } }
  }

  @log = log
}

// The entry as it's logged under edited notes, or none if they've lost its landmark.
spec fn carried(entry: Entry, new_positions: [Size?]) -> Entry? {
  match entry.event {
    :read(reading, :landmark(index, fit)) => Entry {
      time: entry.time,
      event: :read(reading, :landmark(try new_position(index, new_positions), fit)),
    }
    :skipped(index) => Entry {
      time: entry.time,
      event: :skipped(try new_position(index, new_positions)),
    }
    else => entry
  }
}

// The log without each skip that the ride refuses when it comes to it.
spec fn without_refused_skips(start: Ride, log: [Entry]) -> [Entry] {
  claim if is_sound(start, log) { result == log }

  last = log.last() else return []
  earlier = log[..log.size - 1]
  is_dropped = last.event is :skipped(_)
    and replayed(start, earlier) is some(ride)
    and ride.refusal_of(last) is not none
  without_refused_skips(start, earlier) + if is_dropped { [] } else { [last] }
}

// A landmark that has been moved behind a match can't have been skipped after it.
fn drop_refused_skips(landmark_count: Size, log: [Entry]) -> List<Entry> {
  spec start = Ride(landmark_count)
  claim result == without_refused_skips(start, log)

  var ride = Ride(landmark_count), kept = List<Entry>()
  for i, entry in log {
    invariant replayed(start, log[..i]) is some(so_far) and identical(ride, so_far)

    ride.record(entry) catch _ {
      if entry.event is :skipped(_) { continue }
    }

    kept.push(entry)
  }

  kept
}

// The same ride under edited notes, or none if they've lost or reordered a landmark that she
// tapped.
pub fn Journey.under(self, notes: Notes, odometer_unit: Unit) -> Journey? {
  spec were = @landmarks_in_units(notes.unit, odometer_unit)
  spec are = notes.landmarks_as_written(odometer_unit)
  claim if result is some(carried_over) {
    carried_over.notes == notes
      and carried_over.odometer_unit == odometer_unit
      and is_sound(Ride(carried_over.route().landmarks.size), carried_over.log)
  }

  // Every entry is kept, with its time and its reading, but for the skip of a landmark that's gone
  // or is now behind a match. If the notes are turned round, the skips come first, and so are kept.
  claim if result is some(carried_over) {
    new_positions = @new_positions_in(notes, odometer_unit)
    moved = @log.filter_map(it => carried(it, new_positions))
    ordered = if notes.is_reversed == @notes.is_reversed {
      moved
    } else {
      moved.filter(it => it.event is :skipped(_)) + moved.filter(it => it.event is not :skipped(_))
    }

    carried_over.log == without_refused_skips(Ride(are.size), ordered)
      and @log.all(it => carried(it, new_positions) is not none or it.event is :skipped(_))
  }

  // No match is lost, or moves to another place.
  claim if result is some(carried_over) {
    every was in @ride().matches.all {
      any now in carried_over.ride().matches.all {
        now.odometer == was.odometer
          and now.time == was.time
          and is_same_place(
            were[@notes.mirror_if_reversed(was.landmark, were.size)],
            are[notes.mirror_if_reversed(now.landmark, are.size)],
          )
      }
    }
  }

  // A choice or a rest only ever follows its own landmark.
  claim if result is some(carried_over) {
    new_positions = @new_positions_in(notes, odometer_unit)
    carried_over.chosen.all(now => @chosen.any(was => new_position(was, new_positions) == now))
      and carried_over.rests.all(now => @rests.any(was => new_position(was, new_positions) == now))
  }

  // Notes that differ only in their distances, details or units always keep the whole log.
  claim if is_in_same_order(were, are) and notes.is_reversed == @notes.is_reversed {
    if is_sound(Ride(@route().landmarks.size), @log) { result is not none and result?.log == @log }
  }

  var edited = Journey { notes, odometer_unit }, log = List<Entry>()
  (new_positions, count) = (@new_positions_in(notes, odometer_unit), edited.route().landmarks.size)
  is_turned = notes.is_reversed != @notes.is_reversed
  spec is_unmoved =
    is_in_same_order(were, are) and not is_turned and is_sound(Ride(new_positions.size), @log)
  for i, entry in @log {
    invariant if is_unmoved { log == @log[..i] }
    invariant log == @log[..i].filter_map(it => carried(it, new_positions))
    invariant @log[..i].all(it => carried(it, new_positions) is not none or it.event is :skipped(_))

    event = match entry.event {
      :read(reading, :landmark(index, fit)) =>
        :read(reading, :landmark(try new_position(index, new_positions), fit))
      :skipped(index) => :skipped(new_position(index, new_positions) else continue)
      else => entry.event
    }

    log.push(Entry { ..entry, event })
  }

  // What lay ahead of her is now behind her, where a skip can only have come before her first tap.
  if is_turned {
    log = log.filter(it => it.event is :skipped(_)) + log.filter(it => it.event is not :skipped(_))
  }

  edited.rewrite_log(drop_refused_skips(count, log)) catch _ { return none }

  // An old overruling may now have another match in its way.
  kept = replay(count, edited.log).matches
  matched = replay(new_positions.size, @log).matches
  prove identical(kept, edited.ride().matches) and identical(matched, @ride().matches)
  prove if is_unmoved { identical(kept, matched) }
  for i, it in matched.all {
    invariant every was in matched.all[..i] {
      any now in kept.all {
        now.odometer == was.odometer
          and now.time == was.time
          and new_positions[was.landmark] == now.landmark
      }
    }

    prove if is_unmoved {
      new_positions[it.landmark] == it.landmark and kept.find(it.landmark) == it
    }

    now = try kept.find(try new_positions[it.landmark])
    if now.odometer != it.odometer or now.time != it.time { return none }
  }

  frontier = if is_turned { 0 } else { kept.frontier() }
  edited.chosen = carry_choices(@chosen, new_positions, matched.frontier(), frontier)
  edited.rests = carry_choices(@rests, new_positions, matched.frontier(), frontier)
  edited
}

// All that didn't follow her landmarks into the journey that `under` gave, by their old positions.
pub fn Journey.dropped_in(self, edited: Journey) -> List<(Dropped, Size)> {
  spec new_positions = @new_positions_in(edited.notes, edited.odometer_unit)
  claim every was, position in new_positions {
    result.has((:skip, Size(was)))
        == (@ride().skipped.has(was)
          and not (position is some(now) and edited.ride().skipped.has(now)))
      and result.has((:choice, Size(was)))
        == (@chosen.has(Size(was)) and not (position is some(now) and edited.chosen.has(now)))
      and result.has((:rest, Size(was)))
        == (@rests.has(Size(was)) and not (position is some(now) and edited.rests.has(now)))
  }

  (skipped, still_skipped) = (@ride().skipped, edited.ride().skipped)
  var dropped = List<(Dropped, Size)>()
  for i, position in @new_positions_in(edited.notes, edited.odometer_unit) {
    was = Size(i)
    if skipped.has(was) and not (position is some(now) and still_skipped.has(now)) {
      dropped.push((:skip, was))
    }

    if @chosen.has(was) and not (position is some(now) and edited.chosen.has(now)) {
      dropped.push((:choice, was))
    }

    if @rests.has(was) and not (position is some(now) and edited.rests.has(now)) {
      dropped.push((:rest, was))
    }
  }

  dropped
}

// As with a skip, a choice goes if its landmark does, or is moved from beyond the old frontier to
// behind the new one.
fn carry_choices(
  landmarks: [Size],
  new_positions: [Size?],
  old_frontier: Int,
  frontier: Int,
) -> List<Size> {
  landmarks.filter_map(was => {
    now = try new_position(was, new_positions)
    if was >= old_frontier and now < frontier { none } else { now }
  })
}

// Where each of her landmarks is in the route of these notes.
fn Journey.new_positions_in(self, notes: Notes, odometer_unit: Unit) -> List<Size?> {
  spec were = @landmarks_in_units(notes.unit, odometer_unit)
  spec are = notes.landmarks_as_written(odometer_unit)
  claim result.size == were.size
  claim every i, it in result {
    if it is some(to) {
      to < are.size
        and is_same_place(
          were[@notes.mirror_if_reversed(i, were.size)],
          are[notes.mirror_if_reversed(to, are.size)],
        )
    }
  }

  claim if is_in_same_order(were, are) and notes.is_reversed == @notes.is_reversed {
    every i, it in result { it == i }
  }

  now = notes.landmarks_as_written(odometer_unit)
  lines = follow_lines(@landmarks_in_units(notes.unit, odometer_unit), now)
  List.filled_by(
    lines.size,
    i => lines[@notes.mirror_if_reversed(i, lines.size)].map(
      it => notes.mirror_if_reversed(it, now.size)
    ),
  )
}

// A saved ride may name a landmark that its notes don't have.
fn new_position(landmark: Size, new_positions: [Size?]) -> Size? { try new_positions.get(landmark) }

// Her own lines, at the distances that these units give them. Correcting a unit changes every
// distance, and mustn't look as if the landmarks had moved.
fn Journey.landmarks_in_units(self, notes_unit: Unit, odometer_unit: Unit) -> List<Landmark> {
  spec own = @notes.landmarks_as_written(@odometer_unit)
  claim result.size == own.size
  claim every i, it in own { result[i].name == it.name }
  claim if Notes { ..@notes, unit: notes_unit }.landmarks_as_written(odometer_unit) returns again {
    if again.map(it => it.name) == own.map(it => it.name) { result == again }
  }

  lines = @notes.landmarks_as_written(@odometer_unit)
  if notes_unit == @notes.unit and odometer_unit == @odometer_unit { return lines }
  restated = Notes { ..@notes, unit: notes_unit }.landmarks_as_written(odometer_unit)
  if names_in(restated) == names_in(lines) { restated } else { lines }
}
