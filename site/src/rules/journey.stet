// All that's saved about a ride: the notes as they were typed, the log, and where she'll sleep. The
// rest is worked out from those, so that a correction to any of them reaches every estimate.
import json { Json }
import ./entry { Entry }
import ./forecast { distances_ahead }
import ./legs { legs_of }
import ./notes { Notes }
import ./ride { Refusal, Ride, is_sound, replay, replayed }
import ./route { Route }
import ./scale { learn_scale }
import ./units { Reading, Unit }

pub data Journey {
  notes: Notes,
  odometer_unit: Unit = :kilometer,
  log: List<Entry> = [],
  // The landmarks at which she has chosen to sleep.
  chosen: List<Size> = [],
  // Those of them at which she'll also rest a day.
  rests: List<Size> = [],
}

pub Journey is Json

// The change would leave a later entry making no sense, for this reason.
pub data Conflict { entry: Entry, refusal: Refusal }

pub fn Journey.route(self) -> Route { @notes.read(@odometer_unit).route }

pub fn Journey.ride(self) -> Ride {
  claim replayed(Ride(@route().landmarks.size), @log) is some(ride) and identical(result, ride)
  claim result.landmark_count == @route().landmarks.size

  replay(@route().landmarks.size, @log)
}

// An entry is logged exactly when the ride accepts it, and then does just what `Ride.record` does.
pub fn Journey.record(edit self, entry: Entry) {
  spec before = (old self).ride()
  claim succeeds == (before.refusal_of(entry) is none)
  claim identical(
    self,
    if fails { old self } else { Journey { ..old self, log: old @log + [entry] } },
  )
  claim if succeeds {
    before.after(entry) is some(next) and identical(@ride(), next)
  }

  if @ride().refusal_of(entry) is some(refusal) { fail refusal }
  @log.push(entry)
}

// Chooses to sleep at a landmark, or takes back that choice and its rest.
pub fn Journey.choose(edit self, landmark: Size, is_chosen: Bool) {
  claim every it: Size {
    @chosen.has(it) == if it == landmark { is_chosen } else { (old @chosen).has(it) }
  }

  claim every it: Size {
    @rests.has(it) == ((old @rests).has(it) and (is_chosen or it != landmark))
  }

  // That changes no match or distance, and nothing that her scale or her pace is learned from.
  claim identical(self, Journey { ..old self, chosen: @chosen, rests: @rests })
  claim identical(@route(), (old self).route()) and identical(@ride(), (old self).ride())

  @chosen.retain(it => it != landmark)
  if is_chosen { @chosen.push(landmark) } else { @rests.retain(it => it != landmark) }
}

// Chooses to rest a day at a landmark where she has chosen to sleep, or takes that rest back.
pub fn Journey.choose_rest(edit self, landmark: Size, has_rest: Bool) {
  claim every it: Size {
    @rests.has(it)
      == if it == landmark { has_rest and @chosen.has(it) } else { (old @rests).has(it) }
  }

  // That changes no match or distance, and nothing that her scale or her pace is learned from.
  claim identical(self, Journey { ..old self, rests: @rests })
  claim identical(@route(), (old self).route()) and identical(@ride(), (old self).ride())

  @rests.retain(it => it != landmark)
  if has_rest and @chosen.has(landmark) { @rests.push(landmark) }
}

spec fn corrected(journey: Journey, position: Size, reading: Reading) -> Entry {
  entry = journey.log[position]
  match entry.event {
    :read(_, :landmark(index, :after_detour(_))) => Entry {
      time: entry.time,
      event: :read(
        reading,
        :landmark(index, :after_detour(journey.excess(position, index, reading))),
      ),
    }
    :read(_, mark) => Entry { time: entry.time, event: :read(reading, mark) }
    :reset(_) => Entry { time: entry.time, event: :reset(reading) }
    :blind_reset(_) => Entry { time: entry.time, event: :blind_reset(reading) }
    else => entry
  }
}

// How far a reading is beyond the landmark's forecast, as the log before `position` gives that.
// There's no forecast if she has removed every earlier tap.
fn Journey.excess(self, position: Size, landmark: Size, reading: Reading) -> Size {
  route = @route()
  ride = replay(route.landmarks.size, @log[..position])
  ahead = distances_ahead(route, ride, learn_scale(legs_of(route, ride.matches)))
  expected = ahead.first_where(it => it.landmark == landmark) else return 0
  ride.trip.excess(reading, expected.odometer)
}

// Changes that one reading, unless the ride would then refuse an entry. If it's of a tap after a
// detour, the detour becomes its excess. Nothing else changes.
pub fn Journey.correct(edit self, position: Size, reading: Reading) {
  require position < @log.size
  spec wanted =
    old @log[..position] + [corrected(old self, position, reading)] + old @log[position + 1..]
  claim succeeds == is_sound(Ride(old @route().landmarks.size), wanted)
  claim if fails { identical(self, old self) } else { @log == wanted }
  claim @notes == old @notes and @odometer_unit == old @odometer_unit

  var log = @log
  match edit log[position].event {
    :read(old_reading, :landmark(index, :after_detour(length))) => {
      old_reading = reading
      length = @excess(position, index, reading)
    }
    :read(old_reading, _) | :reset(old_reading) | :blind_reset(old_reading) => old_reading = reading
    else => {}
  }

  @rewrite_log(log)
}

// The entries after this position, once the one there has gone.
spec fn left_after(log: [Entry], position: Int) -> [Entry] {
  if log[position].event is :read(_, :before_reset)
      and log.get(position + 1) is some(next)
      and next.event is :reset(reading) {
    return [Entry { time: next.time, event: :blind_reset(reading) }] + log[position + 2..]
  }

  log[position + 1..]
}

// Removes that one entry, unless the ride would then refuse another. Nothing else changes, except
// that a reset becomes blind if it loses the reading before it.
pub fn Journey.remove(edit self, position: Size) {
  require position < @log.size
  spec wanted = old @log[..position] + left_after(old @log, position)
  claim succeeds == is_sound(Ride(old @route().landmarks.size), wanted)
  claim if fails { identical(self, old self) } else { @log == wanted }
  claim @notes == old @notes and @odometer_unit == old @odometer_unit

  var later: List<Entry> = @log[position + 1..]
  if @log[position].event is :read(_, :before_reset) and later.first()?.event is some(:reset(to)) {
    later[0].event = :blind_reset(to)
  }

  @rewrite_log(@log[..position] + later)
}

// Replaces the whole log, unless the ride would refuse one of the new entries.
pub fn Journey.rewrite_log(edit self, take log: List<Entry>) {
  spec start = Ride(old @route().landmarks.size)
  claim succeeds == is_sound(start, log)
  claim identical(self, if fails { old self } else { Journey { ..old self, log } })

  var ride = Ride(@route().landmarks.size)
  for i, entry in log {
    invariant is_sound(start, log[..i])
    invariant replayed(start, log[..i]) is some(so_far) and identical(ride, so_far)

    ride.record(entry) catch refusal { fail Conflict { entry, refusal } }
  }

  @log = log
}
