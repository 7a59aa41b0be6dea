// Carries a ride over to edited notes. The log, her choices and her rests know each landmark by its
// position in the route, so each has to follow its landmark to a new one.
import ./edits { follow_lines, is_in_same_order, is_same_place, names_in }
import ./entry { Entry }
import ./journey { Journey }
import ./matches { Matches }
import ./notes { Notes }
import ./ride { Ride, is_sound, replay, replayed }
import ./route { Landmark }
import ./units { Unit }

// What she can lose by an edit, and still keep her ride.
pub type Droppable = skip | choice | rest

// `landmark` is a position in the old route.
pub data Dropped { what: Droppable, landmark: Size }

// Only `carry_over` makes one, so a report is always of its own journey.
pub type CarriedOver { pub readonly journey: Journey, pub readonly dropped: List<Dropped> }

// The same ride under edited notes, or none if they've lost or reordered a landmark that she
// tapped.
pub fn carry_over(saved: Journey, notes: Notes, odometer_unit: Unit) -> CarriedOver? {
  spec were = landmarks_in_units(saved, notes.unit, odometer_unit)
  spec are = notes.landmarks_as_written(odometer_unit)
  spec is_same_way = notes.is_reversed == saved.notes.is_reversed
  claim if result?.journey is some(edited) {
    edited.notes == notes
      and edited.odometer_unit == odometer_unit
      and is_sound(Ride(edited.route().landmarks.size), edited.log)
  }

  // Every entry is kept, with its time and its reading, but for the skip of a landmark that's gone
  // or is now behind a match. If the notes are turned round, the skips come first, and so are kept.
  claim if result?.journey is some(edited) {
    positions = follow_landmarks(saved, notes, odometer_unit)
    moved = saved.log.filter_map(it => carried(it, positions))
    ordered = if is_same_way {
      moved
    } else {
      moved.filter(it => it.event is :skipped(_)) + moved.filter(it => it.event is not :skipped(_))
    }

    edited.log == without_refused_skips(Ride(are.size), ordered)
      and saved.log.all(it => carried(it, positions) is not none or it.event is :skipped(_))
  }

  // Notes that differ only in their distances, details or units always keep the whole log.
  claim if is_in_same_order(were, are) and is_same_way {
    if is_sound(Ride(saved.route().landmarks.size), saved.log) {
      result is not none and result?.journey.log == saved.log
    }
  }

  // No match is lost, or moves to another place.
  claim if result?.journey is some(edited) {
    every was in saved.ride().matches.all {
      any now in edited.ride().matches.all {
        now.odometer == was.odometer
          and now.time == was.time
          and is_same_place(
            were[saved.notes.mirror_if_reversed(was.landmark, were.size)],
            are[notes.mirror_if_reversed(now.landmark, are.size)],
          )
      }
    }
  }

  // A choice or a rest only ever follows its own landmark.
  claim if result?.journey is some(edited) {
    positions = follow_landmarks(saved, notes, odometer_unit)
    edited.chosen.all(now => saved.chosen.any(was => new_position(was, positions) == now))
      and edited.rests.all(now => saved.rests.any(was => new_position(was, positions) == now))
  }

  claim if result is some(it) {
    lists_all_dropped(it.dropped, saved, it.journey, follow_landmarks(saved, notes, odometer_unit))
  }

  new_positions = follow_landmarks(saved, notes, odometer_unit)
  is_turned = notes.is_reversed != saved.notes.is_reversed
  var edited = Journey { notes, odometer_unit }
  count = edited.route().landmarks.size

  renumbered = try renumber_log(saved.log, new_positions)
  log = if is_turned { skips_first(renumbered) } else { renumbered }
  spec is_unmoved =
    is_in_same_order(were, are) and not is_turned and is_sound(Ride(new_positions.size), saved.log)
  prove if is_unmoved { log == saved.log }
  edited.rewrite_log(drop_refused_skips(count, log)) catch _ { return none }

  // An old overruling may now have another match in its way.
  (before, after) = (replay(new_positions.size, saved.log), replay(count, edited.log))
  prove identical(after, edited.ride()) and identical(before, saved.ride())
  prove if is_unmoved { identical(after, before) }
  if not keeps_matches(before.matches, after.matches, new_positions) { return none }

  // Turning the notes round puts all that lay ahead behind her, and that drops nothing.
  frontier = if is_turned { 0 } else { after.matches.frontier() }
  edited.chosen = carry_choices(saved.chosen, new_positions, before.matches.frontier(), frontier)
  edited.rests = carry_choices(saved.rests, new_positions, before.matches.frontier(), frontier)
  CarriedOver { dropped: find_dropped(saved, edited, new_positions), journey: edited }
}

// Where each of her landmarks is in the route of these notes.
fn follow_landmarks(saved: Journey, notes: Notes, odometer_unit: Unit) -> List<Size?> {
  spec were = landmarks_in_units(saved, notes.unit, odometer_unit)
  spec are = notes.landmarks_as_written(odometer_unit)
  claim result.size == were.size
  claim every i, it in result {
    if it is some(to) {
      to < are.size
        and is_same_place(
          were[saved.notes.mirror_if_reversed(i, were.size)],
          are[notes.mirror_if_reversed(to, are.size)],
        )
    }
  }

  claim if is_in_same_order(were, are) and notes.is_reversed == saved.notes.is_reversed {
    every i, it in result { it == i }
  }

  now = notes.landmarks_as_written(odometer_unit)
  new_lines = follow_lines(landmarks_in_units(saved, notes.unit, odometer_unit), now)
  List.filled_by(new_lines.size, i => {
    line = saved.notes.mirror_if_reversed(i, new_lines.size)
    new_lines[line].map(it => notes.mirror_if_reversed(it, now.size))
  })
}

// Her own landmarks as they're written, at the distances that these units give them. Correcting a
// unit changes every distance, and mustn't look as if the landmarks had moved.
fn landmarks_in_units(saved: Journey, notes_unit: Unit, odometer_unit: Unit) -> List<Landmark> {
  spec own = saved.notes.landmarks_as_written(saved.odometer_unit)
  claim result.size == own.size
  claim every i, it in own { result[i].name == it.name }
  claim if Notes { ..saved.notes, unit: notes_unit }.landmarks_as_written(
    odometer_unit
  ) returns again {
    if again.map(it => it.name) == own.map(it => it.name) { result == again }
  }

  as_saved = saved.notes.landmarks_as_written(saved.odometer_unit)
  if notes_unit == saved.notes.unit and odometer_unit == saved.odometer_unit { return as_saved }
  restated = Notes { ..saved.notes, unit: notes_unit }.landmarks_as_written(odometer_unit)
  if names_in(restated) == names_in(as_saved) { restated } else { as_saved }
}

// A saved ride may name a landmark that its notes don't have.
fn new_position(landmark: Size, new_positions: [Size?]) -> Size? { try new_positions.get(landmark) }

// The entry as it's logged under edited notes, or none if they've lost its landmark.
spec fn carried(entry: Entry, new_positions: [Size?]) -> Entry? {
  match entry.event {
    :read(reading, :landmark(index, fit)) => Entry {
      time: entry.time,
      event: :read(reading, :landmark(try new_position(index, new_positions), fit)),
    }
    :skipped(index) => Entry {
      time: entry.time,
      event: :skipped(try new_position(index, new_positions)),
    }
    else => entry
  }
}

// The skip of a landmark that's gone is left out. If one that she tapped is gone, there's no log.
fn renumber_log(log: [Entry], new_positions: [Size?]) -> List<Entry>? {
  claim (result is not none)
    == log.all(it => carried(it, new_positions) is not none or it.event is :skipped(_))
  claim if result is some(found) { found == log.filter_map(it => carried(it, new_positions)) }

  var renumbered = List<Entry>()
  for entry in log {
    event = match entry.event {
      :read(reading, :landmark(index, fit)) =>
        :read(reading, :landmark(try new_position(index, new_positions), fit))
      :skipped(index) => :skipped(new_position(index, new_positions) else continue)
      else => entry.event
    }

    renumbered.push(Entry { ..entry, event })
  }

  renumbered
}

// What lay ahead of her is now behind her, where a skip can only have come before her first tap.
fn skips_first(log: [Entry]) -> List<Entry> {
  log.filter(it => it.event is :skipped(_)) + log.filter(it => it.event is not :skipped(_))
}

// The log without each skip that the ride refuses when it comes to it.
spec fn without_refused_skips(start: Ride, log: [Entry]) -> [Entry] {
  claim if is_sound(start, log) { result == log }

  last = log.last() else return []
  earlier = log[..log.size - 1]
  is_dropped = last.event is :skipped(_)
    and replayed(start, earlier) is some(ride)
    and ride.refusal_of(last) is not none
  without_refused_skips(start, earlier) + if is_dropped { [] } else { [last] }
}

// A landmark that has been moved behind a match can't have been skipped after it.
fn drop_refused_skips(landmark_count: Size, log: [Entry]) -> List<Entry> {
  spec start = Ride(landmark_count)
  claim result == without_refused_skips(start, log)

  var ride = Ride(landmark_count), kept = List<Entry>()
  for i, entry in log {
    invariant replayed(start, log[..i]) is some(so_far) and identical(ride, so_far)

    ride.record(entry) catch _ {
      if entry.event is :skipped(_) { continue }
    }

    kept.push(entry)
  }

  kept
}

// Whether each match is at its landmark's new position, with its reading and its time.
fn keeps_matches(before: Matches, after: Matches, new_positions: [Size?]) -> Bool {
  claim result == every was in before.all {
    any now in after.all {
      now.odometer == was.odometer
        and now.time == was.time
        and new_position(was.landmark, new_positions) == now.landmark
    }
  }

  before.all.all(was => {
    new_position(was.landmark, new_positions) is some(position)
      and after.find(position) is some(now)
      and now.odometer == was.odometer
      and now.time == was.time
  })
}

// As with a skip, a choice goes if its landmark does, or is moved from beyond the old frontier to
// behind the new one.
fn carry_choices(
  landmarks: [Size],
  new_positions: [Size?],
  old_frontier: Int,
  frontier: Int,
) -> List<Size> {
  landmarks.filter_map(was => {
    now = try new_position(was, new_positions)
    if was >= old_frontier and now < frontier { none } else { now }
  })
}

// The report has exactly the skips, choices and rests that didn't follow their landmarks.
spec fn lists_all_dropped(
  dropped: [Dropped],
  saved: Journey,
  edited: Journey,
  new_positions: [Size?],
) -> Bool {
  every was, position in new_positions {
    every what: Droppable {
      dropped.has(Dropped { what, landmark: Size(was) })
        == (is_marked(saved, what, Size(was))
          and not (position is some(now) and is_marked(edited, what, now)))
    }
  }
}

spec fn is_marked(journey: Journey, what: Droppable, landmark: Size) -> Bool {
  match what {
    :skip => journey.ride().skipped.has(landmark)
    :choice => journey.chosen.has(landmark)
    :rest => journey.rests.has(landmark)
  }
}

fn find_dropped(saved: Journey, edited: Journey, new_positions: [Size?]) -> List<Dropped> {
  claim lists_all_dropped(result, saved, edited, new_positions)

  (before, after) = (marks_of(saved), marks_of(edited))
  var dropped = List<Dropped>()
  for was, position in new_positions {
    invariant lists_all_dropped(dropped, saved, edited, new_positions[..was])
    invariant dropped.all(it => it.landmark < was)

    lost = Droppable.all.filter(what => {
      before.has(what, was) and not (position is some(now) and after.has(what, now))
    })

    dropped.extend(lost.map(what => Dropped { what, landmark: was }))
  }

  dropped
}

// Her skips take a replay to find, so they're found once.
data Marks { skipped: Set<Int>, chosen: List<Size>, rests: List<Size> }

fn marks_of(journey: Journey) -> Marks {
  Marks { skipped: journey.ride().skipped, chosen: journey.chosen, rests: journey.rests }
}

fn Marks.has(self, what: Droppable, landmark: Size) -> Bool {
  match what {
    :skip => @skipped.has(landmark)
    :choice => @chosen.has(landmark)
    :rest => @rests.has(landmark)
  }
}
