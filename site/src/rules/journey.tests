import ./helpers { journey_to_second_bridge, marked, tapped }

test "an entry that's refused isn't logged" {
  var changed = journey_to_second_bridge()
  expect changed.record(tapped(60, 200, 1)) fails :out_of_order
  expect changed == journey_to_second_bridge()
}

test "a correction reaches the ride, unless it clashes with another reading" {
  var changed = journey_to_second_bridge()
  changed.correct(2, 19_500)
  expect changed.ride().trip.ridden == 9_500
  expect changed.correct(1, 19_600) fails Conflict { refusal: :odometer_went_back, .. }
  expect changed.log[1] == journey_to_second_bridge().log[1]
}

test "an entry can be removed, unless a later one depends on it" {
  var changed = journey_to_second_bridge()
  expect changed.remove(0) fails Conflict { refusal: :not_started, .. }
  changed.remove(2)
  expect changed.ride().matches.all.size == 1
}

test "a journey reads back as it was saved" (saved: Journey) {
  expect json.try_decode<Journey>(json.encode(saved)) == saved
}

type Tenths = Int where 0 <= it <= 200
type OnTheWay = nothing | reading | side_trip(Tenths) | reset(Tenths)

// Her odometer counts a fifth more as far as the bridge, so the cairn is expected 12 km after it.
// The longer leg that follows has no say in that.
test "however a tap after a detour is corrected, all that the notes didn't expect is detour" (
  on_the_way: OnTheWay,
  corrections: [Tenths; 3],
) {
  var log = [tapped(0, 0, 0), tapped(60, 120, 1)].list(), halfway = 180, marked_detour = 0
  match on_the_way {
    :nothing => {}
    :reading => log.push(marked(90, 180, :riding))
    :side_trip(length) => {
      log.extend([marked(90, 180, :left_route), marked(120, 180 + length, :rejoined)])
      (halfway, marked_detour) = (180 + length, length)
    }
    :reset(to) => {
      log.extend([marked(90, 180, :before_reset), Entry { time: 0, event: :reset(to * 100) }])
      halfway = to
    }
  }

  position = log.size
  log.extend([
    tapped(200, halfway + 110, 2, fit: :after_detour(5_000)),
    tapped(400, halfway + 500, 3),
  ])
  var changed = Journey { notes: Notes { text: "0 Mill\n10 Bridge\n20 Cairn\n45 Well" }, log }
  for past_halfway in corrections {
    changed.correct(position, Reading((halfway + past_halfway) * 100))
    expect changed.ride().trip.detours == (marked_detour + max(0, past_halfway - 60)) * 100
    expect changed.ride().matches.find(2)?.totals.on_route == (180 + min(60, past_halfway)) * 100
  }
}

test "a tap after a detour can be corrected once it's the first, or to the highest reading" {
  late = tapped(90, 10, 1, fit: :after_detour(5_000))
  var changed = Journey { ..journey_to_second_bridge(), log: [late] }
  changed.correct(0, 7_000)
  expect (changed.ride().trip.odometer, changed.ride().trip.detours) == (7_000, 0)

  // She was already past the bridge at the reset, so it was expected at less than nothing.
  changed.log = [
    tapped(0, 0, 0),
    marked(60, 90, :before_reset),
    Entry { time: 0, event: :reset(0) },
    late,
  ]
  changed.correct(3, 999_999_999)
  expect changed.ride().trip.totals.on_route == 5_000
}

test "two wrong turns with no tap between them are removed latest first" {
  var changed = Journey {
    ..journey_to_second_bridge(),
    log: [
      tapped(0, 0, 0),
      marked(10, 20, :turned_round),
      marked(20, 30, :rejoined),
      marked(30, 50, :turned_round),
      marked(40, 60, :rejoined),
    ],
  }

  expect changed.remove(each(1, 2, 3)) fails Conflict { .. }
  for position in reverse 1..=4 { changed.remove(position) }
  expect changed.log.size == 1
}

test "a rest needs a choice of where to sleep, and is taken back with it" {
  var changed = Journey { ..journey_to_second_bridge(), chosen: [2, 4] }
  for landmark in [2, 3, 4] { changed.choose_rest(Size(landmark), true) }
  expect changed.rests == [2, 4]
  changed.choose(4, false)
  changed.choose(4, true)
  expect changed.rests == [2]
  changed.choose_rest(2, false)
  expect changed == Journey { ..journey_to_second_bridge(), chosen: [2, 4] }
}
