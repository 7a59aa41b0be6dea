import ./helpers { marked, skipped, tapped }

fn journey() -> Journey {
  Journey {
    notes: Notes { text: "0 Mill\n5 Bridge\n9 Bridge\n12 Well\n20 Inn" },
    log: [tapped(0, 100, 0), marked(9, 120, :stopped), tapped(50, 190, 2), skipped(3)],
  }
}

fn matched_under(text: Str) -> List<Size>? {
  (try journey().under(Notes { text }, :kilometer)).ride().matches.all.map(it => it.landmark)
}

test "an entry that's refused isn't logged" {
  var changed = journey()
  expect changed.record(tapped(60, 200, 1)) fails :out_of_order
  expect changed == journey()
}

test "a correction reaches the ride, unless it clashes with another reading" {
  var changed = journey()
  changed.correct(2, 19_500)
  expect changed.ride().trip.ridden == 9_500
  expect changed.correct(1, 19_600) fails Conflict { refusal: :odometer_went_back, .. }
  expect changed.log[1] == journey().log[1]
}

test "an entry can be removed, unless a later one depends on it" {
  var changed = journey()
  expect changed.remove(0) fails Conflict { refusal: :not_started, .. }
  changed.remove(2)
  expect changed.ride().matches.all.size == 1
}

test "matches follow their landmarks when the notes are edited" {
  expect matched_under("0 Mill\n2 Ford\n5 Bridge\n9.5 Bridge\n20 Inn") == [0, 3]
  expect matched_under("0 Old mill\n5 Bridge\n9 Red bridge\n12 Well\n20 Inn") == [0, 2]
}

test "a ride doesn't carry over to notes that lose or reorder what she tapped" {
  expect matched_under("0 Mill\n12 Well") is none
  expect matched_under("0 Bridge\n9 Mill") is none
}

test "a journey reads back as it was saved" (saved: Journey) {
  expect json.try_decode<Journey>(json.encode(saved)) == saved
}

test "a match stays with its own bridge when a unit is corrected" {
  at_bridge = Journey { ..journey(), log: [tapped(0, 100, each(1, 2))] }
  notes = Notes {
    text: at_bridge.notes.text + each("", "\n25 Gate"),
    unit: each(Unit.kilometer, Unit.mile),
  }

  expect at_bridge.under(notes, each(Unit.kilometer, Unit.mile))?.log == at_bridge.log
}

test "deleting a landmark doesn't pass its match or its skip to another of that name" {
  expect matched_under("0 Mill\n5 Bridge\n12 Well\n20 Inn") is none

  notes = Notes { text: "0 Mill\n5 Spring\n9 Ford\n30 Spring" }
  not_found = Journey { notes, log: [tapped(0, 0, 0), skipped(1)] }
  expect not_found.under(Notes { text: "0 Mill\n9 Ford\n30 Spring" }, :kilometer)?.log
    == [tapped(0, 0, 0)].list()
}

test "edited notes can't make an old overruling drop another match" {
  log = [tapped(0, 0, 0), tapped(9, 50, 1), tapped(19, 90, 3), tapped(29, 120, 2, fit: :overruling)]
  overruled = Journey { notes: Notes { text: "0 Mill\n5 Ford\n9 Well\n12 Inn" }, log }
  expect overruled.under(Notes { text: "0 Mill\n4 Well\n5 Ford\n12 Inn" }, :kilometer) is none
}

// She matched the second bridge, at 9.
test "a match stays with its own bridge when the distances are edited" {
  expect matched_under("0 Mill\n5 Bridge\n14 Bridge\n16 Well\n20 Inn") == [0, 2]
  expect matched_under("0 Gate\n5 Mill\n10 Bridge\n14 Bridge\n17 Well\n25 Inn") == [1, 3]
}

type Name = bridge | spring | hut
type Gap = Int where 1 <= it <= 6

// A landmark, with its distance from the last before and after the notes are edited.
data Edited { name: Name, gap: Gap, new_gap: Gap, is_after_new_gate: Bool }

// Each line's remark says which landmark it really is.
test "however the distances are edited, a match never moves to another landmark" (
  landmarks: [Edited; 5],
) {
  var text = "", edited = "", distance = 0, new_distance = 0
  for i, it in landmarks {
    if it.is_after_new_gate { edited.add("{new_distance} Gate\n") }
    (distance, new_distance) = (distance + it.gap, new_distance + it.new_gap)
    text.add("{distance} {it.name.name}, number {i}\n")
    edited.add("{new_distance} {it.name.name}, number {i}\n")
  }

  for i in 0..landmarks.size {
    saved = Journey { notes: Notes { text }, log: [tapped(0, 0, i)] }
    if saved.under(Notes { text: edited }, :kilometer) is some(kept) {
      expect kept.ride().matches.all.map(it => kept.route().landmarks[it.landmark].remark)
        == ["number {i}"]
    } else {
      expect landmarks.any(it => it.is_after_new_gate)
      expect landmarks.count(it => it.name == landmarks[i].name) > 1
    }
  }
}

test "a match isn't guessed at when its namesakes and their distances both change" {
  expect matched_under("0 Mill\n5 Bridge\n7 Bridge\n9 Bridge\n12 Well\n20 Inn") == [0, 3]
  expect matched_under("0 Gate\n5 Mill\n10 Bridge\n17 Well\n25 Inn") is none
  expect matched_under("0 Mill\n9 Bridge\n12 Well\n15 Bridge\n22 Inn") is none
}

test "a match stays with its own line when one namesake is deleted and another added" {
  expect matched_under("0 Mill\n9 Bridge\n12 Well\n15 Bridge\n20 Inn") == [0, 1]
  expect matched_under("0 Mill\n9 Bridge\n11 Bridge\n12 Well\n20 Inn") == [0, 1]
}

test "the second bridge is still the second when every distance moves by the gap between them" {
  expect matched_under("4 Mill\n9 Bridge\n13 Bridge\n16 Well\n24 Inn") == [0, 2]
}

test "of two lines at one distance, a skip stays with the one that reads the same" {
  notes = Notes { text: "0 Mill\n9 Spring, left\n9 Spring, right\n9 Spring, right" }
  kept = [1, 2, 3].map(
    it => Journey { notes, log: [skipped(Size(it))] }.under(
      Notes { text: "0 Mill\n9 Spring, right" },
      :kilometer,
    )?.log.size
  )
  expect kept == [0, 1, 1]
}

// She skipped the well, and has since been told that it was before the second bridge.
test "a ride carries over when a skipped landmark is moved behind a match" {
  expect matched_under("0 Mill\n5 Bridge\n7 Well\n9 Bridge\n20 Inn") == [0, 3]
}

type Seen = tapped | skipped | missed

fn notes_in_order(order: [Int]) -> Notes {
  Notes { text: List.filled_by(order.size, i => "{i} Place {order[i]}").join("\n") }
}

test "wherever a landmark that she hasn't tapped is moved, her matches are kept" (day: [Seen; 5]) {
  var log = List<Entry>()
  for i, seen in day {
    if seen is :tapped {
      log.push(tapped(i, i, i))
    } else if seen is :skipped {
      log.push(skipped(i))
    }
  }

  saved = Journey { notes: notes_in_order([0, 1, 2, 3, 4]), log }
  for moved in 0..5 {
    if day[moved] is :tapped { continue }
    for to in 0..5 {
      var order = [0, 1, 2, 3, 4].filter(it => it != moved)
      order.insert(to, moved)
      ride = saved.under(notes_in_order(order), :kilometer).map(it => it.ride())
      expect ride?.matches.all.map(it => order[it.landmark])
        == saved.ride().matches.all.map(it => Int(it.landmark))
      if day[moved] is :skipped and ride is some(kept) and to >= kept.matches.frontier() {
        expect kept.skipped.has(to)
      }
    }
  }
}

test "a match isn't guessed at when its landmark moves and gains a namesake" {
  saved = Journey { notes: Notes { text: "0 Mill\n9 Bridge" }, log: [tapped(0, 0, 1)] }
  expect saved.under(Notes { text: "5 Mill\n10 Bridge\n14 Bridge" }, :kilometer) is none
  expect saved.under(Notes { text: "0 Mill\n5 Bridge\n9 Bridge" }, :kilometer)?.log
    == [tapped(0, 0, 2)].list()
}

type Tenths = Int where 0 <= it <= 200
type OnTheWay = nothing | reading | side_trip(Tenths) | reset(Tenths)

// Her odometer counts a fifth more as far as the bridge, so the cairn is expected 12 km after it.
// The longer leg that follows has no say in that.
test "however a tap after a detour is corrected, all that the notes didn't expect is detour" (
  on_the_way: OnTheWay,
  corrections: [Tenths; 3],
) {
  var log = [tapped(0, 0, 0), tapped(60, 120, 1)].list(), halfway = 180, marked_detour = 0
  match on_the_way {
    :nothing => {}
    :reading => log.push(marked(90, 180, :riding))
    :side_trip(length) => {
      log.extend([marked(90, 180, :left_route), marked(120, 180 + length, :rejoined)])
      (halfway, marked_detour) = (180 + length, length)
    }
    :reset(to) => {
      log.extend([marked(90, 180, :before_reset), Entry { time: 0, event: :reset(to * 100) }])
      halfway = to
    }
  }

  position = log.size
  log.extend([
    tapped(200, halfway + 110, 2, fit: :after_detour(5_000)),
    tapped(400, halfway + 500, 3),
  ])
  var changed = Journey { notes: Notes { text: "0 Mill\n10 Bridge\n20 Cairn\n45 Well" }, log }
  for past_halfway in corrections {
    changed.correct(position, Reading((halfway + past_halfway) * 100))
    expect changed.ride().trip.detours == (marked_detour + max(0, past_halfway - 60)) * 100
    expect changed.ride().matches.find(2)?.totals.on_route == (180 + min(60, past_halfway)) * 100
  }
}

test "a tap after a detour can be corrected once it's the first, or to the highest reading" {
  late = tapped(90, 10, 1, fit: :after_detour(5_000))
  var changed = Journey { ..journey(), log: [late] }
  changed.correct(0, 7_000)
  expect (changed.ride().trip.odometer, changed.ride().trip.detours) == (7_000, 0)

  // She was already past the bridge at the reset, so it was expected at less than nothing.
  changed.log = [
    tapped(0, 0, 0),
    marked(60, 90, :before_reset),
    Entry { time: 0, event: :reset(0) },
    late,
  ]
  changed.correct(3, 999_999_999)
  expect changed.ride().trip.totals.on_route == 5_000
}

test "two wrong turns with no tap between them are removed latest first" {
  var changed = Journey {
    ..journey(),
    log: [
      tapped(0, 0, 0),
      marked(10, 20, :turned_round),
      marked(20, 30, :rejoined),
      marked(30, 50, :turned_round),
      marked(40, 60, :rejoined),
    ],
  }

  expect changed.remove(each(1, 2, 3)) fails Conflict { .. }
  for position in reverse 1..=4 { changed.remove(position) }
  expect changed.log.size == 1
}

test "a choice of where to sleep follows its landmark as a skip does, and so does its rest" {
  (text, place) = each(
    ("0 Mill\n5 Bridge\n9 Bridge\n10 Gate\n12 Well\n20 Inn", [4].list()),
    ("0 Mill\n5 Bridge\n9 Bridge\n12 Deep well\n20 Inn", [3].list()),
    ("0 Mill\n5 Bridge\n9 Bridge\n20 Inn", List<Int>()),
    ("0 Mill\n2 Well\n5 Bridge\n9 Bridge\n20 Inn", List<Int>()),
  )
  edited = Journey { ..journey(), chosen: [3], rests: [3] }.under(Notes { text }, :kilometer)
    else panic("her matches are kept")
  expect edited.chosen.map(it => Int(it)) == place and edited.rests == edited.chosen
  expect edited.ride().skipped == Set.of(place)
}

test "a choice is kept at the landmark that she has reached" {
  notes = Notes { text: "0 Mill\n2 Ford\n5 Bridge\n9 Bridge" }
  expect Journey { ..journey(), chosen: [2] }.under(notes, :kilometer)?.chosen == [3]
}

test "edited notes keep a rest where she is, and give none to another choice" {
  notes = Notes { text: "0 Mill\n2 Ford\n5 Bridge\n9 Bridge\n12 Well\n20 Inn" }
  expect Journey { ..journey(), chosen: [2, 4], rests: [2] }.under(notes, :kilometer)?.rests == [3]
}

test "a rest needs a choice of where to sleep, and is taken back with it" {
  var changed = Journey { ..journey(), chosen: [2, 4] }
  for landmark in [2, 3, 4] { changed.choose_rest(Size(landmark), true) }
  expect changed.rests == [2, 4]
  changed.choose(4, false)
  changed.choose(4, true)
  expect changed.rests == [2]
  changed.choose_rest(2, false)
  expect changed == Journey { ..journey(), chosen: [2, 4] }
}
