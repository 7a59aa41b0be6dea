import ./entry { Entry }
import ./helpers { hill_legs, hill_route, marked, ride_of, rode_on, route_of, tapped }
import ./legs { legs_of }
import ./notes { Notes }

// Uphill, level and downhill, in tenths of a km/h.
fn speeds(log: [Entry]) -> List<Int> {
  pace = learn_pace(hill_legs(log), hill_route(), :kilometer)
  Slope.all.map(slope => (pace.on(slope).distance_an_hour() + 50) / 100)
}

test "before any leg is timed, the usual speeds are used, in the odometer's unit" {
  expect speeds([]) == [80, 150, 240]
  expect learn_pace([], hill_route(), :mile).on(:level).distance_an_hour() == 9_321
}

test "each slope gets its own speed" {
  log = [tapped(0, 0, 0), tapped(200, 200, 2), tapped(220, 300, 3), tapped(250, 400, 4)]
  expect speeds(log) == [60, 200, 300]
}

test "a leg that climbs and descends shares its time between the two" {
  // The first leg climbs at 5 km/h. That leaves 15 of the second's 135 minutes for its descent.
  found = speeds([tapped(0, 0, 0), tapped(120, 100, 1), tapped(255, 300, 3)])
  expect (found[0], found[2]) == (50, 400)
}

test "a slow climb slows the guesses, and a fast descent doesn't quicken them" {
  expect speeds([tapped(0, 0, 0), tapped(150, 100, 1)]) == [40, 75, 120]
  expect speeds([tapped(0, 0, 2), tapped(12, 100, 3)]) == [80, 150, 500]
}

test "a marked stop doesn't slow her pace" {
  log = [tapped(0, 0, 0), marked(20, 40, :stopped), rode_on(140), tapped(180, 100, 1)]
  expect speeds(log) == [100, 150, 240]
}

// The 8 km before the stop took an hour, and nothing says so once the stop has gone from the log.
test "a Ride on that has lost its Stop doesn't quicken her pace" {
  expect speeds([tapped(0, 0, 0), rode_on(120), tapped(135, 100, 1)]) == [80, 150, 240]
}

test "a leg with a detour, an unmarked night or a late tap isn't timed" {
  detour = [tapped(0, 0, 0), marked(20, 40, :left_route), marked(50, 60, :rejoined)]
  expect speeds(detour + [tapped(90, 120, 1)]) == [80, 150, 240]
  expect speeds([tapped(0, 0, 0), tapped(each(1, 600), 100, 1)]) == [80, 150, 240]
}

test "a descent whose time is lost in a climb's isn't taken to be instant" {
  expect speeds([tapped(0, 0, 0), tapped(120, 100, 1), tapped(235, 300, 3)])[2] == 600
}

table Pause | minutes: Int {
  short     | 40
  long      | 480
  too_long  | 481
  night     | 780
}

// How she spends the time between two landmarks, which are 30 km apart by her odometer.
type Stretch =
  | straight(Pause)
  | read_halfway(Pause, Pause)
  | read_before_leaving(Pause, Pause)
  | stop_halfway(Pause, stop: Pause, Pause)

test "a leg is timed unless she moved across more than 8 unmarked hours, and is always measured" (
  stretches: [Stretch; 7],
) {
  var log = [tapped(0, 0, 0)].list(), minutes = 0, expected = List<Int?>()
  for i, stretch in stretches {
    start = i * 300
    spells: List<Pause> = match stretch {
      :straight(only) => [only]
      :read_halfway(first, second) => {
        minutes += first.minutes
        log.push(marked(minutes, start + 150, :riding))
        [first, second]
      }
      :read_before_leaving(wait, only) => {
        minutes += wait.minutes
        log.push(marked(minutes, start, :riding))
        [only]
      }
      :stop_halfway(first, stop, second) => {
        log.push(marked(minutes + first.minutes, start + 150, :stopped))
        minutes += first.minutes + stop.minutes
        log.push(rode_on(minutes))
        [first, second]
      }
    }

    minutes += spells[spells.size - 1].minutes
    log.push(tapped(minutes, start + 300, i + 1))
    is_timed = spells.all(it => it is :short | :long)
    expected.push(if is_timed { spells.sum(it => it.minutes * 60) } else { none })
  }

  route = route_of("0 A\n30 B\n60 C\n90 D\n120 E\n150 F\n180 G\n210 H")
  legs = legs_of(route, ride_of(log).matches)
  expect legs.map(it => if it.is_timed { some(it.seconds) } else { none }) == expected
  expect legs.all(it => it.is_measured and it.ridden == 30_000)
}

table Length | tenths: Int {
  absent     | 0
  under_one  | 9
  one        | 10
  half       | 95
  long       | 190
}

// Its lengths go uphill, on the level and downhill. One that takes over 8 hours isn't timed.
data DrawnLeg { lengths: [Length; 3], minutes: Minutes }
type Minutes = Int where 1 <= it <= 500

test "a slope is a guess, and no faster than usual, until it's half and 1 unit of a timed leg" (
  day: [DrawnLeg; 3],
  unit: Unit,
) {
  var text = "0 Start\n", log = [tapped(0, 0, 0)].list(), minutes = 0, tenths = 0
  var is_shown = [false; 3]
  for i, leg in day {
    for slope in Slope.all {
      tenths += leg.lengths[Int(slope)].tenths
      text.add("{tenths / 10}.{tenths % 10} Cairn, {slope.name}\n")
    }

    minutes += leg.minutes
    log.push(tapped(minutes, tenths, 3 * i + 3))
    route = Notes { text, unit }.read(unit).route
    legs = legs_of(route, ride_of(log, landmark_count: 10).matches)
    pace = learn_pace(legs, route, unit)
    for at, slope in Slope.all {
      (part, whole) = (leg.lengths[at].tenths, leg.lengths.sum(it => it.tenths))
      if legs[i].is_timed and part >= 10 and 2 * part >= whole { is_shown[at] = true }
      expect is_shown[at] or pace.on(slope).speed <= learn_pace([], route, unit).on(slope).speed
      expect pace.on(slope).is_learned == is_shown[at]
    }
  }
}

test "the lesser part of a slow leg is as slow as it seems, though it's still a guess" {
  route = route_of("0 Foot\n16 Pass, up\n22 Ford, down")
  legs = legs_of(route, ride_of([tapped(0, 0, 0), tapped(270, 220, 2)]).matches)
  down = learn_pace(legs, route, :kilometer).on(:down)
  expect (down.distance_an_hour(), down.is_learned) == (12_000, false)
}

test "both halves of a leg are learned, though its miles don't halve exactly in kilometers" {
  route = route_of("0 mi Foot\n5 mi Pass, up\n10 mi Ford, down")
  legs = legs_of(route, ride_of([tapped(0, 0, 0), tapped(60, 161, 2)]).matches)
  pace = learn_pace(legs, route, :kilometer)
  expect pace.on(:up).is_learned and pace.on(:down).is_learned
}
