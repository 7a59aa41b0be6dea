import ./entry { Entry }
import ./helpers { hill_forecast, hill_route, marked, ride_of, route_of, tapped }

// She matched the pass at 100.0, and it's now an hour later.
fn doubt(tenths: Int, mark: Mark, since: [Entry] = []) -> Doubt? {
  ride = ride_of([tapped(0, 1000, 2)].list() + since)
  doubt_about(Reading(tenths * 100), mark, hour, hill_route(), ride, Scale {})
}

fn spring_with_excess(excess: Size) -> Mismatch {
  Mismatch { landmark: 3, expected: 110_000, excess }
}

test "the first landmark is never questioned" {
  expect doubt_about(999_000, :landmark(5, :in_order), 0, hill_route(), ride_of([]), Scale {})
    is none
}

test "a landmark at or behind the last match is out of order" {
  expect doubt(1100, :landmark(1, :in_order)) == :out_of_order(1)
  expect doubt(1100, :landmark(2, :in_order)) == :out_of_order(2)
}

test "a reading is questioned once it's off by three tenths of the leg" {
  expect doubt(each(1070, 1130), :landmark(3, :in_order)) is none
  expect doubt(1069, :landmark(3, :in_order)) == :far_from_notes(spring_with_excess(0))
  expect doubt(1131, :landmark(3, :in_order)) == :far_from_notes(spring_with_excess(3_100))
}

test "on a short leg, a reading is questioned once it's off by 1.5" {
  (route, ride) = (route_of("0 Gate\n2 Ford"), ride_of([tapped(0, 0, 0)], landmark_count: 2))
  ford = Mark.landmark(1, :in_order)
  expect doubt_about(each(500, 3_500), ford, hour, route, ride, Scale {}) is none
  (reading, excess) = each((499, 0), (3_501, 1_501))
  expect doubt_about(reading, ford, hour, route, ride, Scale {})
    == :far_from_notes(Mismatch { landmark: 1, expected: 2_000, excess })
}

test "after a detour of unknown length, no reading is expected" {
  since = [marked(5, 1010, :left_route), marked(30, 1050, :rejoined_elsewhere)]
  expect doubt(1200, :landmark(3, :in_order), since: since) is none
  expect doubt(11_200, :landmark(3, :in_order), since: since) == :leap(1_015_000)
}

test "any reading is questioned if nobody could have ridden so far" {
  expect doubt(1600, :stopped) is none
  expect doubt(1601, :stopped) == :leap(60_100)
}

test "any reading since her last match can have put her beyond a landmark, even by a little" {
  spring = Mark.landmark(3, :in_order)
  expect doubt(1105, spring, since: [marked(40, 1100, :riding)]) is none
  expect doubt(1105, spring, since: [marked(40, 1101, :riding)]) == :passed(spring_with_excess(500))
  stopped_there = [marked(40, 1110, :riding), marked(50, 1120, :stopped)]
  expect doubt(1120, spring, since: stopped_there) == :passed(spring_with_excess(2_000))
  expect doubt(1200, :landmark(4, :in_order), since: stopped_there) is none
}

test "the way back isn't made a detour twice, if she marked it as a wrong turn" {
  log = [tapped(0, 1000, 2), marked(40, 1120, :riding), marked(40, 1120, :turned_round)]
  expect doubt(1140, :landmark(3, :in_order), since: log[1..]) == :passed(spring_with_excess(2_000))
  trip = ride_of(log.list() + [tapped(50, 1140, 3, fit: :after_detour(2_000))]).trip
  expect (trip.totals.on_route, trip.detours) == (10_000, 4_000)
}

type Kilometers = Int where 0 <= it <= 7
type Step = reading | stop | wrong_turn | side_trip | rejoin | rejoin_elsewhere | reset | tap_again

fn Step.entry(self, tenths: Int) -> Entry {
  match self {
    :reading => marked(0, tenths, :riding)
    :stop => marked(0, tenths, :stopped)
    :wrong_turn => marked(0, tenths, :turned_round)
    :side_trip => marked(0, tenths, :left_route)
    :rejoin => marked(0, tenths, :rejoined)
    :rejoin_elsewhere => marked(0, tenths, :rejoined_elsewhere)
    :reset => Entry { time: 0, event: :reset(0) }
    :tap_again => tapped(0, tenths, 2, fit: :ridden_back)
  }
}

// This keeps what the forecast said of the spring at each reading since she matched the pass.
test "she's asked exactly when a reading has put her beyond it, and she has ridden since" (
  steps: [(Kilometers, Step); 6],
  last_stretch: Kilometers,
) {
  var log = [tapped(0, 0, 2)].list(), ridden_when_beyond = List<Int>()
  for (kilometers, step) in steps {
    entry = step.entry(ride_of(log).trip.odometer / 100 + kilometers * 10)
    if ride_of(log).refusal_of(entry) is not none { continue }
    log.push(entry)
    if step is :tap_again { ridden_when_beyond.clear() }
    (trip, to_go) = (ride_of(log).trip, hill_forecast(log, 0)[0].to_go)
    if to_go < 0 { ridden_when_beyond.push(trip.ridden) }

    reading = Reading(trip.odometer + last_stretch * 1000)
    asked = doubt_about(reading, :landmark(3, :in_order), 0, hill_route(), ride_of(log), Scale {})
    expect (asked is some(:passed(_)))
      == ridden_when_beyond.any(it => it < trip.ridden + last_stretch * 1000)
    if asked is some(:passed(it)) {
      back = ride_of(log + [tapped(0, reading / 100, 3, fit: :after_detour(it.excess))]).trip
      progress = trip.totals.on_route + if trip.is_off_route() { 0 } else { last_stretch * 1000 }
      expect back.totals.on_route == min(10_000, progress)
    }
  }
}
