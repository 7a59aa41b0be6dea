import ./entry { Entry }
import ./helpers { hill_forecast, hill_route, marked, ride_of, rode_on, skipped, tapped }

// She's at the bridge after an hour. Her odometer counts a fifth more, and she climbs at 12 km/h.
fn at_bridge() -> List<Entry> { [tapped(0, 1000, 0), tapped(60, 1120, 1)] }

// The minutes at which she should reach the pass, the spring and the hut.
fn arrivals(log: [Entry], minutes: Int, break_minutes: Int = 0) -> List<Int> {
  hill_forecast(log, minutes, break_minutes: break_minutes)[..3].map(it => it.arrival / 60)
}

test "nothing is forecast before the start, or after the end" {
  expect hill_forecast([], 0).is_empty()
  expect hill_forecast([tapped(0, 0, 7)], 0).is_empty()
}

test "each reading ahead follows her scale" {
  expect hill_forecast(at_bridge(), 60)[..3].map(it => it.odometer) == [124_000, 136_000, 148_000]
}

test "each stretch takes its own slope's time, with breaks on top" {
  expect arrivals(at_bridge(), 60) == [120, 150, 198]
  expect arrivals(at_bridge(), 60, break_minutes: 10) == [130, 165, 221]
  expect hill_forecast(at_bridge(), 60)[0].slow_arrival == 135 * 60
}

test "less is allowed for slow going once three legs are timed" {
  log = at_bridge() + [tapped(120, 1240, 2), tapped(150, 1360, 3)]
  hut = hill_forecast(log, 150)[0]
  expect (hut.arrival, hut.slow_arrival - hut.arrival) == (198 * 60, 432)
}

test "arrivals hold while she rides, and slip once the next landmark is overdue" {
  expect arrivals(at_bridge(), 100) == [120, 150, 198]
  expect arrivals(at_bridge(), 130) == [130, 160, 208]
}

test "a skipped landmark is never overdue, so the arrivals hold until the next one is" {
  expect arrivals(at_bridge() + [skipped(2)], 130) == [130, 150, 198]
  expect arrivals(at_bridge() + [skipped(2)], 160) == [160, 160, 208]
}

test "arrivals slip during a stop" {
  expect arrivals(at_bridge() + [marked(90, 1180, :stopped)], 100) == [130, 160, 208]
}

test "after more than 8 hours, arrivals assume that she leaves her last reading now" {
  expect arrivals(at_bridge(), 540) == [540, 570, 618]
  expect arrivals(at_bridge(), 541) == [601, 631, 679]
}

test "the 8 hours count from Ride on, and a skip doesn't start them again" {
  log = at_bridge() + [marked(60, 1120, :stopped), rode_on(1000)]
  expect arrivals(log, 1030) == [1060, 1090, 1138]
  expect arrivals(log, 1480) == [1480, 1510, 1558]
  expect arrivals(log + [Entry { ..skipped(6), time: 1400 * 60 }], 1481) == [1541, 1571, 1619]
}

test "a reading past a landmark counts only the rest of the way" {
  log = at_bridge() + [marked(135, 1300, :riding)]
  expect hill_forecast(log, 135)[..2].map(it => it.is_behind()) == [true, false]
  expect arrivals(log, 135) == [135, 150, 198]
}

test "a detour moves every reading by its length, and her position not at all" (length: u8) {
  before = at_bridge() + [marked(70, 1140, :left_route)]
  after = before + [marked(99, 1140 + Int(length), :rejoined)]
  expect hill_forecast(after, 99).map(it => it.odometer)
    == hill_forecast(before, 70).map(it => it.odometer + Int(length) * 100)
  expect position(hill_route(), ride_of(after), Scale { ratio: 1_250_000 }) == 11_600
}

test "skipping a landmark changes no reading" {
  expect hill_forecast(at_bridge() + [skipped(2)], 60).map(it => it.odometer)
    == hill_forecast(at_bridge(), 60).map(it => it.odometer)
}

type Tenths = Int where 0 <= it <= 40

// What happens halfway along a stretch.
type Mishap =
  | nothing
  | long_stop
  | side_trip(Tenths)
  | wrong_turn(Tenths)
  | odometer_reset
  | blind_reset

// A pretend rider knows her true place. Her odometer counts 11 km for each of the notes' 10, and
// she does 11 km/h. However her day goes, the page has to know what it'll read at the last hut.
// Only from a blind reset until her next tap may it say that it doesn't.
test "the forecast agrees with a rider who knows the truth" (day: [(Mishap, Bool); 5]) {
  var log = [tapped(0, 0, 0), tapped(60, 110, 1)].list()
  var minutes = 60
  var tenths = 110
  var is_rough = false
  for i, (mishap, is_seen) in day {
    (minutes, tenths) = (minutes + 30, tenths + 55)
    match mishap {
      :nothing => {}
      :long_stop => {
        log.extend([marked(minutes, tenths, :stopped), rode_on(minutes + 200)])
        minutes += 200
      }
      :side_trip(length) => {
        log.push(marked(minutes, tenths, :left_route))
        (minutes, tenths) = (minutes + 45, tenths + length)
        log.push(marked(minutes, tenths, :rejoined))
      }
      :wrong_turn(one_way) => {
        log.push(marked(minutes + 20, tenths + one_way, :turned_round))
        (minutes, tenths) = (minutes + 40, tenths + 2 * one_way)
        log.push(marked(minutes, tenths, :rejoined))
      }
      :odometer_reset => {
        log.extend([marked(minutes, tenths, :before_reset), Entry { time: 0, event: :reset(0) }])
        tenths = 0
      }
      :blind_reset => {
        log.push(Entry { time: 0, event: :blind_reset(0) })
        (tenths, is_rough) = (0, true)
      }
    }

    (minutes, tenths) = (minutes + 30, tenths + 55)
    log.push(if is_seen { tapped(minutes, tenths, i + 2) } else { skipped(i + 2) })
    if is_seen { is_rough = false }
    expect ride_of(log).is_position_known() == (not is_rough)
    expect is_rough
      or hill_forecast(log, minutes).last()?.odometer == (tenths + (5 - i) * 110) * 100
    pace = learn(hill_route(), ride_of(log), :kilometer).pace
    expect pace.on(:up).distance_an_hour() == 11_000
  }
}
