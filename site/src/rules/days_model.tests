// A slow, plain planner, written from the tickets' words. It works in distances, where the real one
// works in seconds. Every drawn figure is a whole number of seconds, so the two agree exactly.
import ./days { Hours, plan_days }
import ./entry { Entry }
import ./forecast { learn }
import ./helpers { marked, ride_of, skipped, tap_day, tapped }
import ./loads { Need, RidingOn, Thirst, need_on, waters_on }
import ./route { Landmark, Route, Slope }
import ./units { Reading, hour }
import ./way { way_ahead }

type Gap = Int where 0 <= it <= 9
type Quarters = Int where 0 <= it <= 8
type Hour = Int where 0 <= it <= 11
type DaysLater = Int where 0 <= it <= 2
type Intent = nothing | usual | skip | sleep

data Line {
  gap: Gap,
  slope: Slope,
  has_water: Bool,
  has_shelter: Bool,
  intent: Intent,
  has_rest: Bool,
}

// She taps the first line at 9:00, and stops there or some way on. Her stopping time is 18:00.
data Drawn {
  first: Line,
  lines: [Line; 7],
  ridden: Gap,
  hours_later: Hour,
  days_later: DaysLater,
  start: Hour,
  has_breaks: Bool,
  an_hour: Quarters,
  a_night: Quarters,
}

const day = 24 * hour
const step = 12_000

fn Drawn.all(self) -> List<Line> { [@first] + @lines }

fn Drawn.now(self) -> Int { (9 + @hours_later) * hour + @days_later * day }

fn Drawn.breaks(self) -> Int {
  if @has_breaks { 20 } else { 0 }
}

fn Drawn.here(self) -> Int { max(0, @ridden - 4) * 12_600 }
fn Drawn.distance(self, at: Int) -> Int { @lines[..at].sum(it => it.gap * step) }

fn Drawn.hours(self, days_on: Int) -> Hours {
  midnight = (@now() / day + days_on) * day
  Hours { start: midnight + (6 + @start) * hour, stop: midnight + 18 * hour }
}

fn Drawn.counts(self, at: Int) -> Bool {
  if at == 0 { return @here() == 0 }
  @all()[at].intent is not :skip and @here() <= @distance(at) + 200 + @distance(at) / 10
}

// The seconds that she takes from one distance to another, with breaks, at the usual speeds.
fn Drawn.seconds(self, from: Int, to: Int) -> F64 {
  var total = 0.0
  for i, line in @lines {
    length = max(0, min(to, @distance(i + 1)) - max(from, @distance(i)))
    speed = match line.slope {
      :up => 8_000
      :level => 15_000
      :down => 24_000
    }

    total += F64(length * 60 * (60 + @breaks())) / F64(speed)
  }

  total
}

// `at` is the landmark, if it's at one, and `passed` is the last one there or behind.
data Night { at: Int?, passed: Int, distance: Int, arrival: F64?, is_rest: Bool = false }

fn Drawn.night_after(self, last: Night, days_on: Int, finish: Int) -> Night {
  hours = @hours(days_on)
  leaves = F64(if days_on == 0 { @now() } else { hours.start })
  var reached = List<Night>()
  if days_on == 0 and @counts(0) and @days_later == 0 {
    reached.push(Night { ..last, at: 0, arrival: F64(9 * hour) })
  }

  for at in last.passed + 1..=finish {
    distance = max(last.distance, @distance(at))
    seconds = @seconds(last.distance, distance)
    if @counts(at) and leaves + seconds * 1.25 <= F64(hours.stop) {
      reached.push(Night { at, passed: at, distance, arrival: leaves + seconds })
    }
  }

  late = reached.filter(it => (it.arrival else 0.0) >= F64(hours.start + hours.stop) / 2.0)
  for found in [
    reached.first_where(it => @all()[it.passed].intent is :sleep),
    reached.first_where(it => it.passed == finish),
    late.last_where(it => @all()[it.passed].has_shelter),
    late.last_where(it => @all()[it.passed].has_water),
  ] {
    if found is some(night) { return night }
  }

  if leaves > F64(hours.stop) {
    return @camp(Night { ..last, arrival: reached.first()?.arrival })
  }

  var distance = last.distance
  for stride in [10_000, 100, 1] {
    while leaves + @seconds(last.distance, distance + stride) * 1.25 <= F64(hours.stop) {
      distance += stride
    }
  }

  passed = @lines.size - List.filled_by(@lines.size, i => i + 1).count(i => @distance(i) > distance)
  @camp(Night { at: none, passed, distance, arrival: leaves + @seconds(last.distance, distance) })
}

fn Drawn.camp(self, night: Night) -> Night {
  line = @all()[night.passed]
  is_there = @counts(night.passed) and @distance(night.passed) >= night.distance
  Night {
    ..night,
    at: if is_there and (line.has_water or line.has_shelter) { night.passed } else { none },
  }
}

fn Drawn.finish(self) -> Int? { List.filled_by(8, i => i).last_where(it => @counts(it)) }

// The days as they are without a rest, with the first of them `days_on` from today.
fn Drawn.riding_days(self, days_on: Int, finish: Int) -> List<Night> {
  var nights = List<Night>()
  var last = Night { at: none, passed: 0, distance: @here(), arrival: none }
  while nights.size < 30 and (nights.is_empty() or last.passed < finish) {
    last = @night_after(last, days_on + nights.size, finish)
    nights.push(last)
  }

  nights
}

fn Drawn.rests_at(self, at: Int) -> Bool {
  @all()[at].intent is :sleep and @all()[at].has_rest and @counts(at) and at != @finish()
}

// The rests are put in afterward, and each only moves the later days on by one.
fn Drawn.nights(self) -> List<Night> {
  finish = @finish() else return []
  if finish == 0 and @days_later > 0 { return [] }
  var nights = List<Night>(), rested = 0
  if @days_later == 1 and @rests_at(0) {
    nights.push(Night { at: 0, passed: 0, distance: 0, arrival: none, is_rest: true })
  }

  for night in @riding_days(nights.size, finish) {
    nights.push(Night { ..night, arrival: night.arrival.map(it => it + F64(rested * day)) })
    if night.at is some(at) and @rests_at(at) and (at > 0 or @days_later == 0) {
      nights.push(Night { ..night, arrival: none, is_rest: true })
      rested += 1
    }
  }

  nights.truncate(30)
  nights
}

fn Drawn.loads(self) -> List<(Int, Int)> {
  (nights, finish) = (@nights(), @finish() else 0)
  ends = List
    .filled_by(finish + 1, i => i)
    .filter(it => it == finish or (@counts(it) and @all()[it].has_water))
  var loads = List<(Int, Int)>()
  for i in 1..ends.size {
    (from, to) = (ends[i - 1], ends[i])
    if not nights.any(it => it.passed >= to) { break }
    dry = nights.count(
      it => from <= it.passed < to and not (it.at is some(at) and @all()[at].has_water)
    )
    loads.push((from, @load(@seconds(@distance(from), @distance(to)), dry)))
  }

  loads
}

fn Drawn.load(self, seconds: F64, dry_nights: Int) -> Int {
  riding = F64(@an_hour * 250) * seconds * 1.25 / 3600.0
  var load = 0
  while F64(load) < riding + F64(dry_nights * @a_night * 750) { load += 500 }
  load
}

fn Drawn.need(self) -> Need? {
  finish = try @finish()
  if finish == 0 or (@counts(0) and @first.has_water) { return none }
  water =
    List.filled_by(finish, i => Size(i + 1)).first_where(it => @counts(it) and @all()[it].has_water)
  to = water.map(it => Int(it)) else finish
  dry_nights = try @nights().find_where(it => it.passed >= to)
  (now, seconds) = (F64(@now()), @seconds(@here(), @distance(to)))
  is_in_reach = now + seconds * 1.25 <= F64(@hours(0).stop)
  today = RidingOn { milliliters: @load(seconds, 0), arrival: try (now + seconds).to_int() }
  Need {
    water,
    milliliters: @load(seconds, dry_nights),
    dry_nights,
    riding_on: if dry_nights > 0 and is_in_reach { today } else { none },
  }
}

fn Drawn.route(self) -> Route {
  var route = Route("Drawn")
  for i, line in @all() {
    route.add(Landmark {
      name: "{i}",
      distance: Reading(@distance(i)),
      has_water: line.has_water,
      has_shelter: line.has_shelter,
      approach: line.slope,
    })
  }

  route
}

fn Drawn.marked_as(self, intent: Intent) -> List<Size> {
  List.filled_by(8, i => Size(i)).filter(i => @all()[i].intent == intent)
}

fn Drawn.log(self) -> List<Entry> {
  [tapped(540, 0, 0), marked(540, @here() / 100, :stopped)]
    + @marked_as(:skip).filter(it => it > 0).map(it => skipped(it))
}

test "the days and the loads agree with a plain planner" (drawn: Drawn) {
  set_time_limit(120s)  // This lifts the limit on steps too, for the slow planner.
  (route, ride, now) = (drawn.route(), ride_of(drawn.log()), drawn.now())
  learned = learn(route, ride, :kilometer)
  (chosen, tapped_on) = (drawn.marked_as(:sleep), tap_day(drawn.days_later))
  rests = List.filled_by(8, i => Size(i)).filter(i => drawn.all()[i].has_rest)
  way = way_ahead(route, ride, learned, now, drawn.breaks(), tapped_on, chosen, rests) else {
    expect drawn.nights().is_empty()
    return
  }

  plan = plan_days(way, List.filled_by(30, i => drawn.hours(i)), now)
  expect plan.days.map(it => Night {
    at: it.place.map(place => Int(place.landmark)),
    passed: it.to.passed - 1,
    distance: drawn.here() + it.to.to_go,
    arrival: it.arrival.map(arrival => F64(arrival.expected)),
    is_rest: it.is_rest,
  }) == drawn.nights()

  thirst = Thirst { an_hour: drawn.an_hour * 250, a_dry_night: drawn.a_night * 750 }
  expect waters_on(plan, thirst).filter_map(it => (Int(it.landmark), try it.load)) == drawn.loads()
  expect need_on(plan, drawn.hours(0).stop, thirst) == drawn.need()
}
