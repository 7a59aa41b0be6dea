// The odometer's ledger. It sorts all that's ridden into distance along the route and detours, and
// keeps the time spent riding. It knows nothing of landmarks.
import ./units { Reading, Time, hour }

pub type Course =
  | on_route
  // She knows where she left the route.
  | side_trip
  // She found herself on the wrong road, somewhere in the last `outward` that she rode. Only the
  // length of the way `back` will tell how much of that was wrong.
  | wrong_turn(outward: Int, back: Int)

// Running totals, whose differences between two landmarks describe the leg between them.
pub data Totals {
  on_route: Int = 0,
  // What was ridden before she turned back, while nobody can say which kind it was.
  unplaced: Int = 0,
  riding_seconds: Int = 0,
  // How often something has happened that makes the distance along the route uncertain.
  distance_gaps: Int = 0,
  // How often something has happened that makes the riding time uncertain.
  time_gaps: Int = 0,
}

pub type Trip {
  pub readonly odometer: Reading,
  // When the odometer was last read, or she last rode on.
  pub readonly time: Time,
  pub readonly course: Course = :on_route,
  pub readonly is_stopped: Bool = false,
  pub readonly ridden: Int = 0,
  pub readonly detours: Int = 0,
  pub readonly totals: Totals = Totals {},
  // How much of the distance along the route a landmark has confirmed.
  pub readonly confirmed: Int = 0,
  // The farthest beyond that landmark that a reading has put her, of those that she has ridden on
  // from.
  pub readonly farthest_left: Int = 0,
}
  // All that's ridden is counted exactly once.
  claim @ridden == @totals.on_route + @detours + @totals.unplaced
  claim 0 <= @confirmed <= @totals.on_route and @detours >= 0 and @totals.unplaced >= 0
  claim if @course is :wrong_turn(outward, back) { 0 <= outward <= @totals.unplaced and back >= 0 }

pub fn Trip.new(odometer: Reading, time: Time) -> Trip { Trip { odometer, time } }

pub fn Trip.is_off_route(self) -> Bool { @course is not :on_route }

// Any longer than this without a word from her probably has a night in it.
const longest_spell = 8 * hour

// Nobody rides faster than this, in thousandths an hour.
pub const fastest = 80_000

// She's taken to have stopped without saying so.
pub fn Trip.has_unmarked_stop(self, now: Int) -> Bool {
  not @is_stopped and now - @time > longest_spell
}

// The distance along the route since the last landmark.
pub fn Trip.unconfirmed(self) -> Int { @totals.on_route - @confirmed }

// The same, at the farthest of the readings that she'll have ridden on from by this one.
pub fn Trip.farthest_before(self, reading: Reading) -> Int {
  if reading > @odometer { max(@farthest_left, @unconfirmed()) } else { @farthest_left }
}

// How much of her progress at this reading would be beyond the point that's `expected`. What she
// rides off the route is a detour already.
pub fn Trip.excess(self, reading: Reading, expected: Int) -> Size {
  Size(max(0, (if @is_off_route() { @odometer } else { reading }) - expected))
}

// Takes a new reading, and counts the distance since the last by the course that she's on.
pub fn Trip.advance(edit self, reading: Reading, time: Time) {
  require reading >= @odometer
  spec distance = reading - old @odometer
  claim @ridden == old @ridden + distance
  claim @totals.on_route == old @totals.on_route + if old @is_off_route() { 0 } else { distance }
  claim @detours == old @detours + if old @is_off_route() { distance } else { 0 }

  moved = reading - @odometer
  @farthest_left = @farthest_before(reading)
  @count_time(moved, time)
  match edit @course {
    :on_route => @totals.on_route += moved
    :side_trip => @detours += moved
    :wrong_turn(_, back) => {
      back += moved
      @detours += moved
    }
  }

  @ridden += moved
  @odometer = reading
}

// Time in which the odometer didn't move isn't riding time. If it moved during a stop, marked or
// not, or farther than she could have ridden, she didn't say when she really set off.
fn Trip.count_time(edit self, moved: Int, time: Time) {
  is_too_quick = moved * hour > fastest * (time - @time)
  if moved > 0 and (@is_stopped or @has_unmarked_stop(time) or is_too_quick) {
    @totals.time_gaps += 1
  } else if moved > 0 {
    @totals.riding_seconds += time - @time
  }

  if moved > 0 { @is_stopped = false }
  @time = time
}

pub fn Trip.stop(edit self) { @is_stopped = true }

// If its Stop was removed from the log, there's no telling how long she had ridden before it.
pub fn Trip.ride_on(edit self, time: Time) {
  if not @is_stopped { @totals.time_gaps += 1 }
  @is_stopped = false
  @time = time
}

// The odometer shows a new number, though the wheels haven't turned.
pub fn Trip.reset_odometer(edit self, reading: Reading) { @odometer = reading }

// Whatever she rode between her last reading and this reset is lost.
pub fn Trip.reset_blindly(edit self, reading: Reading) {
  @reset_odometer(reading)
  @totals.distance_gaps += 1
}

pub fn Trip.leave_route(edit self) {
  require not @is_off_route()

  @course = :side_trip
  @totals.time_gaps += 1
}

// She has noticed a wrong turn, and is turning round at this reading.
pub fn Trip.turn_round(edit self, reading: Reading, time: Time) {
  require reading >= @odometer and not @is_off_route()
  claim @totals.on_route == old @totals.on_route

  outward = reading - @odometer
  @farthest_left = @farthest_before(reading)
  @count_time(outward, time)
  @totals.time_gaps += 1
  @course = :wrong_turn(outward, 0)
  @totals.unplaced += outward
  @ridden += outward
  @odometer = reading
}

// She's back at the spot where she left the route. After a wrong turn, the way out was as long as
// the way back, and only what she rode before that was on the route.
pub fn Trip.rejoin(edit self) {
  claim @ridden == old @ridden and not @is_off_route()
  claim @totals.on_route == match old @course {
    :wrong_turn(outward, back) => max(@confirmed, old @totals.on_route + outward - back)
    else => old @totals.on_route
  }

  if replace(edit @course, :on_route) is :wrong_turn(outward, back) {
    @totals.unplaced -= outward
    @totals.on_route += outward
    @recount_as_detour(back)
  }
}

// She's on the route again, but not where she left it. Only a landmark can say how far along.
pub fn Trip.rejoin_elsewhere(edit self) {
  @course = :on_route
  @totals.distance_gaps += 1
}

// About this much of what she rode since the last landmark was a detour that she didn't mark.
pub fn Trip.admit_detour(edit self, length: Size) {
  @recount_as_detour(length)
  @totals.distance_gaps += 1
  @totals.time_gaps += 1
}

fn Trip.recount_as_detour(edit self, length: Int) {
  require length >= 0

  moved = min(length, @unconfirmed())
  @totals.on_route -= moved
  @detours += moved
}

// She's at a landmark, and so on the route.
pub fn Trip.confirm(edit self) {
  if @is_off_route() { @rejoin_elsewhere() }
  @confirmed = @totals.on_route
  @farthest_left = 0
}

// She has ridden back to a landmark at which the totals were `then`. All since was a detour.
pub fn Trip.return_to(edit self, then: Totals) {
  require then.on_route >= 0 and then.unplaced >= 0 and then.on_route + then.unplaced <= @ridden

  @detours = @ridden - then.on_route - then.unplaced
  @totals = then
  @confirmed = then.on_route
  @course = :on_route
}

// She has ridden back further still, to somewhere after her progress was `known`. Nothing says how
// much of the way since then she has undone.
pub fn Trip.return_partway(edit self, known: Int) {
  require 0 <= known <= @totals.on_route

  @totals.unplaced += @totals.on_route - known
  @totals.on_route = known
  @confirmed = known
  @totals.distance_gaps += 1
  @totals.time_gaps += 1
}
