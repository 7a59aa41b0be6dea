// The landmarks that the rider has matched to her odometer.
import ./trip { Totals }
import ./units { Reading, Time }

// `landmark` is a position in the route's list, and `totals` are the trip's at that moment.
pub data Match { landmark: Size, odometer: Reading, time: Time, totals: Totals }

pub type Matches { pub readonly all: List<Match> = [] }
  // They're always in the route's order, by the notes and by the odometer.
  claim every later in 0..@all.size {
    every earlier in 0..later { comes_before(@all[earlier], @all[later]) }
  }

fn comes_before(a: Match, b: Match) -> Bool {
  a.landmark < b.landmark
    and a.totals.on_route <= b.totals.on_route
    and a.totals.distance_gaps <= b.totals.distance_gaps
    and a.totals.time_gaps <= b.totals.time_gaps
}

pub fn Matches.new() -> Matches { Matches {} }

pub fn Matches.find(self, landmark: Size) -> Match? {
  claim every it in @all {
    if it.landmark == landmark { result == it }
  }

  claim if result is some(found) { found.landmark == landmark and @all.has(found) }

  @all.first_where(it => it.landmark == landmark)
}

// The match of this landmark, or else the first beyond it.
pub fn Matches.first_from(self, landmark: Size) -> Match? {
  claim match result {
    some(found) => @all.has(found) and found.landmark >= landmark and every it in @all {
      if it.landmark >= landmark { it == found or comes_before(found, it) }
    }
    none => @all.all(it => it.landmark < landmark)
  }

  @all.first_where(it => it.landmark >= landmark)
}

// The first landmark that can be matched without putting the route out of order.
pub fn Matches.frontier(self) -> Int {
  claim every it in @all { it.landmark < result }

  if @all.last() is some(last) { last.landmark + 1 } else { 0 }
}

pub fn Matches.add(edit self, next: Match) {
  proved require @all.all(it => comes_before(it, next))
  claim @all == old @all + [next]

  @all.push(next)
}

// Drops the matches of this landmark and those beyond it.
pub fn Matches.drop_from(edit self, landmark: Int) {
  claim @all.is_prefix_of(old @all)
  claim every i, it in old @all { (i < @all.size) == (it.landmark < landmark) }

  @all.truncate(@all.find_where(it => it.landmark >= landmark) else @all.size)
}
