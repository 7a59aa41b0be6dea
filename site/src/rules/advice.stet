// The two answers that the page is for: the next water, and the shelter to aim for.
import ./forecast { Estimate }
import ./ride { Ride }
import ./route { Route }
import ./scale { Scale }

// These say what the claims mean, apart from the code that they check.
spec fn offers_water(it: Estimate) -> Bool {
  it.has_water and not it.is_skipped and it.to_go + it.margin >= 0
}

spec fn has_roof(it: Estimate) -> Bool {
  it.has_shelter and not it.is_skipped and it.to_go + it.margin >= 0
}

spec fn offers_roof(it: Estimate, by: Int) -> Bool {
  has_roof(it) and it.arrival <= by and it.slow_arrival <= by
}

// The position in `ahead` of the nearest water that she has neither skipped nor ridden past.
pub fn next_water(ahead: [Estimate]) -> Size? {
  claim match result {
    some(at) => at < ahead.size and offers_water(ahead[at]) and not ahead[..at].any(offers_water)
    none => not ahead.any(offers_water)
  }

  ahead.find_where(it => it.has_water and it.is_in_play())
}

pub type Chance = probable | tight | too_far

pub fn chance(estimate: Estimate, stop_time: Int) -> Chance {
  if estimate.arrival > stop_time { return :too_far }
  if estimate.slow_arrival > stop_time { :tight } else { :probable }
}

// Positions in `ahead`. `aim` is the farthest shelter that she'll probably reach by her stopping
// time, and `beyond` is the one after it, or else the nearest.
pub data Shelters { aim: Size?, beyond: Size? }

pub fn shelters(ahead: [Estimate], stop_time: Int) -> Shelters {
  // She's never sent to a place that has no roof, or that she'd reach late if the going is slow.
  claim if result.aim is some(at) { at < ahead.size and offers_roof(ahead[at], stop_time) }

  // No shelter that she could reach is overlooked.
  claim every i, it in ahead {
    if offers_roof(it, stop_time) { result.aim is some(at) and i <= at }
  }

  // What's offered beyond that is the very next shelter.
  spec after_aim = if result.aim is some(at) { at + 1 } else { 0 }
  claim if result.beyond is some(at) { after_aim <= at < ahead.size and has_roof(ahead[at]) }
  claim every i in after_aim..ahead.size {
    if has_roof(ahead[i]) { result.beyond is some(at) and at <= i }
  }

  aim = ahead.find_last_where(it => is_shelter(it) and chance(it, stop_time) == :probable)
  from = if aim is some(at) { at + 1 } else { 0 }
  Shelters { aim, beyond: ahead[from..].find_where(it => is_shelter(it)).map(at => from + at) }
}

fn is_shelter(estimate: Estimate) -> Bool { estimate.has_shelter and estimate.is_in_play() }

// Water that she has ridden past since the last match, without tapping or skipping it.
pub fn missed_water(ahead: [Estimate]) -> Estimate? {
  // No water drops out of sight: if it isn't skipped, it's still on offer, or she's told of a miss.
  claim (result is not none)
    == ahead.any(it => it.has_water and not it.is_skipped and not offers_water(it))
  claim if result is some(it) {
    ahead.has(it) and it.has_water and not it.is_skipped and not offers_water(it)
  }

  ahead.last_where(it => it.has_water and it.is_behind() and not it.is_skipped)
}

// `distance` is by the odometer, and is 0 while she's still there.
pub data Behind { landmark: Size, distance: Int }

// The nearest shelter that she could turn back to.
pub fn shelter_behind(route: Route, ride: Ride, scale: Scale, ahead: [Estimate]) -> Behind? {
  // She's never sent back to a place that has no roof, or that she didn't find.
  claim if result is some(it) {
    route.landmarks[it.landmark].has_shelter and not ride.skipped.has(it.landmark)
  }

  last = try ride.matches.all.last()
  passed = last.landmark + 1 + ahead.count(it => it.is_behind())
  for i in reverse 0..passed {
    if route.landmarks[i].has_shelter and not ride.skipped.has(i) {
      noted = route.between(i, last.landmark)
      return Behind { landmark: i, distance: scale.to_odometer(noted) + ride.trip.unconfirmed() }
    }
  }

  none
}
