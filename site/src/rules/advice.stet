// The two answers that the page is for: the next water, and the shelter to aim for.
import ./forecast { Estimate }
import ./ride { Ride }
import ./route { Route }
import ./scale { Scale }

// These two say what the claims mean, apart from the code that they check.
spec fn offers_water(it: Estimate) -> Bool {
  it.has_water and not it.is_skipped and it.to_go + it.margin >= 0
}

spec fn offers_roof(it: Estimate, by: Int) -> Bool {
  is_in_time = it.arrival <= by and it.slow_arrival <= by
  it.has_shelter and not it.is_skipped and it.to_go + it.margin >= 0 and is_in_time
}

// The position in `ahead` of the nearest water that she has neither skipped nor ridden past.
pub fn next_water(ahead: [Estimate]) -> Size? {
  claim match result {
    some(at) => at < ahead.size and offers_water(ahead[at]) and not ahead[..at].any(offers_water)
    none => not ahead.any(offers_water)
  }

  ahead.find_where(it => it.has_water and it.is_in_play())
}

pub type Chance = probable | tight | too_far

pub fn chance(estimate: Estimate, stop_time: Int) -> Chance {
  if estimate.arrival > stop_time { return :too_far }
  if estimate.slow_arrival > stop_time { :tight } else { :probable }
}

// Positions in `ahead`. `aim` is the farthest shelter that she'll probably reach by her stopping
// time, and `beyond` is the one after it, or else the nearest.
pub data Shelters { aim: Size?, beyond: Size? }

pub fn shelters(ahead: [Estimate], stop_time: Int) -> Shelters {
  // She's never sent to a place that has no roof, or that she'd reach late if the going is slow.
  claim if result.aim is some(at) { at < ahead.size and offers_roof(ahead[at], stop_time) }

  // No shelter that she could reach is overlooked.
  claim every i, it in ahead {
    if offers_roof(it, stop_time) { result.aim is some(at) and i <= at }
  }

  aim = ahead.find_last_where(it => is_shelter(it) and chance(it, stop_time) == :probable)
  from = if aim is some(at) { at + 1 } else { 0 }
  Shelters { aim, beyond: ahead[from..].find_where(it => is_shelter(it)).map(at => from + at) }
}

fn is_shelter(estimate: Estimate) -> Bool { estimate.has_shelter and estimate.is_in_play() }

// Water that she has ridden past since the last match, without tapping or skipping it.
pub fn missed_water(ahead: [Estimate]) -> Estimate? {
  ahead.last_where(it => it.has_water and it.is_behind() and not it.is_skipped)
}

// `distance` is by the odometer, and is 0 while she's still there.
pub data Behind { landmark: Size, distance: Int }

// The nearest shelter that she could turn back to.
pub fn shelter_behind(route: Route, ride: Ride, scale: Scale, ahead: [Estimate]) -> Behind? {
  last = try ride.matches.all.last()
  passed = last.landmark + 1 + ahead.count(it => it.is_behind())
  for i in reverse 0..passed {
    if route.landmarks[i].has_shelter and not ride.skipped.has(i) {
      noted = route.between(i, last.landmark)
      return Behind { landmark: i, distance: scale.to_odometer(noted) + ride.trip.unconfirmed() }
    }
  }

  none
}
