// How the rider's odometer compares with the distances in the notes.
import ./legs { Leg }
import ./units { one_unit }

const million = 1_000_000

pub type Millionths = Int where million / 2 <= it <= million * 2

pub data Scale {
  // What the odometer counts for each unit in the notes.
  ratio: Millionths = million,
  // The legs that it was learned from.
  leg_count: Int = 0,
  // How far a leg typically is from what this scale makes of the notes.
  typical_miss: Int = 0,
}

// Rough notes say little over a short way. Until she has measured this much, the rest of it is
// taken to agree with her odometer.
const settling_distance = 5 * one_unit

// A landmark that's noted in the wrong place lengthens one leg and shortens the next. Dividing one
// total by the other lets those errors cancel, which an average of the legs' ratios wouldn't.
pub fn learn_scale(legs: [Leg]) -> Scale {
  // It's all that was ridden over all that was noted, in the measured legs alone, between a half
  // and double. Whatever those lack of 5 units is taken to agree.
  spec all_noted = legs.filter(it => it.is_measured).sum(it => it.noted)
  spec all_ridden = legs.filter(it => it.is_measured).sum(it => it.ridden)
  spec lacking = max(0, 5_000 - all_noted)
  claim result.ratio
    == min(2_000_000, max(500_000, (all_ridden + lacking) * 1_000_000 / (all_noted + lacking)))
  claim result.leg_count == legs.count(it => it.is_measured)

  measured = legs.filter(leg => leg.is_measured)
  if measured.is_empty() { return Scale {} }
  (noted, ridden) = (measured.sum(leg => leg.noted), measured.sum(leg => leg.ridden))
  padding = max(0, settling_distance - noted)
  ratio = ((ridden + padding) * million / (noted + padding)).clamp(million / 2, million * 2)
  scale = Scale { ratio, leg_count: measured.size }
  total_miss = measured.sum(leg => (leg.ridden - scale.to_odometer(leg.noted)).abs())
  Scale { ..scale, typical_miss: total_miss / measured.size }
}

pub fn Scale.to_odometer(self, noted: Int) -> Int {
  (noted * @ratio + million / 2).floor_div(million)
}

pub fn Scale.to_notes(self, ridden: Int) -> Int { (ridden * million + @ratio / 2) / @ratio }

// How much more the odometer counts than the notes, in tenths of a percent.
pub fn Scale.excess_per_mille(self) -> Int { (@ratio + 500) / 1000 - 1000 }

// How far off an estimate may be, this far from the last match. It's a rule of thumb.
pub fn Scale.margin(self, distance: Int) -> Int {
  percent = if @leg_count < 2 { 10 } else { 3 }
  max(one_unit / 5, @typical_miss) + distance * percent / 100
}
