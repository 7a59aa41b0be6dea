// The shape of the road, and where things go on a picture of it. Distances here are the notes' own.
import ./forecast { Estimate }
import ./route { Route }
import ./units { one_unit }

data Point { x: Int, y: Int }

pub type Profile {
  points: List<Point>,
  // The part of the route that's in the picture.
  pub readonly from: Int,
  pub readonly to: Int,
  // The lowest and highest that the road gets in that part.
  pub readonly low: Int = 0,
  pub readonly high: Int = 0,
  // Without heights in the notes, the hills are only a sketch of "up" and "down".
  pub readonly has_heights: Bool,
}

// A longer route is shown a part at a time, with most of the room given to what's ahead.
const widest = 110 * one_unit

pub fn Profile.new(route: Route, position: Int) -> Profile {
  noted = route.landmarks.filter_map(it => it.height.map(y => Point { x: it.distance, y }))
  has_heights = noted.size >= 2
  from = max(route.start(), min(position - widest / 5, route.end() - widest))
  to = max(from + 1, min(route.end(), from + widest))
  points = if has_heights { noted } else { sketch(route) }
  profile = Profile { points, from, to, has_heights }
  heights = profile.corners(from, to).map(it => it.y)
  Profile { ..profile, low: heights.min() else 0, high: heights.max() else 0 }
}

fn sketch(route: Route) -> List<Point> {
  var points = List<Point>(), y = 0
  for landmark in route.landmarks {
    rise = (landmark.distance - (points.last()?.x else landmark.distance)) / 25
    if landmark.approach is :up { y += rise } else if landmark.approach is :down { y -= rise }
    points.push(Point { x: landmark.distance, y })
  }

  points
}

// The points are in order. Beyond either end, the line is level.
fn interpolate(points: [Point], x: Int) -> Int {
  next = points.find_where(it => it.x > x) else return points.last()?.y else 0
  if next == 0 { return points[0].y }
  (a, b) = (points[next - 1], points[next])
  a.y + (b.y - a.y) * (x - a.x) / (b.x - a.x)
}

fn Profile.corners(self, from: Int, to: Int) -> List<Point> {
  ends = [from, to].map(x => Point { x, y: interpolate(@points, x) })
  ends[..1] + @points.filter(it => from < it.x < to) + ends[1..]
}

pub fn Profile.shows(self, distance: Int) -> Bool { @from <= distance <= @to }

// These three give percentages of the picture, from its top left. There's a margin at each side,
// and room above the road for its signs.
pub fn Profile.left(self, distance: Int) -> F64 {
  F64(50 + 900 * (distance - @from) / (@to - @from)) / 10.0
}

pub fn Profile.top(self, distance: Int) -> F64 { @top_of(interpolate(@points, distance)) }

// A road that's nearly level isn't stretched into mountains.
fn Profile.top_of(self, height: Int) -> F64 {
  F64(800 - 460 * (height - @low) / max(@high - @low, 300)) / 10.0
}

// The road between two distances, as an SVG's list of points.
pub fn Profile.line(self, from: Int, to: Int) -> Text {
  @corners(from, to).map(it => "{@left(it.x).to_fixed(1)},{@top_of(it.y).to_fixed(1)}").join(" ")
}

// The ground under the road, out to the edges of the picture.
pub fn Profile.ground(self) -> Text {
  "0,100 0,{@top(@from).to_fixed(1)} {@line(@from, @to)} 100,{@top(@to).to_fixed(1)} 100,100"
}

// Round distances to mark along the bottom.
pub fn Profile.ticks(self) -> List<Int> {
  step = [1, 2, 5, 10].map(it => it * one_unit).first_where(it => it * 6 >= @to - @from)
    else (20 * one_unit)
  var ticks = List<Int>()
  for multiple in @from.ceil_div(step)..=@to / step { ticks.push(multiple * step) }
  ticks
}

// How far she's expected to have got at her stopping time, or none if she'll have finished.
pub fn reach(route: Route, position: Int, ahead: [Estimate], now: Int, stop_time: Int) -> Int? {
  if (try ahead.last()).arrival <= stop_time { return none }
  later = ahead
    .filter(it => it.to_go > 0)
    .map(it => Point { x: it.arrival, y: route.landmarks[it.landmark].distance })
  interpolate([Point { x: now, y: position }] + later, stop_time)
}
