// A route, as another traveler noted it down.
import ./units { Reading }

pub type Kind = spring | village | hut | bridge | pass | junction | other

pub type Supply = water | shelter

pub table Slope | label: Str {
  up            | "uphill"
  level         | "level"
  down          | "downhill"
}

pub data Landmark {
  name: Text,
  // How far along the route the notes put it.
  distance: Reading,
  kind: Kind = :other,
  // What else its details call it, as the last does in "Ford, bridge, spring".
  other_kinds: List<Kind> = [],
  has_water: Bool = false,
  has_shelter: Bool = false,
  // What its line says outright that it lacks.
  ruled_out: List<Supply> = [],
  // In meters.
  height: Int? = none,
  // The slope of the road from the landmark before this one.
  approach: Slope = :level,
  remark: Text = "",
}

pub type Route { pub readonly title: Text, pub readonly landmarks: List<Landmark> }
  // The noted distances never go backward.
  claim every i in 1..@landmarks.size { @landmarks[i - 1].distance <= @landmarks[i].distance }

pub fn Route.new(title: Str) -> Route { Route { title, landmarks: [] } }

// Adds a landmark at the end, unless its distance would put the route out of order.
pub fn Route.add(edit self, take landmark: Landmark) -> ignorable Bool {
  claim result == (landmark.distance >= old @end())
  claim @landmarks == if result { old @landmarks + [landmark] } else { old @landmarks }

  if landmark.distance < @end() { return false }
  @landmarks.push(landmark)
  true
}

pub fn Route.start(self) -> Reading { @landmarks.first()?.distance else 0 }

pub fn Route.end(self) -> Reading { @landmarks.last()?.distance else 0 }

// The noted distance from one landmark to another.
pub fn Route.between(self, from: Size, to: Size) -> Int {
  @landmarks[to].distance - @landmarks[from].distance
}

// The farthest that she has to ride without passing water, counting from the start and to the end.
pub fn Route.longest_dry_stretch(self) -> Int {
  var longest = 0, last_water = @start()
  for landmark in @landmarks {
    longest = max(longest, landmark.distance - last_water)
    if landmark.has_water { last_water = landmark.distance }
  }

  longest
}

// The same road for someone who rides it from the other end, where each climb is a descent.
pub fn Route.reversed(self) -> Route {
  claim result.landmarks.size == @landmarks.size
  claim every i, it in result.landmarks { it.name == @landmarks[@landmarks.size - 1 - i].name }

  var route = Route(@title)
  for i, landmark in reverse @landmarks {
    invariant route.landmarks.size == @landmarks.size - i
    invariant every at, it in route.landmarks {
      same = @landmarks[@landmarks.size - 1 - at]
      it.name == same.name and it.distance == @end() - same.distance
    }

    approach = opposite(@landmarks.get(i + 1)?.approach else :level)
    route.add(Landmark { ..landmark, distance: @end() - landmark.distance, approach })
  }

  route
}

table opposite(slope: Slope) -> Slope {
  :up    => :down
  :level => :level
  :down  => :up
}
