// What the rider tells the page. A ride is saved as a list of these.
import ./units { Reading, Time }

// How a landmark that she has tapped fits in with those before it. "Yes, I rode back to it" is
// `after_detour` for a landmark beyond her last match, and `ridden_back` for any other.
pub type Fit =
  | in_order
  // It's in order, but about this much of the way to it was a detour that she didn't mark. That may
  // have been the way past it and back.
  | after_detour(length: Size)
  // It's out of order, and she has said that the matches in its way were her mistakes.
  | overruling
  // It's out of order, and she has said that she rode back to it. The matches in its way go, and so
  // does her progress since.
  | ridden_back

// What was happening as she read the odometer.
pub type Mark =
  | riding
  | landmark(index: Size, fit: Fit)
  | stopped
  | turned_round
  | left_route
  | rejoined
  | rejoined_elsewhere
  | before_reset

// A mark that can't unmatch a landmark. It's all that she can give before she has been questioned.
pub type PlainMark = Mark where it is not :landmark(_, :overruling | :ridden_back)

pub type Event =
  | read(Reading, Mark)
  | skipped(landmark: Size)
  | rode_on
  // The odometer went straight from her last reading to this one.
  | reset(Reading)
  // It went to this reading, and she doesn't know from what.
  | blind_reset(Reading)

pub data Entry { time: Time, event: Event }

pub fn Entry.reading(self) -> Reading? {
  match @event {
    :read(reading, _) | :reset(reading) | :blind_reset(reading) => reading
    else => none
  }
}

// The landmark that it taps or skips.
pub fn Entry.landmark(self) -> Size? {
  match @event {
    :read(_, :landmark(index, _)) | :skipped(index) => index
    else => none
  }
}

pub fn Entry.is_overruling(self) -> Bool {
  @event is :read(_, :landmark(_, :overruling | :ridden_back))
}
