// The words for things that more than one view shows.
import ./rules/entry { Event, Mark }
import ./rules/ride { Refusal }
import ./rules/route { Landmark, Route }
import ./rules/units { Unit }

pub const not_a_reading = "Type the number on your odometer, such as 128.4."

pub fn event(happened: Event, route: Route) -> Text {
  match happened {
    :read(_, mark) => mark_text(mark, route)
    :skipped(index) => "Skipped {name_in(route, index)}"
    :rode_on => "Rode on"
    :reset(_) => "Reset the odometer"
    :blind_reset(_) => "Reset the odometer, from an unknown reading"
  }
}

fn mark_text(mark: Mark, route: Route) -> Text {
  match mark {
    :landmark(index, :in_order) => "Matched {name_in(route, index)}"
    :landmark(index, :after_detour(_)) => "Matched {name_in(route, index)}, after a detour"
    :landmark(index, :overruling) => "Matched {name_in(route, index)}, overruling earlier taps"
    :landmark(index, :ridden_back) => "Rode back to {name_in(route, index)}"
    :riding => "Read the odometer"
    :stopped => "Stopped"
    :turned_round => "Turned round after a wrong turn"
    :left_route => "Left the route"
    :rejoined => "Rejoined the route"
    :rejoined_elsewhere => "Rejoined the route somewhere else"
    :before_reset => "Read the odometer before a reset"
  }
}

fn name_in(route: Route, landmark: Size) -> Text {
  route.landmarks.get(landmark)?.name else "a landmark"
}

pub table refusal(reason: Refusal) -> Str {
  :not_started        => "A ride has to start at a landmark."
  :no_such_landmark   => "That landmark isn’t in the notes."
  :odometer_went_back => "The odometer would go backward."
  :out_of_order       => "The landmarks would be out of order."
  :not_passed         => "You can only ride back to a landmark that you’ve passed."
  :already_off_route  => "You’d leave the route while you were already off it."
  :not_off_route      => "You’d rejoin the route without having left it."
}

pub fn details(landmark: Landmark, unit: Unit) -> Text {
  var parts: List<Text> = [unit.show(landmark.distance)]
  if landmark.height is some(height) { parts.push("{height} m") }
  if landmark.has_water { parts.push("water") }
  if landmark.has_shelter { parts.push("shelter") }
  if not landmark.remark.is_empty() { parts.push(landmark.remark) }
  parts.join(" · ")
}
