// Writes the notes out again for the next traveler, with the distances that the rider measured.
import ./forecast { Learned }
import ./route { Landmark, Route }
import ./units { Unit }

pub fn write_notes(route: Route, learned: Learned, unit: Unit) -> Text {
  var text = "# {route.title}\n", distance = 0
  for i, landmark in route.landmarks {
    if i > 0 { distance += stretch_to(i, route, learned) }
    text.add("{unit.show(distance)} {details(landmark).join(", ")}\n")
  }

  text
}

// Within a leg that she measured, a stretch gets its share of that. Elsewhere her scale is used.
fn stretch_to(index: Size, route: Route, learned: Learned) -> Int {
  noted = route.between(index - 1, index)
  leg = learned.legs.first_where(it => it.is_measured and it.from < index <= it.to)
    else return learned.scale.to_odometer(noted)
  if leg.noted > 0 { return leg.ridden * noted / leg.noted }

  // The notes put all of the leg at one distance, so only its end is known to be farther on.
  if index == leg.to { leg.ridden } else { 0 }
}

// What's counted or ruled out is spelled out. What's in doubt keeps the words that raised the
// doubt, so that the next rider is asked too.
fn details(landmark: Landmark) -> List<Text> {
  var parts: List<Text> = [landmark.name]
  if landmark.height is some(height) { parts.push("{height} m") }
  parts.push(landmark.approach.name)
  if landmark.kind is not :other { parts.push(landmark.kind.name) }
  for kind in landmark.other_kinds { parts.push(kind.name) }
  if landmark.has_water { parts.push("water") }
  if landmark.ruled_out.has(:water) { parts.push("no water") }
  if landmark.has_shelter { parts.push("shelter") }
  if landmark.ruled_out.has(:shelter) { parts.push("no shelter") }
  if not landmark.remark.is_empty() { parts.push(landmark.remark) }
  parts
}
