import icons { Icon }
import ../rules/route { Landmark }

// What a landmark offers matters more than what it is, so a culvert with a roof is drawn as
// shelter.
pub view KindIcon(landmark: Landmark) {
  <Icon
    name={match landmark.kind {
      _ if landmark.has_shelter => icons.house
      _ if landmark.has_water => icons.droplet
      :spring => icons.droplet_off
      :bridge => icons.waves
      :pass => icons.mountain
      :junction => icons.signpost
      :village | :hut | :other => icons.map_pin
    }}
  />
}

pub fn tone_of(landmark: Landmark) -> Literal {
  if landmark.has_shelter { "shelter" } else if landmark.has_water { "water" } else { "plain" }
}
