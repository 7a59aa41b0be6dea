// The route from the side: what she has ridden, the water and shelter, and where the day ends.
import icons { Icon }
import ../clock
import ../outlook
import ../rules/profile { Profile, reach }
import ../rules/route { Landmark }
import ../rules/units { one_unit }
import ../state
import ./kind_icon { KindIcon, tone_of }

pub view Panorama() {
  live shape = Profile(outlook.route, outlook.position)
  live day_end = reach(outlook.route, outlook.position, outlook.ahead, state.now, outlook.stop_time)

  <div class="panorama" role="img" aria-label={description(@day_end)}>
    <Ridges/>
    if @day_end is some(distance) and @shape.shows(distance) {
      <div
        class="dusk"
        class.early={@shape.left(distance) < 50.0}
        style.left="{@shape.left(distance)}%"
      >
        <span><Icon name={icons.sunset}/>{clock.text(outlook.stop_time)}</span>
      </div>
    }
    <svg viewBox="0 0 100 100" preserveAspectRatio="none">
      <polygon class="ground" points={@shape.ground()}/>
      for depth in [7, 16, 28] {
        <polygon class="stratum" points={@shape.ground()} transform="translate(0 {depth})"/>
      }
      <polyline class="road" points={@shape.line(outlook.position, @shape.to)}/>
      <polyline class="road ridden" points={@shape.line(@shape.from, outlook.position)}/>
    </svg>
    for tick in @shape.ticks() {
      <span class="tick" style.left="{@shape.left(tick)}%">"{tick / one_unit}"</span>
    }
    for i, landmark in outlook.route.landmarks key i {
      if @shape.shows(landmark.distance) { <Pin index={i} landmark={landmark} shape={@shape}/> }
    }
    <span
      class="rider"
      style.left="{@shape.left(outlook.position)}%"
      style.top="{@shape.top(outlook.position)}%"
    >
      <Icon name={icons.bike}/>
    </span>
    <span class="legend">
      "{outlook.unit.short} by the notes"
      if @shape.has_heights { " · {@shape.low} to {@shape.high} m" }
    </span>
  </div>
}

view Pin(index: Size, landmark: Landmark, shape: Profile) {
  <span
    class="pin"
    class.faded={outlook.ride.skipped.has(index)}
    title={landmark.name}
    style.left="{shape.left(landmark.distance)}%"
    style.top="{shape.top(landmark.distance)}%"
  >
    if landmark.has_water or landmark.has_shelter {
      <span class="node" data-tone={tone_of(landmark)}><KindIcon landmark={landmark}/></span>
    } else if landmark.kind is :pass {
      <span class="name">{landmark.name}</span>
    }
  </span>
}

// The far mountains are scenery, and have nothing to do with the route.
view Ridges() {
  <svg viewBox="0 0 100 100" preserveAspectRatio="none">
    <polygon
      class="ridge"
      points="0,100 0,52 5,43 8,47 13,33 17,42 20,39 27,55 33,41 37,30 41,40 44,37 52,52 58,44 62,48 69,29 73,39 76,36 82,50 88,38 92,44 96,35 100,43 100,100"
    />
    <polygon
      class="ridge"
      points="0,100 0,66 9,56 16,63 29,58 36,52 47,64 60,57 66,51 77,62 90,55 100,63 100,100"
    />
  </svg>
}

fn description(day_end: Int?) -> Text {
  here = "You’re {outlook.unit.show(outlook.position)} along, by the notes."
  distance = day_end else return here
  "{here} By your stopping time you should be at {outlook.unit.show(distance)}."
}
