// The notes as a list of landmarks to tap, each with its reading.
import icons { Icon }
import ../clock
import ../entering
import ../outlook
import ../rules/forecast { Estimate }
import ../rules/route { Landmark }
import ../rules/units { hour, tenths }
import ../wording
import ./kind_icon { KindIcon, tone_of }

type Standing = matched | skipped | unseen | ahead

pub view RouteList() {
  var shows_earlier = false
  live earlier_count = outlook.ride.matches.all.last()?.landmark else 0

  if @earlier_count > 0 {
    <button class="ghost earlier" on.click={@shows_earlier = not @shows_earlier}>
      if @shows_earlier {
        "Hide earlier landmarks"
      } else {
        "Show {@earlier_count.with_noun("earlier landmark", "earlier landmarks")}"
      }
    </button>
  }
  <ol class="route" tabindex="-1">
    for i, landmark in outlook.route.landmarks key i {
      if @shows_earlier or i >= @earlier_count { <Row index={i} landmark={landmark}/> }
    }
  </ol>
}

view Row(index: Size, landmark: Landmark) {
  live standing = standing_of(index)
  live estimate = outlook.estimate_for(index)

  <li data-standing={@standing}>
    <button
      class="plain landmark"
      aria-label="Tap {landmark.name}"
      aria-describedby="about-{index}"
      on.click={entering.tap(index)}
    >
      <span class="node" data-tone={tone_of(landmark)}><KindIcon landmark={landmark}/></span>
      <span class="about">
        <strong>{landmark.name}</strong>
        <small>{wording.details(landmark, outlook.unit)}</small>
      </span>
      <span class="when" id="about-{index}">
        if outlook.ride.matches.find(index) is some(found) {
          <b>{tenths(found.odometer)}</b>
          <small>{clock.text(found.time)}</small>
        } else if @standing is :ahead and @estimate is some(estimate) {
          <b>"≈ {tenths(estimate.odometer)}"</b>
          <small>{arrival_text(estimate)}</small>
        } else if @standing is not :ahead {
          <small>
            if @standing is :skipped { "skipped" } else { "not seen" }
          </small>
        }
      </span>
    </button>
    <span class="end-mark">
      if @standing is :ahead and outlook.ride.has_started() {
        <button
          class="ghost icon"
          aria-label="Skip {landmark.name}"
          on.click={entering.enter(:skipped(index))}
        >
          <Icon name={icons.eye_off}/>
        </button>
      } else if @standing is :matched {
        <Icon name={icons.check} aria-label="Matched"/>
      }
    </span>
  </li>
}

fn standing_of(index: Size) -> Standing {
  if outlook.ride.matches.find(index) is not none { return :matched }
  if outlook.ride.skipped.has(index) { return :skipped }
  if index < outlook.ride.matches.frontier() { :unseen } else { :ahead }
}

// A time that's long after she means to stop would assume that she rides through the night.
fn arrival_text(estimate: Estimate) -> Text {
  if estimate.is_behind() { return "behind you?" }
  if estimate.arrival > outlook.stop_time + 2 * hour {
    "later"
  } else {
    clock.text(estimate.arrival)
  }
}
