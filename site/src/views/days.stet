// The rest of the ride, a day at a time.
import icons { Icon }
import ../clock
import ../outlook
import ../rules/days { Day, most_days }
import ../rules/units { tenths }
import ./day_settings { DaySettings }
import ./load { Load }
import ./night_choices { NightChoices }

pub view Days() {
  <div class="stack days">
    if not outlook.starts_before_stopping {
      <p class="notice">
        "There’s no plan, because your start time isn’t before your stopping time. A riding day ends at 3 a.m."
      </p>
    } else if not outlook.ride.has_started() {
      <p class="notice">"Tap the landmark where you are, and the days ahead are planned here."</p>
    } else if outlook.days.last() is some(last) {
      if not outlook.ride.is_position_known() { <p class="notice warn">{roughness()}</p> }
      if not last.is_finish {
        <p class="notice warn">
          "The plan falls short: {most_days} days don’t take you to the finish."
        </p>
      }
      <ol aria-label="The days ahead">
        for i, day in outlook.days key i { <DayCard index={i} day={day}/> }
      </ol>
    } else {
      <p class="notice">"There’s nothing left to plan: no landmark is still ahead of you."</p>
    }
    <DaySettings/>
    <NightChoices/>
  </div>
}

view DayCard(index: Size, day: Day) {
  live waters = outlook.waters.filter(it => it.day == index and not it.is_finish)

  <li class="day" class.resting={day.is_rest}>
    <header>
      <h3>
        if index == 0 { "Today" } else { "Day {index + 1}" }
      </h3>
      <small>{clock.date_text(clock.days_after(outlook.today, index))}</small>
      <b class="distance">{outlook.unit.show(day.distance())}</b>
    </header>
    <p class="night">
      <strong>{day.place.map(it => outlook.name_of(it.landmark)) else "Camp"}</strong>
      if day.is_finish {
        <span class="tag"><Icon name={icons.flag}/>"Finish"</span>
      } else if day.place?.is_chosen == true {
        <span class="tag"><Icon name={icons.check}/>"Chosen"</span>
      }
      if day.has_roof() {
        <span class="tag roof"><Icon name={icons.house}/>"Roof"</span>
      } else {
        <span class="tag"><Icon name={icons.tent}/>"No roof"</span>
      }
      if day.has_dry_night() {
        <span class="tag dry"><Icon name={icons.droplet_off}/>"Dry"</span>
      } else if not day.is_finish {
        <span class="tag wet"><Icon name={icons.droplet}/>"Water"</span>
      }
    </p>
    <p class="arrival">
      <span>"Odometer " <b>{tenths(outlook.ride.trip.odometer + day.to.to_go)}</b></span>
      if day.is_rest {
        <strong>"Rest day"</strong>
      } else if day.arrival is some(arrival) {
        <span>
          <b>{clock.text(arrival.expected)}</b>
          ", or {clock.text(arrival.slow)} if slow"
        </span>
      } else {
        <span>"It’s past your stopping time"</span>
      }
    </p>
    if not @waters.is_empty() {
      <ul aria-label="Water">
        for water in @waters { <li><Load water={water}/></li> }
      </ul>
    }
  </li>
}

fn roughness() -> Text {
  if outlook.ride.trip.is_off_route() {
    "This plan is rough. It doesn’t count your way back to the route."
  } else {
    "This plan is rough until you tap a landmark."
  }
}
