// All that's worked out from the journey and the time. The views read it from here.
import ./clock
import ./rules/days { Hours, most_days, plan_days }
import ./rules/forecast { Estimate, learn }
import ./rules/loads { Thirst, need_on, waters_on }
import ./rules/ride { replay }
import ./rules/way { TapDay, way_ahead }
import ./state

pub live unit = state.journey.odometer_unit
pub live route = state.journey.route()
pub live ride = replay(@route.landmarks.size, state.journey.log)
pub live learned = learn(@route, @ride, @unit)
pub live position = forecast.position(@route, @ride, @learned.scale)
pub live ahead = forecast.forecast(@route, @ride, @learned, state.now, state.settings.break_minutes)
pub live today = clock.riding_day(state.now)
pub live stop_time = clock.during(@today, state.settings.stop_by)

pub live starts_before_stopping = clock.is_before(state.settings.start_at, state.settings.stop_by)

live hours = List.filled_by(most_days, i => {
  day = clock.days_after(@today, i)
  Hours {
    start: clock.during(day, state.settings.start_at),
    stop: clock.during(day, state.settings.stop_by),
  }
})

live tap_day = match @ride.matches.all.last().map(it => clock.riding_day(it.time)) {
  some(day) if day == @today => TapDay.today
  some(day) if day == clock.days_after(@today, -1) => TapDay.yesterday
  else => TapDay.another
}

pub live way = if @starts_before_stopping {
  (breaks, chosen, rests) =
    (state.settings.break_minutes, state.journey.chosen, state.journey.rests)
  way_ahead(@route, @ride, @learned, state.now, breaks, @tap_day, chosen, rests)
} else {
  none
}

live plan = @way.map(it => plan_days(it, @hours, state.now))
pub live days = @plan?.days else []

live thirst = Thirst {
  an_hour: state.settings.water_an_hour,
  a_dry_night: state.settings.water_a_dry_night,
}

pub live waters = @plan.map(it => waters_on(it, @thirst)) else []
pub live need = if @plan is some(plan) { need_on(plan, @stop_time, @thirst) } else { none }

pub fn name_of(landmark: Size) -> Text { @route.landmarks.get(landmark)?.name else "" }

pub fn estimate_for(landmark: Size) -> Estimate? {
  offset = landmark - @ride.matches.frontier()
  if offset < 0 { none } else { @ahead.get(offset) }
}
