// All that's worked out from the journey and the time. The views read it from here.
import ./clock
import ./rules/forecast { Estimate, learn }
import ./rules/ride { replay }
import ./state

pub live unit = state.journey.odometer_unit
pub live route = state.journey.route()
pub live ride = replay(@route.landmarks.size, state.journey.log).0
pub live learned = learn(@route, @ride, @unit)
pub live position = forecast.position(@route, @ride, @learned.scale)
pub live ahead = forecast.forecast(@route, @ride, @learned, state.now, state.plan.break_minutes)
pub live stop_time = clock.stopping_time(state.plan.stop_by, state.now)

pub fn name_of(landmark: Size) -> Text { @route.landmarks.get(landmark)?.name else "" }

pub fn estimate_for(landmark: Size) -> Estimate? {
  offset = landmark - @ride.matches.frontier()
  if offset < 0 { none } else { @ahead.get(offset) }
}
