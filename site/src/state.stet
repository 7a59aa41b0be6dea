// What the page remembers: the rider's own journey, which is saved, and the sample, which isn't.
import json { Json }
import storage
import time { TimeOfDay }
import ./clock
import ./rules/journey { Journey }
import ./rules/sample
import ./rules/units { Time, minute }

pub type BreakMinutes = Int where 0 <= it <= 60

pub data Plan {
  stop_by: TimeOfDay = TimeOfDay { hour: 18, minute: 0, second: 0, ms: 0 },
  // For each hour of riding.
  break_minutes: BreakMinutes = 10,
}

data Saved { journey: Journey? = none, plan: Plan = Plan {} }
Saved is Json

data Sample { dawn: Time, journey: Journey, plan: Plan = Plan {}, scene: Size = 0 }

// The area :unsent survives a phone whose battery dies just after a tap.
live store = storage.slot("handlebar", Saved {}, area: :unsent)

var sample_day = new_sample()
var real_time = clock.read()

pub live is_sample = @store.value.journey is none
pub live journey = @store.value.journey else @sample_day.journey
pub live plan = if @is_sample { @sample_day.plan } else { @store.value.plan }
pub live scene = sample.scenes[@sample_day.scene]

pub live now = if @is_sample {
  Time(@sample_day.dawn + @scene.minutes * minute)
} else {
  @real_time
}

// A phone's timers stand still while its screen is off, so the clock is also read as that comes on.
task tick {
  loop {
    await sleep(10s)
    @real_time = clock.read()
  }
}

task wake {
  loop {
    await Window.wait_for(["visibilitychange", "focus"])
    @real_time = clock.read()
  }
}

fn new_sample() -> Sample {
  first_hour = TimeOfDay { hour: sample.first_hour, minute: 0, second: 0, ms: 0 }
  dawn = clock.today_at(first_hour, clock.read())
  Sample { dawn, journey: sample.morning(dawn) }
}

pub fn set_plan(chosen: Plan) {
  if @is_sample { @sample_day.plan = chosen } else { @store.change(it => it.plan = chosen) }
}
