import ./entry { Entry }
import ./helpers { hill_forecast, hill_route, ride_of, marked, skipped, tapped }

fn water_after(log: [Entry]) -> Size? {
  ahead = hill_forecast([tapped(0, 0, 2)] + log, 0)
  next_water(ahead).map(at => ahead[at].landmark)
}

test "the next water is the nearest that's neither skipped nor clearly behind" {
  expect water_after([]) == 3
  expect water_after([skipped(3)]) == 5
  expect water_after([marked(30, 112, :riding)]) == 3
  expect water_after([marked(30, 113, :riding)]) == 5
  expect water_after([tapped(160, 400, 6)]) is none
}

// From the spring, the hut is 40 minutes away and the far village 120, or 50 and 150 if it's slow.
fn shelters_by(minutes: Int) -> (Size?, Size?) {
  ahead = hill_forecast([tapped(0, 0, 3)], 0)
  found = shelters(ahead, minutes * 60)
  (found.aim.map(at => ahead[at].landmark), found.beyond.map(at => ahead[at].landmark))
}

test "she aims for the farthest shelter that she'd reach even if the going is slow" {
  expect shelters_by(49) == (none, 4)
  expect shelters_by(50) == (4, 6)
  expect shelters_by(149) == (4, 6)
  expect shelters_by(150) == (6, 7)
  expect shelters_by(900) == (7, none)
}

test "a shelter is tight if she'd only reach it at her usual pace" {
  hut = hill_forecast([tapped(0, 0, 3)], 0)[0]
  expect [39, 40, 50].map(minutes => chance(hut, minutes * 60)) == [:too_far, :tight, :probable]
}

test "water that she has ridden past is pointed out, unless she skipped it" {
  log = [tapped(0, 0, 2), marked(30, 113, :riding)].list()
  expect missed_water(hill_forecast(log, 30))?.landmark == 3
  expect missed_water(hill_forecast(log + [skipped(3)], 30)) is none
}

fn behind_after(log: [Entry]) -> Behind? {
  shelter_behind(hill_route(), ride_of(log), Scale {}, hill_forecast(log, 0))
}

test "the shelter behind is the nearest, whether or not she tapped it" {
  expect behind_after([tapped(0, 0, 4)]) == Behind { landmark: 4, distance: 0 }
  expect behind_after([tapped(0, 0, 3), marked(9, 20, :riding)])
    == Behind { landmark: 0, distance: 32_000 }
  expect behind_after([tapped(0, 0, 3), marked(50, 130, :riding)])
    == Behind { landmark: 4, distance: 3_000 }
}
