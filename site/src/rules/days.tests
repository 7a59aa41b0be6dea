import ./helpers { Planned, at_spring, at_village, marked, planned, skipped, tapped }
import ./units { exact, hour, minute }

fn of_day(time: Int) -> Text { "{time / hour % 24}:{(time / minute % 60).zero_pad(2)}" }

fn lines(plan: Planned?) -> List<Text> {
  found = plan else return []
  found.plan.days.map(day => {
    name = day.place.map(it => found.route.landmarks[it.landmark].name) else "camp"
    times = day.arrival.map(it => " {of_day(it.expected)} ({of_day(it.slow)})") else ""
    kind = if day.is_rest { " rest" } else { "" }
    "{exact(day.distance())} {name}{kind}{times}{if day.has_dry_night() { " dry" } else { "" }}"
  })
}

test "a day ends at a shelter, or else at water, or else at a camp, until the finish" {
  expect lines(planned(at_village(), 540)) == [
    "70.0 Hut 13:40 (14:50) dry",
    "90.0 Pump 14:00 (15:30)",
    "120.0 camp 16:00 (18:00) dry",
    "60.0 Town 12:00 (13:00)",
  ]
}

test "the nearest choice in reach comes first, and a day may end right at her stopping time" {
  expect lines(planned(at_spring(), 660, chosen: [3, 7]))
    == ["70.0 Well 15:40 (16:50)", "120.0 camp 16:00 (18:00) dry", "120.0 Town 16:00 (18:00)"]
  expect lines(planned(at_spring(), 660, chosen: [5, 3, 2]))[..3]
    == ["40.0 Hut 13:40 (14:20) dry", "30.0 Well 10:00 (10:30)", "100.0 Cairn 14:40 (16:20) dry"]
}

test "a shelter counts from halfway through the day exactly" {
  (distance, end) = each(("60", "60.0 Hut 13:00 (14:00) dry"), ("59.9", "90.0 Well 15:00 (16:30)"))
  notes = "0 Village\n{distance} Hut\n90 Well\n300 Town"
  expect lines(planned(at_village(), 540, notes: notes))[0] == end
}

test "landmarks at one distance go by the notes' order" {
  notes = "0 Village\n70 Old hut\n70 New hut\n70 Well\n300 Town"
  expect lines(planned(at_village(), 540, notes: notes))[0] == "70.0 New hut 13:40 (14:50) dry"
  expect lines(planned(at_village(), 540, chosen: [1, 3], notes: notes))[..2]
    == ["70.0 Old hut 13:40 (14:50) dry", "0.0 Well 8:00 (8:00)"]
}

test "a skipped landmark doesn't count, even if it's chosen or the last" {
  expect lines(planned(at_spring() + [skipped(2), skipped(7)], 660, chosen: [2]))
    == ["70.0 Well 15:40 (16:50)", "120.0 camp 16:00 (18:00) dry", "90.0 Fountain 14:00 (15:30)"]
}

test "a landmark that she may have passed is taken to be here, until she clearly has" {
  expect lines(planned(at_spring() + [marked(830, 10_720, :riding)], 830))[..2]
    == ["0.0 Hut 13:50 (13:50) dry", "88.0 Pump 13:52 (15:20)"]
  expect lines(planned(at_spring() + [marked(850, 10_750, :riding)], 850))[0]
    == "25.0 Well 15:50 (16:15)"
}

test "a shelter that she tapped today is in reach, even after her stopping time" {
  log = at_spring() + [marked(660, 10_300, :stopped), tapped(1140, 10_700, 2)]
  expect lines(planned(log, 1200))[0] == "0.0 Hut 19:00 (19:00) dry"
}

test "once her stopping time has gone she stays where she is, which isn't dry at a spring" {
  log = at_spring() + [marked(660, 10_300, :stopped)]
  expect lines(planned(log, 1081))[0] == "0.0 Spring 11:00 (11:00)"
  expect lines(planned(log, 1081 + 1440))[0] == "0.0 Spring"
  expect lines(planned(at_spring() + [marked(740, 10_500, :stopped)], 1081))[0] == "0.0 camp dry"
}

test "a camp is placed by the speed on each slope, and doesn't move while she rides toward it" {
  notes = "0 Village\n40 Pass, up\n400 Town, down"
  expect lines(planned(at_village(), each(540, 800), notes: notes))[0]
    == "92.8 camp 16:12 (18:00) dry"
}

test "no more than 30 days are planned" {
  plan = planned(at_village(), 540, start: 1050)?.plan else panic("she has started")
  expect plan.days.size == 30 and plan.days.all(it => not it.is_finish)
  expect plan.days[29].to.to_go == 280_000
}

test "there's nothing to plan before the start, or after the day of the finish" {
  expect planned([], 540) is none
  expect lines(planned([tapped(540, 0, 7)], 600)) == ["0.0 Town 9:00 (9:00)"]
  expect planned([tapped(540, 0, 7)], 600 + 1440) is none
  expect planned([tapped(540, 0, 6), marked(800, 500, :riding)], 800) is none
}

test "a rest day follows the day that ends at its landmark, and the later days move on by one" {
  without = lines(planned(at_spring(), 660, chosen: [2, 4]))
  expect lines(planned(at_spring(), 660, chosen: [2, 4], rests: [2, 4]))
    == without[..1] + ["0.0 Hut rest dry", without[1], "0.0 Pump rest"] + without[2..]
}

test "there's no rest at the finish, or at a landmark that's skipped, behind her or not chosen" {
  (log, minutes) = (at_spring() + [skipped(3), skipped(7), marked(850, 10_750, :riding)], 850)
  chosen: List<Size> = [0, 1, 2, 3, 6, 7]
  expect lines(planned(log, minutes, chosen: chosen, rests: chosen + [4]))
    == lines(planned(log, minutes, chosen: chosen))
  expect lines(planned([tapped(540, 0, 7)], 600, chosen: [7], rests: [7]))
    == ["0.0 Town 9:00 (9:00)"]
  expect planned([tapped(540, 0, 7)], 600 + 1440, chosen: [7], rests: [7]) is none
}

test "the rest is the day after her tap, whatever the hour, and staying on doesn't bring another" {
  log = at_spring() + [marked(660, 10_300, :stopped)]
  now = each(480, 960, 1200) + 1440
  expect lines(planned(log, now, chosen: [1], rests: [1]))
    == ["0.0 Spring rest"] + lines(planned(log, 480 + 1440))
  expect lines(planned(log, now + 1440, chosen: [1], rests: [1])) == lines(planned(log, now + 1440))
}

test "a rest day is one of the 30" {
  without = lines(planned(at_village(), 540, chosen: [0], start: 1050))
  expect without.size == 30
  expect lines(planned(at_village(), 540, chosen: [0], rests: [0], start: 1050))
    == without[..1] + ["0.0 Village rest"] + without[1..29]
}
