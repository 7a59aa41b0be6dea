import ./helpers { Planned, at_spring, at_village, marked, planned, skipped }
import ./liters { liters }

fn loads(plan: Planned?, thirst: Thirst = Thirst { an_hour: 500, a_dry_night: 3000 }) -> Text {
  found = plan else panic("there's a plan")
  waters_on(found.plan, thirst)
    .map(
      it => "{found.route.landmarks[it.landmark].name} {it.load.map(load => liters(load)) else "-"}"
    )
    .join(", ")
}

test "a load covers the slow time to the next water and each dry night, to half a liter" {
  plan = planned(at_village(), 540)
  expect loads(plan) == "Village 1.5, Spring 6.0, Well 2.5, Pump 9.5, Fountain 1.5, Town -"
  expect loads(plan, Thirst { an_hour: 1000, a_dry_night: 2000 })
    == "Village 2.5, Spring 8.0, Well 5.0, Pump 14.5, Fountain 2.5, Town -"
  expect loads(plan, Thirst { an_hour: 0, a_dry_night: 1 })
    == "Village 0.0, Spring 0.5, Well 0.0, Pump 0.5, Fountain 0.0, Town -"
}

test "a skipped water is ridden past" {
  expect loads(planned(at_spring() + [skipped(3)], 660)).starts_with("Spring 8.5, Pump 9.5,")
}

test "the water that she's at has its whole load, until a reading shows progress" {
  expect loads(planned(at_spring(), 780)).starts_with("Spring 6.0, Well 2.5,")
  expect loads(planned(at_spring() + [marked(661, 10_301, :riding)], 661)).starts_with("Well 2.5,")
}

// The spring is expected at 1030, give or take 3.2. From 1033 the well is only 58 km on.
test "a water that she may have passed has the load for the whole way from it" {
  notes = "0 Village\n30 Spring\n91 Well"
  expect loads(planned(at_village() + [marked(672, 10_330, :riding)], 672, notes: notes))
    == "Spring 3.0, Well -"
}

test "a night at a hut is dry, even if there's water at the same distance" {
  (notes, expected) = each(
    ("0 Village\n70 Well\n70 Hut\n130 Pass", "Village 3.0, Well 5.5"),
    ("0 Village\n70 Hut\n70 Well\n130 Pass", "Village 6.0, Well 2.5"),
  )
  expect loads(planned(at_village(), 540, notes: notes)) == expected
}

// She camps at 108 km tonight, and then does 6 km a day.
test "a stretch that outlasts the 30 days has no load" {
  expect loads(planned(at_village(), 540, start: 1050))
    == "Village 1.5, Spring 3.0, Well 29.5, Pump -"
}

// That's 108 km today, and 120 on each of 29 more days.
test "a stretch that ends on the last evening has a load" {
  (distance, expected) = each(("3588", "Village 236.5, Well -"), ("3589", "Village -"))
  expect loads(planned(at_village(), 540, notes: "0 Village\n{distance} Well\n4000 Town"))
    == expected
}

test "a rest at a water changes no load" {
  expect loads(planned(at_spring(), 660, chosen: [1, 4], rests: [1, 4]))
    == loads(planned(at_spring(), 660, chosen: [1, 4]))
}

// With the 6.0 liters for one night at the hut, she'd have none for the second.
test "a rest at a dry place adds a dry night to the load before it, and to no other" {
  expect loads(planned(at_village(), 540, chosen: [2], rests: [2]))
    == "Village 1.5, Spring 9.0, Well 2.5, Pump 9.5, Fountain 1.5, Town -"
}
