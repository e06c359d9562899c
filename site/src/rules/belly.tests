import ./meals { stored_pose }

fn snug(meal: Meal) -> Swallowed { Swallowed { meal, pose: stored_pose(meal) } }

fn fed(menu: [Meal]) -> Belly {
  var belly = Belly()
  for meal in menu { _ = belly.swallow(snug(meal)) }

  belly
}

test "a meal that sticks out is refused, and one that fits goes down once" {
  var belly = Belly()
  expect not belly.swallow(Swallowed { meal: :sofa, pose: Meal.sofa.first_pose() })
  expect belly.swallow(snug(:sofa))
  expect not belly.swallow(Swallowed { ..snug(:sofa), was_shown: true })
  expect belly.contents == [snug(:sofa)]
}

test "the next meal skips those that are eaten, and goes round" {
  belly = fed([:tea_crate, :quartz, :great_shard])
  expect belly.next_uneaten(:anchor) == :anchor
  expect belly.next_uneaten(:quartz) == :sea_chest
  expect belly.next_uneaten(:great_shard) == :cheese
  expect fed(Meal.all).next_uneaten(:sofa) is none
}

test "the belly's volume is the sum of its meals'" {
  // These are 50 × 48 × 150 mm and 70 × 52 × 116 mm, since shearing a crate keeps its volume.
  expect fed([:tea_crate, :crushed_crate]).liters().is_near(0.36 + 0.42224, 1e-9)
}

test "a saved belly reads back, unless it breaks a rule" {
  belly = fed([:piano, :cheese])
  expect json.try_decode<Belly>(json.encode(belly)) == belly

  crate = json.encode(snug(:tea_crate))
  stuck = json.encode(Swallowed { meal: :sofa, pose: Meal.sofa.first_pose() })
  expect json.try_decode<Belly>(`{"contents":[` + crate + `]}`) is not none
  expect json.try_decode<Belly>(`{"contents":[` + "{crate},{crate}" + `]}`) is none
  expect json.try_decode<Belly>(`{"contents":[` + stuck + `]}`) is none
}
