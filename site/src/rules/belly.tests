import ./meals { stored_pose }

fn snug(meal: Meal) -> Swallowed { Swallowed { meal, pose: stored_pose(meal) } }

fn fed(menu: [Meal]) -> Belly {
  var belly = Belly()
  for meal in menu { _ = belly.swallow(snug(meal)) }

  belly
}

test "a meal that sticks out is refused, and one that fits goes down once" {
  var belly = Belly()
  expect not belly.swallow(Swallowed { meal: :sofa, pose: Meal.sofa.first_pose() })
  expect belly.swallow(snug(:sofa))
  expect not belly.swallow(Swallowed { ..snug(:sofa), was_shown: true })
  expect belly.contents == [snug(:sofa)]
}

test "the next meal skips those that are eaten, and goes round" {
  belly = fed([:tea_crate, :quartz, :great_shard])
  expect belly.next_uneaten(:anchor) == :anchor
  expect belly.next_uneaten(:quartz) == :sea_chest
  expect belly.next_uneaten(:great_shard) == :cheese
  expect fed(Meal.all).next_uneaten(:sofa) is none
}

test "the belly's volume is the sum of its meals'" {
  // These are 50 × 48 × 150 mm and 70 × 52 × 116 mm, since shearing a crate keeps its volume.
  expect fed([:tea_crate, :crushed_crate]).liters().is_near(0.36 + 0.42224, 1e-9)
}

test "a saved belly reads back, unless it breaks a rule" {
  belly = fed([:piano, :cheese])
  expect json.try_decode<Belly>(json.encode(belly)) == belly

  crate = json.encode(snug(:tea_crate))
  stuck = json.encode(Swallowed { meal: :sofa, pose: Meal.sofa.first_pose() })
  expect json.try_decode<Belly>(`{"contents":[` + crate + `]}`) is not none
  expect json.try_decode<Belly>(`{"contents":[` + "{crate},{crate}" + `]}`) is none
  expect json.try_decode<Belly>(`{"contents":[` + stuck + `]}`) is none
}

// End-on and raised by this many hundredths, the crate is (43 - 0.12 × up) / 13 mm from the upper
// lips.
fn crate_at(up: Int) -> Pose { Pose { up } }

test "a first gulp is a best unless it was shown, as it is in an earlier version's save" {
  belly = json.decode<Belly>(
    `{"contents":[{"meal":"tea_crate","pose":{"up":234}},`
      + `{"meal":"quartz","pose":{"up":-464},"was_shown":true}]}`
  )

  menu = [Meal.tea_crate, Meal.quartz, Meal.sofa]
  expect menu.map(meal => belly.best(meal)) == [some(11), none, none]
  expect menu.map(meal => belly.stars(meal)) == [1, 0, 0]
}

test "a second helping is a new best only if it's a tenth wider as shown" {
  var belly = Belly()
  expect belly.swallow_again(:tea_crate, crate_at(0)) == :refused

  // These leave 0.003, 0.095, 0.105, 1.148, 1.157 and 1.249 mm.
  _ = belly.swallow(Swallowed { meal: :tea_crate, pose: crate_at(358) })
  expect belly.swallow_again(:tea_crate, crate_at(348)) == :no_better
  expect belly.swallow_again(:tea_crate, crate_at(347)) == :new_best
  expect belly.swallow_again(:tea_crate, crate_at(234)) == :new_best
  expect belly.swallow_again(:tea_crate, crate_at(233)) == :new_best
  expect belly.swallow_again(:tea_crate, crate_at(223)) == :no_better

  expect belly.swallow_again(:tea_crate, crate_at(359)) == :refused
  expect belly.best_pose(:tea_crate) == crate_at(233) and belly.best(:tea_crate) == 12
  expect belly.contents == [Swallowed { meal: :tea_crate, pose: crate_at(358) }]
}

test "recovering keeps the larger best, even from an entry that was saved over" {
  var shown = Belly(), by_hand = Belly(), started_over = Belly(feast_id: "new")
  _ = shown.swallow(Swallowed { ..snug(:tea_crate), was_shown: true })
  _ = by_hand.swallow(Swallowed { meal: :tea_crate, pose: crate_at(0) })
  expect shown.has_losses_since(by_hand) and not by_hand.has_losses_since(shown)
  shown.recover(by_hand)
  expect shown.best(:tea_crate) == 33 and shown.contents[0].was_shown

  _ = shown.swallow_again(:tea_crate, crate_at(-100))
  shown.recover(by_hand)
  by_hand.recover(shown)
  started_over.recover(shown)
  expect [shown, by_hand, started_over].map(it => it.best(:tea_crate)) == [some(42), some(42), none]
}

test "a saved best reads back, unless it doesn't fit or its meal is uneaten" {
  with_best = `{"contents":[{"meal":"tea_crate","pose":{"up":234}}],"later_bests":[[MEAL,POSE]]}`
  save = with_best.replace("MEAL", `"tea_crate"`)
  belly = json.decode<Belly>(save.replace("POSE", `{"up":0}`))
  expect belly.best(:tea_crate) == 33 and json.try_decode<Belly>(json.encode(belly)) == belly
  expect json.try_decode<Belly>(save.replace("POSE", `{"up":359}`)) is none

  uneaten = with_best.replace("MEAL", `"quartz"`).replace("POSE", `{"up":-464}`)
  expect json.try_decode<Belly>(uneaten) is none
}
