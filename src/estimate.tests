import ./steel { Steel }
import ./units { Radius, Thickness }

fn reading_after(metal: Steel, thickness: Thickness, bend: Curvature) -> Reading {
  Reading { bend, curve: metal.curve_after(thickness, bend) }
}

test "after any changes of target, the best reading is the best of all that were taken" (
  metal: Steel,
  thickness: Thickness,
  steps: List<(Curvature, Radius)>,
) {
  var estimate = Estimate(), target = 500_000, taken = List<Reading>()
  for (bend, radius) in steps {
    reading = reading_after(metal, thickness, bend)
    taken.push(reading)
    estimate.learn(reading, target)

    target = 1_000_000_000 / radius
    estimate = estimate.for_target(target)
    within = taken.filter(earlier => earlier.curve * radius <= 1_000_000_000)
    expect estimate.best.bend == (within.map(earlier => earlier.bend).max() else 0)
    for earlier in taken {
      expect (estimate.verdict(earlier.bend) is :within_target) == within.has(earlier)
    }
  }
}

test "of readings with the same whole radius, the tightest counts, in any order" {
  // These leave radii of 2000.004, 2000, 1999.996 and 1999.992.
  var readings = [(700_000, 499_999), (700_001, 500_000), (700_002, 500_001), (700_003, 500_002)]
  if each(true, false) { readings.reverse() }

  var estimate = Estimate()
  for (bend, curve) in readings { estimate.learn(Reading { bend, curve }, 100_000) }

  at_2000 = estimate.for_target(500_000)
  expect at_2000.best.bend == 700_001
  expect at_2000.verdict(700_002) == :unmeasured and at_2000.verdict(700_003) == :past_target
  expect at_2000.for_target(1_000_000_000 / 1_999).best.bend == 700_003
  expect at_2000.for_target(1_000_000_000 / 2_001).springback() == 0
}

test "endless gauging doesn't pile up readings" {
  var estimate = Estimate()
  for curve in 0..=100_000 { estimate.learn(Reading { bend: curve + 1, curve }, 500_000) }

  expect estimate.readings == [Reading { bend: 100_001, curve: 100_000 }]
}
