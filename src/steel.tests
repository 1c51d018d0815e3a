// 420 MPa in 40 mm plate begins to yield at a radius of 10 m.
expect Steel(420, 2).curve_after(40, 100_000) == 0
expect Steel(420, 2).curve_after(40, 101_000) > 0

// At twice that bend, the textbook's springback is 1.375 times the elastic limit.
expect Steel(420, 2).curve_after(40, 200_000) == 62_500 * 98 / 100

test "stronger or thinner plate springs back more" {
  usual = Steel(400, 2).curve_after(30, 600_000)
  expect Steel(480, 2).curve_after(30, 600_000) < usual
  expect Steel(400, 2).curve_after(20, 600_000) < usual
}

// Adds up the stress in thin layers. The plate springs back until that moment is spent.
fn layered_curve(steel: Steel, thickness: Thickness, bend: Curvature) -> F64 {
  var moment = 0.0, stiffness = 0.0
  for layer in 0..2_000 {
    height = (F64(layer) + 0.5) / 2_000.0 * F64(thickness) / 2.0
    elastic_stress = 210_000.0 * height * F64(bend) / 1e9
    excess = max(elastic_stress - F64(steel.strength), 0.0)
    moment += height * (elastic_stress - excess + excess * F64(steel.hardening) / 100.0)
    stiffness += 210_000.0 * height * height
  }

  F64(bend) - moment / stiffness * 1e9
}

test "the formula agrees with a beam of layers" (
  steel: Steel,
  thickness: Thickness,
  bend: Curvature,
) {
  difference = F64(steel.curve_after(thickness, bend)) - layered_curve(steel, thickness, bend)
  expect difference.abs() < 4.0  // The formula rounds four times.
}

test "drawn steel covers the grade's range" {
  var rng = random.new(1), strengths = Set<Int>()
  for _ in 0..5_000 { strengths.add(Steel.draw(edit rng).strength) }
  expect strengths.size == 146
}
