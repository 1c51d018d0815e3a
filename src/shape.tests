// An even arc between two flat ends.
fn arc(length: Int, flat: Int, curve: Curvature) -> List<Curvature> {
  var curves = List<Curvature>()
  for point in 0..=length {
    curves.push(if flat <= point <= length - flat { curve } else { 0 })
  }

  curves
}

test "a flat plate's gap and flats are its length" {
  length = each(2_000, 2_001, 32_000)
  curves = arc(length, 0, 0)
  expect gap(outline(curves)) == F64(length)
  expect flats(curves) == Flats { lead: length, tail: length }
}

expect flats([0, 0, 5, 0, 5, 0]) == Flats { lead: 2, tail: 1 }

test "an even curve lies on its circle" {
  points = outline(arc(12_000, 300, 500_000))

  // A point's curve covers half a millimeter on each side of it.
  for point in points[300..11_701] {
    expect ((point.x - 299.5).hypot(point.y - 2_000.0) - 2_000.0).abs() < 0.001
  }
}

test "the gap agrees with trigonometry, before and after the ends pass" {
  length = each(2_000, 6_283, 10_000, 12_566, 12_570, 12_572, 12_700, 14_000)
  half_turn = F64(length - 599) / 2_000.0 / 2.0
  expected = 2.0 * (2_000.0 * half_turn.sin() + 299.5 * half_turn.cos())
  expect (gap(outline(arc(length, 300, 500_000))) - expected).abs() < 0.001
}

test "the peak is the angle that the outline leaves between its ends" {
  curves = arc(12_566, each(60, 220, 620), each(480_000, 500_000, 540_000))
  points = outline(curves)
  tail = points[12_566].minus(points[12_565])
  short_of_a_circle = tau - 12_566.0 / 2_000.0
  ridge = -tail.y.atan2(tail.x) - short_of_a_circle
  expect (peak(curves, 2_000) - ridge.to_degrees()).abs() < 1e-6
}

test "a curl at one end of a long flat isn't an overlap" {
  expect gap(outline(arc(10_000, 0, 0) + arc(5_800, 0, 1_000_000))) > 9_000.0
}

type StretchLength = Int where 1 <= it <= 8_000
type Stretch { length: StretchLength, curve: Curvature }
type Stretches = List<Stretch> where it.size <= 4

fn rolled(stretches: [Stretch]) -> List<Curvature> {
  stretches.flat_map(stretch => List.filled(stretch.length, stretch.curve))
}

type LoopRadius = Int where 400 <= it <= 3_000
type LoopDegrees = Int where 200 <= it <= 800

// An arc between two flats that reach 100 mm past where they cross. Past a full turn, the arc lies
// over itself.
fn crossed_loop(radius: LoopRadius, degrees: LoopDegrees) -> List<Curvature> {
  to_crossing = F64(radius) * (F64(max(360 - degrees, 0)) / 2.0).to_radians().tan()
  flat = to_crossing.to_int_clamped(0, 32_000) + 100
  curved = (F64(radius) * F64(degrees).to_radians()).to_int_clamped(0, 64_000)
  arc(curved + 2 * flat, flat, 1_000_000_000 / radius)
}

test "a plate that crosses itself has no gap to weld, whatever lies to each side of the loop" (
  lead: Stretches,
  radius: LoopRadius,
  degrees: LoopDegrees,
  tail: Stretches,
) {
  expect gap(outline(rolled(lead) + crossed_loop(radius, degrees) + rolled(tail))) < 0.0
}

// By Schur's bow lemma, its ends are at least as far apart as the circle would leave them.
test "a plate that fits its circle and is nowhere tighter always has a gap" (
  radius: units.Radius,
  slacker: List<(u16, Stretch)>,
) {
  target = 1_000_000_000 / radius
  var curves = arc(radius * 6_283 / 1_000, each(60, 220), target)
  for (start, stretch) in slacker {
    first = Int(start) % curves.size
    for point in first..min(first + stretch.length, curves.size) {
      curves[point] = min(curves[point], stretch.curve % target)
    }
  }

  expect gap(outline(curves)) > 0.0
}

test "a long flat doesn't cross itself by rounding, at any slant" {
  for curved in 10..3_000 by 10 {
    expect gap(outline(arc(curved, 0, 1_000_000) + arc(12_000, 0, 0))) > 0.0
  }
}
