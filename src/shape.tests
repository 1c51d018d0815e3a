// An even arc between two flat ends.
fn arc(length: Int, flat: Int, curve: Curvature) -> List<Curvature> {
  var curves = List<Curvature>()
  for point in 0..=length {
    curves.push(if flat <= point <= length - flat { curve } else { 0 })
  }

  curves
}

test "a flat plate's gap and flats are its length" {
  length = each(2_000, 2_001, 32_000)
  curves = arc(length, 0, 0)
  expect gap(outline(curves)) == F64(length)
  expect flats(curves) == Flats { lead: length, tail: length }
}

expect flats([0, 0, 5, 0, 5, 0]) == Flats { lead: 2, tail: 1 }

test "an even curve lies on its circle" {
  points = outline(arc(12_000, 300, 500_000))

  // A point's curve covers half a millimeter on each side of it.
  for point in points[300..11_701] {
    expect ((point.x - 299.5).hypot(point.y - 2_000.0) - 2_000.0).abs() < 0.001
  }
}

test "the gap agrees with trigonometry, before and after the ends pass" {
  length = each(2_000, 6_283, 10_000, 12_566, 12_570, 12_572, 12_700, 14_000)
  half_turn = F64(length - 599) / 2_000.0 / 2.0
  expected = 2.0 * (2_000.0 * half_turn.sin() + 299.5 * half_turn.cos())
  expect (gap(outline(arc(length, 300, 500_000))) - expected).abs() < 0.001
}

test "a curl at one end of a long flat isn't an overlap" {
  expect gap(outline(arc(10_000, 0, 0) + arc(5_800, 0, 1_000_000))) > 9_000.0
}
