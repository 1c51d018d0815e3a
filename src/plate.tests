import ./units { Depth, Span }

fn flat_plate() -> Plate {
  Plate.flat(Order { length: 2_000, width: 3_000, thickness: 40, radius: 2_000 }, Steel(420, 2))
}

fn rolls_at(span: Span, depth: Depth) -> Rolls { Rolls.at(span, depth) else panic("too tight") }

test "only the pressed stretch curves, and a lighter press leaves it alone" {
  var plate = flat_plate()
  plate.press(500, 600, 200_000)
  plate.press(550, 700, 100_000)
  expect [499, 500, 600, 601].map(point => plate.curve_at(point)) == [0, 61_250, 61_250, 0]
}

test "the force at first yield is the textbook's" {
  yield_moment = 420 * 3_000 * 40 * 40 / 6
  newtons = 4 * yield_moment / 1_000
  expect flat_plate().force(1_000, rolls_at(1_000, 12.5)) * 1_000 == newtons
}

test "the top roll is clear of plate that's curved more than it asks" {
  var plate = flat_plate()
  plate.press(1_000, 1_000, rolls_at(1_000, 100).bend())
  expect plate.force(1_000, rolls_at(1_000, 50)) == 0
  expect plate.force(1_001, rolls_at(1_000, 50)) > 0
  expect plate.force(1_000, rolls_at(1_000, 100)) == plate.force(1_001, rolls_at(1_000, 100))
}
