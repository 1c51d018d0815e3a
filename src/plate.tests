import ./steel { Hardening, Strength }
import ./units { Arm, Depth, End, Span, Thickness, Width }

fn flat_plate() -> Plate {
  Plate.flat(Order { length: 2_000, width: 3_000, thickness: 40, radius: 2_000 }, Steel(420, 2))
}

fn rolls_at(span: Span, depth: Depth) -> Rolls { Rolls.at(span, depth) else panic("too tight") }

test "only the pressed stretch curves, and a lighter press leaves it alone" {
  var plate = flat_plate()
  plate.press(500, 600, 200_000)
  plate.press(550, 700, 100_000)
  expect [499, 500, 600, 601].map(point => plate.curve_at(point)) == [0, 61_250, 61_250, 0]
}

test "the force at first yield is the textbook's" {
  yield_moment = 420 * 3_000 * 40 * 40 / 6
  newtons = 4 * yield_moment / 1_000
  expect flat_plate().force(1_000, rolls_at(1_000, 12.5)) * 1_000 == newtons
}

test "the top roll is clear of plate that's curved more than it asks" {
  var plate = flat_plate()
  plate.press(1_000, 1_000, rolls_at(1_000, 100).bend())
  expect plate.force(1_000, rolls_at(1_000, 50)) == 0
  expect plate.force(1_001, rolls_at(1_000, 50)) > 0
  expect plate.force(1_000, rolls_at(1_000, 100)) == plate.force(1_001, rolls_at(1_000, 100))
}

// At twice the bend of first yield, the textbook's moment is 11/8 of the yield moment, which takes
// 1344 kN here. Hardening puts 2% of the elastic beam's in place of 2% of that.
test "the force past yield is the textbook's" {
  force = flat_plate().force(1_000, rolls_at(1_000, 25))
  expect F64(force) == (0.98 * 1_344.0 * 11.0 / 8.0 + 0.02 * 1_344.0 * 2.0).ceil()
}

// That bend leaves a curve of 61,250, and the plate is elastic again up to the same bend.
test "the force on curved plate is the textbook's" {
  var plate = flat_plate()
  plate.press(1_000, 1_000, 200_000)
  expect plate.force(1_000, rolls_at(1_000, 7.656)) == 0
  expect plate.force(1_000, rolls_at(1_000, 7.657)) == 1
  expect plate.force(1_000, rolls_at(1_000, 20.156)) == 1_344
}

// A model of one point of the plate, in newtons and millimeters, that shares no formula with the
// code. It follows the stress in each thin layer of the upper half through every bend and release.
type Beam { width: F64, thickness: F64, hardening: F64, curvature: F64 = 0.0, layers: List<Layer> }
type Layer { height: F64, stress: F64 = 0.0, strength: F64 }

const layer_count = 2_000

fn Beam.new(order: Order, strength: Strength, hardening: Hardening) -> Beam {
  thickness = F64(order.thickness)
  layers = List.filled_by(layer_count, index => {
    Layer {
      height: (F64(index) + 0.5) / F64(layer_count) * thickness / 2.0,
      strength: F64(strength),
    }
  })

  Beam { width: F64(order.width), thickness, hardening: F64(hardening) / 100.0, layers }
}

fn Beam.bend_to(edit self, curvature: F64) {
  for edit layer in @layers {
    layer.stress += 210_000.0 * layer.height * (curvature - @curvature)
    excess = layer.stress.abs() - layer.strength
    if excess > 0.0 {
      layer.strength += @hardening * excess
      layer.stress = if layer.stress > 0.0 { layer.strength } else { -layer.strength }
    }
  }

  @curvature = curvature
}

fn Beam.layer_area(self) -> F64 { @width * @thickness / F64(layer_count) }

fn Beam.moment(self) -> F64 {
  @layer_area() * @layers.sum(layer => layer.stress * layer.height)
}

fn Beam.stiffness(self) -> F64 {
  @layer_area() * @layers.sum(layer => 210_000.0 * layer.height * layer.height)
}

// Presses the beam and lets it go, and returns the force in kN. The bottom rolls are `lead` and
// `tail` from the top roll, and each bears the moment over its own distance.
fn Beam.press(edit self, lead: F64, tail: F64, depth: F64) -> F64 {
  curvature = 2.0 * depth / (lead * tail)
  if curvature <= @curvature { return 0.0 }
  @bend_to(curvature)
  force = (@moment() / lead + @moment() / tail) / 1_000.0
  @bend_to(@curvature - @moment() / @stiffness())
  expect (@moment() / @stiffness()).abs() < 1e-12  // No layer yielded on the way back.
  force
}

fn expect_beams_force(order: Order, strength: Strength, hardening: Hardening, settings: [Rolls]) {
  var plate = Plate.flat(order, Steel(strength, hardening)), beam = Beam(order, strength, hardening)
  for setting in settings {
    lead = F64(setting.span) / 2.0 + F64(setting.offset)
    tail = F64(setting.span) - lead
    expected = beam.press(lead, tail, F64(setting.depth.units) / 1_000.0)

    // The code rounds a curvature five times, by up to a billionth, and then rounds up to a kN.
    rounding = beam.stiffness() * 5e-9 * (1.0 / lead + 1.0 / tail) / 1_000.0
    expect -rounding <= F64(plate.force(0, setting)) - expected <= rounding + 1.0
    plate.press(0, 0, setting.bend())
    expect (F64(plate.curve_at(0)) - beam.curvature * 1e9).abs() < 5.0
  }
}

test "the force agrees with a beam of layers, after any bends" (
  width: Width,
  thickness: Thickness,
  strength: Strength,
  hardening: Hardening,
  presses: List<(Span, Curvature)>,
) {
  order = Order { length: 2_000, width, thickness, radius: 2_000 }
  settings = presses.map(((span, bend)) => Rolls.bending_up_to(span, bend))
  expect_beams_force(order, strength, hardening, settings)
}

test "the force agrees with a beam of layers, with the top roll moved toward either end" (
  width: Width,
  thickness: Thickness,
  strength: Strength,
  hardening: Hardening,
  presses: List<(End, Arm, Curvature)>,
) {
  order = Order { length: 2_000, width, thickness, radius: 2_000 }
  settings = presses.map(((end, arm, bend)) => {
    depth = units.Millimeters.units(bend * arm * (1_200 - arm) / 2_000_000)
    Rolls.toward(end, arm, depth) else panic("too tight")
  })

  expect_beams_force(order, strength, hardening, settings)
}

// Each bend is followed by some that only flex the curve that it left, or don't touch it.
test "the force agrees with a beam of layers up to the tightest bend, at the range's corners" {
  order = Order { length: 2_000, width: each(100, 4_000), thickness: each(8, 100), radius: 2_000 }
  span = each(400, 1_200)
  var settings = List<Rolls>()
  for bend in [30_000, 60_000, 120_000, 450_000, 700_000, 1_300_000, 2_500_000] {
    for percent in [100, 98, 90, 60, 20] {
      settings.push(Rolls.bending_up_to(span, bend * percent / 100))
    }
  }

  expect_beams_force(order, each(355, 500), each(1, 4), settings)
}
