import ./replies

const can = Order { length: 3_000, width: 3_000, thickness: 30, radius: 2_000 }

fn pressed() -> Machine {
  var bender = Machine()
  bender.load(can, Steel(420, 2))
  bender.make(:depth(120))
  bender
}

fn opened() -> Machine {
  var bender = pressed()
  bender.make(:depth(0))
  bender.set_support(:on)
  bender.open_bearing()
  bender
}

test "the bearing stays shut on a plate that isn't supported" {
  var bender = pressed()
  bender.make(:depth(0))
  expect bender.open_bearing() fails :unsupported
}

test "the rolls are unloaded once the top roll is raised, and not once it's clear of the plate" {
  var bender = pressed()
  bender.set_support(:on)
  expect bender.open_bearing() fails :loaded
  bender.make(:depth(60))
  expect bender.current().force() == 0
  expect bender.open_bearing() fails :loaded
  bender.make(:depth(0))
  bender.open_bearing()
  expect bender.bearing is :open
}

test "the slightest touch on the lightest plate counts as a load" {
  var bender = Machine()
  bender.load(Order { ..can, width: 100, thickness: 8 }, Steel(420, 2))
  bender.make(:depth(0.001))
  bender.set_support(:on)
  expect bender.open_bearing() fails :loaded
}

test "while the bearing is open, nothing moves and the support stays on" (move: Move) {
  var bender = opened()
  expect bender.make(move) fails :bearing_open
  expect bender.set_support(:off) fails :bearing_open
  expect bender == opened()
}

test "a plate comes off past the open bearing, which has to close before the next goes in" {
  var shut = pressed(), bender = opened()
  expect shut.unload() fails :bearing_closed

  bender.unload()
  expect bender.load(can, Steel(420, 2)) fails :bearing_open
  bender.close_bearing()
  expect bender == Machine { numbers_used: 1 }
  expect bender.open_bearing() fails :no_plate
  expect bender.set_support(:on) fails :no_plate
  expect bender.unload() fails :no_plate
}

test "once the last number is used, LOAD is refused, after its other refusals" {
  var bender = Machine { numbers_used: Size.largest() - 2 }
  bender.load(can, Steel(420, 2))
  expect bender.load(can, Steel(420, 2)) fails :occupied
  bender.set_support(:on)
  bender.open_bearing()
  bender.unload()
  expect bender.load(can, Steel(420, 2)) fails :bearing_open
  bender.close_bearing()
  expect bender.load(Order { ..can, length: 12_567 }, Steel(420, 2)) fails :overlap
  expect bender.load(can, Steel(420, 2)) fails :no_numbers
  expect bender == Machine { numbers_used: Size.largest() - 1 }
  expect replies.refused(:no_numbers) == "ERR no_numbers the plate numbers have run out"
}

test "a new target bends nothing, under load or with the bearing open" (radius: Radius) {
  var bender = if each(true, false) { pressed() } else { opened() }
  before = copy bender
  bender.set_target(radius)

  (was, now) = (before.current(), bender.current())
  expect now.plate.order == Order { ..can, radius } and now.plate.curves() == was.plate.curves()
  expect (now.rolls, now.position, now.force()) == (was.rolls, was.position, was.force())
  expect (bender.support, bender.bearing) == (before.support, before.bearing)
}

test "only a wider target takes a new number" {
  var bender = pressed()
  for (radius, number) in [(2_000, 1), (1_999, 1), (2_000, 2), (2_000, 2), (2_001, 3), (1_000, 3)] {
    bender.set_target(radius)
    expect bender.numbers_used == number
  }
}

test "once the last number is used, only a wider target is refused" {
  var bender = Machine { numbers_used: Size.largest() - 2 }
  bender.load(can, Steel(420, 2))
  before = copy bender
  expect bender.set_target(2_001) fails :no_numbers
  expect bender.set_target(2_001, 1) fails :wrong_plate
  expect bender.set_target(2_001, Size.largest() - 1) fails :no_numbers
  bender.set_target(2_000)
  expect bender == before
  bender.set_target(1_999)
  expect bender.current().plate.order.radius == 1_999
}
