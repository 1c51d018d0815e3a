import ./replies

const can = Order { length: 3_000, width: 3_000, thickness: 30, radius: 2_000 }

fn pressed() -> Machine {
  var bender = Machine()
  bender.load(can, Steel(420, 2))
  bender.make(:depth(120))
  bender
}

fn opened() -> Machine {
  var bender = pressed()
  bender.make(:depth(0))
  bender.set_support(:on)
  bender.open_bearing()
  bender
}

test "the bearing stays shut on a plate that isn't supported" {
  var bender = pressed()
  bender.make(:depth(0))
  expect bender.open_bearing() fails :unsupported
}

test "the rolls are unloaded once the top roll is raised, and not once it's clear of the plate" {
  var bender = pressed()
  bender.set_support(:on)
  expect bender.open_bearing() fails :loaded
  bender.make(:depth(60))
  expect bender.current().force() == 0
  expect bender.open_bearing() fails :loaded
  bender.make(:depth(0))
  bender.open_bearing()
  expect bender.bearing is :open
}

test "the slightest touch on the lightest plate counts as a load" {
  var bender = Machine()
  bender.load(Order { ..can, width: 100, thickness: 8 }, Steel(420, 2))
  bender.make(:depth(0.001))
  bender.set_support(:on)
  expect bender.open_bearing() fails :loaded
}

test "while the bearing is open, nothing moves and the support stays on" (move: Move) {
  var bender = opened()
  expect bender.make(move) fails :bearing_open
  expect bender.set_support(:off) fails :bearing_open
  expect bender == opened()
}

test "a plate comes off past the open bearing, which has to close before the next goes in" {
  var shut = pressed(), bender = opened()
  expect shut.unload() fails :bearing_closed

  bender.unload()
  expect bender.load(can, Steel(420, 2)) fails :bearing_open
  bender.close_bearing()
  expect bender == Machine { numbers_used: 1 }
  expect bender.open_bearing() fails :no_plate
  expect bender.set_support(:on) fails :no_plate
  expect bender.unload() fails :no_plate
}

test "once the last number is used, LOAD is refused, after its other refusals" {
  var bender = Machine { numbers_used: Size.largest() - 2 }
  bender.load(can, Steel(420, 2))
  expect bender.load(can, Steel(420, 2)) fails :occupied
  bender.set_support(:on)
  bender.open_bearing()
  bender.unload()
  expect bender.load(can, Steel(420, 2)) fails :bearing_open
  bender.close_bearing()
  expect bender.load(Order { ..can, length: 12_567 }, Steel(420, 2)) fails :overlap
  expect bender.load(can, Steel(420, 2)) fails :no_numbers
  expect bender == Machine { numbers_used: Size.largest() - 1 }
  expect replies.refused(:no_numbers) == "ERR no_numbers the plate numbers have run out"
}
