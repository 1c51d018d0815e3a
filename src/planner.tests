import ./job { Job, Move }
import ./shape
import ./steel { Steel }
import ./units { Depth, Radius, Thickness, Width }

const can = Order { length: 12_566, width: 3_000, thickness: 30, radius: 2_000 }

// Even the thinnest, strongest plate settles within some 20 rounds of a move and a reading.
const max_steps = 60

// Carries out the advice, if it has a step.
fn take_step(edit work: Job) {
  match work.advice() {
    :pass(pass) => work.make(:stroke(:pass(pass.rolls.span, pass.rolls.depth)))
    :prebend(end, arm, proposal) => work.make(:stroke(:prebend(end, arm, proposal.rolls.depth)))
    :gauge(point) => _ = work.gauge(point)
    :raise => work.make(:depth(0))
    :done | :overbent(_) => {}
  }
}

// Takes each step until the advice ends or meets `until`, and returns those that were taken.
fn take_steps(edit work: Job, until: fn(Advice) -> Bool) -> List<Advice> {
  var steps = List<Advice>()
  for _ in 0..max_steps {
    advice = work.advice()
    if advice is :done | :overbent(_) or until(advice) { return steps }
    take_step(edit work)
    steps.push(advice)
  }

  panic("the advice never ends")
}

// Follows the advice as far as the first pre-bend, and returns each pass's depth in micrometers.
fn roll_body(edit work: Job) -> List<Int> {
  steps = take_steps(edit work, advice => advice is :prebend(_, _, _))
  steps.filter_map(step => if step is :pass(pass) { pass.rolls.depth.units } else { none })
}

// Follows the advice to its end, and returns the depths of the body's passes.
fn follow_advice(edit work: Job) -> List<Int> {
  depths = roll_body(edit work)
  is_overbent = work.plate.curves().any(curve => curve > work.plate.order.target())
  ends = take_steps(edit work, _ => false)

  // Unless the plate is overbent, its body has shown the springback, so an end takes one pre-bend.
  expect is_overbent
    or ends is [] | [:prebend(_, _, _)] | [:prebend(:lead, _, _), :prebend(:tail, _, _)]
  depths
}

// However the plan ended, nothing that its arm can reach is more than 0.1% too wide.
fn expect_finished_ends(work: Job) {
  order = work.plate.order
  reach = (choose_arm(order) else 600) + 20
  curves = work.plate.curves()
  expect curves[reach..=order.length - reach].all(
    curve => 1e9 / F64(curve) / F64(order.radius) <= 1.001
  )
}

fn expect_gentle_finish(order: Order, metal: Steel) {
  var work = Job(order, metal)
  depths = follow_advice(edit work) catch :force {
    expect worst_force(order, Rolls.raised(max_span)) > force_limit
    expect Job(order, metal).advice() is :pass(first) and first.is_heavy()
    expect work.advice() is :pass(refused) and refused.is_heavy()
    return
  }

  expect work.advice() == :done

  // terms/rolls.stet works out the 50.
  expect order.target() - 50 <= work.plate.curve_at(order.length / 2) <= order.target()
  expect work.plate.curves().all(curve => curve * order.radius <= 1_000_000_000)
  expect_finished_ends(work)

  var last_step = depths[0]
  for pass in 1..depths.size {
    step = depths[pass] - depths[pass - 1]
    expect 0 < step <= last_step
    last_step = step
  }
}

test "a tower can closes to a weldable gap in a few passes" {
  var work = Job(can, Steel(each(355, 500), each(1, 4)))
  expect roll_body(edit work).size <= 6
  expect 0.0 < shape.gap(shape.outline(work.plate.curves())) < 4.0
  expect shape.flats(work.plate.curves()) == shape.Flats { lead: 220, tail: 220 }

  expect follow_advice(edit work).is_empty()
  expect 0.0 < shape.gap(shape.outline(work.plate.curves())) < 2.0
  expect shape.flats(work.plate.curves()) == shape.Flats { lead: 70, tail: 70 }
}

test "ever gentler passes reach the target" (
  width: Width,
  thickness: Thickness,
  radius: Radius,
  metal: Steel,
) {
  expect_gentle_finish(Order { length: 2_000, width, thickness, radius }, metal)
}

test "ever gentler passes reach the target at the corners of the machine's range" {
  order = Order {
    length: 2_000,
    width: each(100, 4_000),
    thickness: each(8, 100),
    radius: each(1_000, 10_000),
  }

  expect_gentle_finish(order, Steel(each(355, 500), each(1, 4)))
}

test "thick plate gets a wider span, and plate that may be too strong gets a warning" {
  expect propose(can, 0).rolls.span == 400
  thick = propose(Order { ..can, thickness: 60 }, 0)
  expect thick.rolls.span > 700 and 7_800 < thick.max_force <= 8_000

  heavy = Order { ..can, thickness: 80 }
  expect propose(heavy, 0).rolls.span == 1_200 and propose(heavy, 0).max_force > 8_000
  var weak = Job(heavy, Steel(355, 1)), strong = Job(heavy, Steel(500, 4))
  _ = follow_advice(edit weak)
  expect weak.advice() == :done
  expect follow_advice(edit strong) fails :force
}

test "a kink is reported, and its reading doesn't spoil the rest of the plate" {
  var work = Job(can, Steel(420, 4))
  work.make(:depth(400))
  work.make(:depth(0))
  if each(true, false) { _ = work.gauge(620) }

  _ = follow_advice(edit work)
  expect work.advice() == :overbent(620)
  expect 499_950 <= work.plate.curve_at(621) <= 500_000
}

test "a point is overbent from the first micrometer that leaves it past the target" {
  var work = Job(can, Steel(420, 2))
  _ = follow_advice(edit work)
  work.make(:span(400))
  finish = propose(can, work.estimate.springback()).rolls
  var depth = finish.depth
  while work.plate.curve_at(work.position) <= 500_000 {
    expect work.advice() == :done
    depth += 0.001
    work.make(:depth(depth))
    work.make(:depth(0))
    _ = work.gauge(work.position)
  }

  expect work.advice() == :overbent(work.position)
}

test "done says nothing of the ends that the proposed arm can't reach, even if they're curved" {
  var work = Job(Order { ..can, thickness: 60 }, Steel(420, 2))
  work.make(:stroke(:prebend(:lead, 180, 18.36)))
  _ = follow_advice(edit work)
  expect work.advice() == :done

  reach = (choose_arm(work.plate.order) else panic("no arm is safe")) + 20
  expect shape.flats(work.plate.curves()).lead == 200 and 200 < reach
  expect work.plate.curve_at(reach - 1) < 200_000 and work.plate.curve_at(reach) >= 499_950
}

test "an end is due for its outermost point alone, and for none beyond it" {
  var work = Job(can, Steel(420, 2))
  _ = roll_body(edit work)
  :prebend(_, 50, proposal) = work.advice() else panic("no pre-bend was proposed")
  (end, point) = each((End.lead, 70), (End.tail, 12_496))
  var bends = List.filled(can.length + 1, proposal.rolls.bend())
  for body in 220..=12_346 { bends[body] = work.plate.bends[body] }

  bends[69] = 0
  bends[12_497] = 0
  expect advise(can, bends, work.estimate, work.rolls) == :done
  bends[point] -= 1
  expect advise(can, bends, work.estimate, work.rolls) is :prebend(due, 50, _) and due == end
}

test "after any work by hand, the advice ends and overbends nothing" (
  moves: List<Move>,
  metal: Steel,
) {
  var work = Job(Order { ..can, length: 2_000 }, metal)
  for move in moves {
    work.make(move) catch _ { continue }
    _ = work.gauge(1_000) catch :loaded { continue }
  }

  before = work.plate.curves()
  _ = follow_advice(edit work)
  after = work.plate.curves()
  expect every point, curve in after { curve <= max(before[point], 500_000) }
  expect (work.advice() is :done) == before.all(curve => curve <= 500_000)
  expect_finished_ends(work)
}

// Drawn moves seldom roll the whole plate, which is what leads straight to a reading.
test "the advice ends wherever the top roll was left after rolling it all by hand" (
  rolled: Depth,
  left: Depth,
  metal: Steel,
) {
  var work = Job(Order { ..can, length: 2_000 }, metal)
  moves: List<Move> = [:span(400), :feed(-400), :depth(rolled), :feed(1_560), :depth(left)]
  for move in moves {
    work.make(move) catch :too_tight { continue }
  }

  _ = follow_advice(edit work)
  expect work.advice() is :done | :overbent(_)
  expect_finished_ends(work)
}

test "after a change of target at any stage, the advice ends and overbends nothing" (
  thickness: Thickness,
  first: Radius,
  second: Radius,
  metal: Steel,
) {
  var work = Job(Order { length: 2_000, width: 100, thickness, radius: first }, metal)
  for _ in 0..each(1, 2, 3, 4, 30) { take_step(edit work) }

  before = work.plate.curves()
  work.set_target(second)
  _ = follow_advice(edit work)
  after = work.plate.curves()
  expect every point, curve in after { curve == before[point] or curve * second <= 1_000_000_000 }
  expect (work.advice() is :done) == before.all(curve => curve * second <= 1_000_000_000)
  expect_finished_ends(work)
}

test "the ends of any plate are finished, though its whole body is too tight" (
  width: Width,
  thickness: Thickness,
  radius: Radius,
  metal: Steel,
) {
  order = Order { length: 2_000, width, thickness, radius }
  var work = Job(order, metal)
  most = steel.worst_springback(thickness, order.target())
  too_tight = Rolls.bending_up_to(choose_span(order), order.target() + most + 100)
  work.make(:stroke(:pass(too_tight.span, too_tight.depth))) catch :force { return }

  expect follow_advice(edit work).is_empty()
  expect work.advice() == :overbent(rolls.end_margin(too_tight.span))
  expect_finished_ends(work)
}
