// The geometry of the three rolls. The plate lies on two bottom rolls, and the top roll presses it
// down midway between them, or nearer to one for a pre-bend.
part terms/rolls

import ./steel { elastic_modulus }
import ./units {
  curvature_scale, max_arm, max_curvature, max_span, min_arm, Arm, Curvature, Depth, End, Length,
  Millimeters, Order, Span,
}

pub const force_limit = 8_000  // in kN

const grip = 20  // How far the plate has to reach past each bottom roll.

// A shallow arc through the three rolls has a curvature of 8 depth / (span^2 - 4 offset^2). A
// Depth's units are micrometers.
const arc_factor = 8 * curvature_scale / 1_000

// How far the top roll is from the middle, toward the plate's tail.
pub type Offset = Int where min_arm - max_arm <= it <= max_arm - min_arm

// `span` is the distance between the bottom rolls, and at depth 0 the top roll touches flat plate.
pub type Rolls {
  pub readonly span: Span,
  pub readonly depth: Depth,
  pub readonly offset: Offset = 0,
} where (offset == 0 or span == max_span) and bend_at(span, offset, depth) <= max_curvature

// Returns none if the plate would be bent tighter than the top roll itself.
pub fn Rolls.at(span: Span, depth: Depth) -> Rolls? {
  claim (result is none) == (8_000_000 * depth.units / (span * span) > 1_000_000_000 / 400)
  claim if result is some(setting) {
    setting.span == span and setting.depth == depth and setting.offset == 0
  }

  if bend_at(span, 0, depth) <= max_curvature { Rolls { span, depth } } else { none }
}

// The same, with the top roll `arm` from the bottom roll that's nearer that end.
pub fn Rolls.toward(end: End, arm: Arm, depth: Depth) -> Rolls? {
  spec bend = 2_000_000 * depth.units / (arm * (1_200 - arm))
  claim (result is none) == (bend > 1_000_000_000 / 400)
  claim if result is some(setting) {
    setting.is_toward(end, arm) and setting.depth == depth and setting.bend() == bend
  }

  claim if result is some(setting) { setting.beam_span() == arm * (1_200 - arm) }

  offset = offset_toward(end, arm)
  if bend_at(max_span, offset, depth) > max_curvature { return none }
  Rolls { span: max_span, depth, offset }
}

fn offset_toward(end: End, arm: Arm) -> Offset {
  match end {
    :lead => arm - max_arm
    :tail => max_arm - arm
  }
}

pub fn Rolls.raised(span: Span) -> Rolls { Rolls { span, depth: 0 } }

pub fn Rolls.raised_toward(end: End, arm: Arm) -> Rolls {
  Rolls { span: max_span, depth: 0, offset: offset_toward(end, arm) }
}

// Only raised rolls count as unloaded. A force of 0 speaks for just the point under the top roll.
pub fn Rolls.is_raised(self) -> Bool { @depth == 0 }

// The deepest setting that bends no tighter than `bend`.
pub fn Rolls.bending_up_to(span: Span, bend: Curvature) -> Rolls {
  claim result.span == span and bend - pass_shortfall() <= result.bend() <= bend

  Rolls { span, depth: Millimeters.units(bend * span * span / arc_factor) }
}

// The deepest pre-bend that's no tighter than `bend`, once its own bend is rounded down.
pub fn Rolls.prebending_up_to(end: End, arm: Arm, bend: Curvature) -> Rolls {
  claim Rolls.toward(end, arm, result.depth) == result
  claim bend - prebend_shortfall() <= result.bend() <= bend
  claim 2_000_000 * (result.depth.units + 1) / (arm * (1_200 - arm)) > bend

  micrometers = ((bend + 1) * 4 * arm * (max_span - arm) - 1) / arc_factor
  Rolls { ..Rolls.raised_toward(end, arm), depth: Millimeters.units(micrometers) }
}

pub fn Rolls.bend(self) -> Curvature { bend_at(@span, @offset, @depth) }

fn bend_at(span: Span, offset: Offset, depth: Depth) -> Int {
  arc_factor * depth.units / (span * span - 4 * offset * offset)
}

// How near the middle of the span may come to an end of the plate. A pass leaves that much flat.
pub fn end_margin(span: Span) -> Int { span.ceil_div(2) + grip }

pub data Stretch { first: Int, last: Int }

// The points that a pre-bend rolls. It goes from as near to the end as its arm allows, as far as a
// pass at the widest span would leave flat.
pub fn prebend_stretch(length: Length, end: End, arm: Arm) -> Stretch {
  claim every point: Int {
    (result.first <= point <= result.last) == is_in_stretch(length, end, arm, point)
  }

  near = arm + grip
  far = end_margin(max_span)
  match end {
    :lead => Stretch { first: near, last: far }
    :tail => Stretch { first: length - far, last: length - near }
  }
}

// Whether the rolls hold a plate whose leading end is `position` past the top roll.
pub fn Rolls.hold(self, length: Length, position: Int) -> Bool {
  end_margin(@span) <= position - @offset <= length - end_margin(@span)
}

// The span at which a top roll in the middle would take the same force for the same bend. That's
// span - 4 offset^2 / span, which is a whole number of 300ths of a millimeter.
pub type BeamSpan = Int where min_arm * (max_span - min_arm) <= it <= beam_scale * max_span

const beam_scale = max_span / 4

pub fn Rolls.beam_span(self) -> BeamSpan { beam_scale * @span - @offset * @offset }

// The force in kN that holds a plate `springback` tighter than it would rest. For a beam on two
// supports, that's 4 M / span, where M = E I springback and I = width * thickness^3 / 12.
pub fn force(order: Order, span: BeamSpan, springback: Curvature) -> Int {
  // It's rounded up, so that no load at all can hide behind a reading of 0.
  claim result >= 0 and (result == 0) == (springback == 0)

  section = order.width * order.thickness * order.thickness * order.thickness
  (elastic_modulus / 1_000 * section * springback).ceil_div(3 * curvature_scale / beam_scale * span)
}

pub proof fn force_grows(order: Order, span: BeamSpan, less: Curvature, more: Curvature) {
  require less <= more

  claim force(order, span, less) <= force(order, span, more)

  // The prover manages without these steps, but only after a long search.
  stiffness = 210 * (order.width * order.thickness * order.thickness * order.thickness)
  mul_monotonic(less, more, stiffness)
  quotient_grows(stiffness * less, stiffness * more, 10_000_000 * span)
}

// Raising the top roll or spreading the bottom ones never tightens the bend.
pub proof fn bend_eases(easy: Rolls, hard: Rolls) {
  require easy.span >= hard.span, easy.depth <= hard.depth, easy.offset == hard.offset

  claim easy.bend() <= hard.bend()
}

pub proof fn wider_takes_less(
  order: Order,
  narrow: BeamSpan,
  wide: BeamSpan,
  springback: Curvature,
) {
  require narrow <= wide

  claim force(order, wide, springback) <= force(order, narrow, springback)
}

proof fn quotient_grows(less: Int, more: Int, divisor: Int) {
  require 0 <= less <= more, divisor > 0

  claim less.ceil_div(divisor) <= more.ceil_div(divisor)
}

expect Rolls.at(600, 22.5)?.bend() == 500_000  // a radius of 2 m
expect Rolls.at(400, 50)?.bend() == max_curvature
expect Rolls.at(400, 50.001) is none
expect Rolls.raised(601).hold(2_000, each(321, 1_679))
expect not Rolls.raised(601).hold(2_000, each(320, 1_680))
expect Rolls.toward(each(End.all), 50, 14.375)?.bend() == 500_000
expect Rolls.toward(each(End.all), 40, 58)?.bend() == max_curvature
expect Rolls.toward(each(End.all), 40, 58.001) is none
expect Rolls.toward(each(End.all), 600, 450) == Rolls.at(1_200, 450)

// 20.992 bends to 730,156.5, and that's rounded down.
expect Rolls.prebending_up_to(:lead, 50, 730_156).depth == 20.992
expect Rolls.prebending_up_to(:lead, 50, 730_155).depth == 20.991

test "a top roll that's moved toward one end may come nearer to it, and less near to the other" {
  (end, first, last) = each((End.lead, 70, 830), (End.tail, 1_170, 1_930))
  setting = Rolls.toward(end, 50, 0) else panic("raised rolls bend nothing")
  for point in 0..=2_000 {
    expect setting.hold(2_000, point) == (first <= point <= last)
  }
}
