// The geometry of the three rolls. The plate lies on two bottom rolls, and the top roll presses it
// down midway between them.
import ./steel { elastic_modulus }
import ./units {
  curvature_scale, max_curvature, Curvature, Depth, Length, Millimeters, Order, Span,
}

pub const force_limit = 8_000  // in kN

const grip = 20  // How far the plate has to reach past each bottom roll.

// A shallow arc through the three rolls has a curvature of 8 depth / span^2. A Depth's units are
// micrometers.
const arc_factor = 8 * curvature_scale / 1_000

// `span` is the distance between the bottom rolls, and at depth 0 the top roll touches flat plate.
pub type Rolls { pub readonly span: Span, pub readonly depth: Depth }
  where bend_at(span, depth) <= max_curvature

// Returns none if the plate would be bent tighter than the top roll itself.
pub fn Rolls.at(span: Span, depth: Depth) -> Rolls? {
  claim (result is none) == (8_000_000 * depth.units / (span * span) > 1_000_000_000 / 400)
  claim if result is some(setting) { setting.span == span and setting.depth == depth }

  if bend_at(span, depth) <= max_curvature { Rolls { span, depth } } else { none }
}

pub fn Rolls.raised(span: Span) -> Rolls { Rolls { span, depth: 0 } }

// Only raised rolls count as unloaded. A force of 0 speaks for just the point under the top roll.
pub fn Rolls.is_raised(self) -> Bool { @depth == 0 }

// The deepest setting that bends no tighter than `bend`.
pub fn Rolls.bending_up_to(span: Span, bend: Curvature) -> Rolls {
  claim result.span == span and bend - 50 <= result.bend() <= bend

  Rolls { span, depth: Millimeters.units(bend * span * span / arc_factor) }
}

pub fn Rolls.bend(self) -> Curvature { bend_at(@span, @depth) }

fn bend_at(span: Span, depth: Depth) -> Int { arc_factor * depth.units / (span * span) }

// How near the top roll may come to an end of the plate. That much of each end stays flat.
pub fn end_margin(span: Span) -> Int { span.ceil_div(2) + grip }

// Whether the rolls hold a plate whose leading end is `position` past the top roll.
pub fn Rolls.hold(self, length: Length, position: Int) -> Bool {
  end_margin(@span) <= position <= length - end_margin(@span)
}

// The force in kN that holds a plate `springback` tighter than it would rest. For a beam on two
// supports, that's 4 M / span, where M = E I springback and I = width * thickness^3 / 12.
pub fn force(order: Order, span: Span, springback: Curvature) -> Int {
  // It's rounded up, so that no load at all can hide behind a reading of 0.
  claim result >= 0 and (result == 0) == (springback == 0)

  section = order.width * order.thickness * order.thickness * order.thickness
  (elastic_modulus / 1_000 * section * springback).ceil_div(3 * span * curvature_scale)
}

pub proof fn force_grows(order: Order, span: Span, less: Curvature, more: Curvature) {
  require less <= more

  claim force(order, span, less) <= force(order, span, more)

  // The prover manages without these steps, but only after a long search.
  stiffness = 210 * (order.width * order.thickness * order.thickness * order.thickness)
  quotient_grows(stiffness * less, stiffness * more, 3 * span * curvature_scale)
}

// Raising the top roll or spreading the bottom ones never tightens the bend.
pub proof fn bend_eases(easy: Rolls, hard: Rolls) {
  require easy.span >= hard.span, easy.depth <= hard.depth

  claim easy.bend() <= hard.bend()
}

pub proof fn wider_takes_less(order: Order, narrow: Span, wide: Span, springback: Curvature) {
  require narrow <= wide

  claim force(order, wide, springback) <= force(order, narrow, springback)
}

proof fn quotient_grows(less: Int, more: Int, divisor: Int) {
  require 0 <= less <= more, divisor > 0

  claim less.ceil_div(divisor) <= more.ceil_div(divisor)
}

expect Rolls.at(600, 22.5)?.bend() == 500_000  // a radius of 2 m
expect Rolls.at(400, 50)?.bend() == max_curvature
expect Rolls.at(400, 50.001) is none
expect Rolls.raised(601).hold(2_000, each(321, 1_679))
expect not Rolls.raised(601).hold(2_000, each(320, 1_680))
