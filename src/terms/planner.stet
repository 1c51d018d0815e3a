// The terms that the claims about the planner's advice are stated in. None of this is run.
part of planner

// Whether any point that a pre-bend of that end would roll has had less than this bend.
spec fn is_due(bends: [Curvature], end: End, arm: Arm, bend: Curvature) -> Bool {
  any point in 0..bends.size {
    rolls.is_in_stretch(bends.size - 1, end, arm, point) and bends[point] < bend
  }
}

// Whether that end has had the pre-bend for this pass, and no reading of it could call for another.
// `needs_reading` gives the reasons.
spec fn is_finished(order: Order, bends: [Curvature], known: Estimate, end: End, arm: Arm) -> Bool {
  bend = prebend_for(order, known, end, arm).bend()
  not is_due(bends, end, arm, bend)
    and (bend <= known.best.bend
      or not is_due(bends, end, arm, order.target() + known.most_springback()))
}

spec fn prebend_for(order: Order, known: Estimate, end: End, arm: Arm) -> Rolls {
  Rolls.prebending_up_to(end, arm, propose(order, known.springback()).rolls.bend())
}
