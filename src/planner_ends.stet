// How the planner finishes the two ends, which a pass can't reach, once the body is rolled.
part of planner

const arm_step = 10

// A short arm leaves a short flat but takes more force. This is the shortest that's safe for any
// steel of the grade, if there is one. Both ends take the same force.
pub fn choose_arm(order: Order) -> Arm? {
  claim if result is some(arm) {
    arm % 10 == 0 and worst_force(order, Rolls.raised_toward(:lead, arm)) <= 8_000
  }

  claim every arm in 40..(result else 610) by 10 {
    worst_force(order, Rolls.raised_toward(:lead, arm)) > 8_000
  }

  for arm in min_arm..max_arm + 1 by arm_step {
    if worst_force(order, Rolls.raised_toward(:lead, arm)) <= force_limit { return arm }
  }

  none
}

// No arm takes less force than the widest span.
pub proof fn no_arm_for_heavy_plate(order: Order) {
  claim choose_arm(order) is none or worst_force(order, Rolls.raised(choose_span(order))) <= 8_000

  rolls.wider_takes_less(
    order,
    Rolls.raised_toward(:lead, choose_arm(order) else max_arm).beam_span(),
    Rolls.raised(max_span).beam_span(),
    steel.worst_springback(order.thickness, order.target()),
  )
}

// The lead is finished before the tail is begun. Returns none once both are finished, or if the
// plate is too heavy for any arm.
fn step_for_ends(order: Order, bends: [Curvature], known: Estimate, pass: Proposal) -> Advice? {
  require bends.size == order.length + 1

  arm = try choose_arm(order)
  for end in End.all {
    prebend = propose_prebend(order, pass, end, arm)
    stretch = rolls.prebend_stretch(order.length, end, arm)
    slackest = slackest_point(bends, stretch, favorite: stretch.first)
    if bends[slackest] < prebend.rolls.bend() { return :prebend(end, arm, prebend) }
    if needs_reading(order, known, prebend, bends[slackest]) { return :gauge(slackest) }
  }

  none
}

// Brings an end up to the bend that `pass` has given the body, or would have if the body weren't
// tighter already.
fn propose_prebend(order: Order, pass: Proposal, end: End, arm: Arm) -> Proposal {
  setting = Rolls.prebending_up_to(end, arm, pass.rolls.bend())
  Proposal { ..pass, rolls: setting, max_force: worst_force(order, setting) }
}

// Whether an end that has had this pre-bend could still be short of the target, for all that the
// readings show. `least_bend` is the bend of its slackest point. A tighter bend never springs back
// less (steel.tighter_bend), so there are two ways to rule that out without gauging the end.
fn needs_reading(order: Order, known: Estimate, prebend: Proposal, least_bend: Curvature) -> Bool {
  // The estimate comes from a bend that's at least as tight, so the pre-bend sprang back no more
  // than it allowed for. The body usually gives such a reading. But a body that's too tight all
  // along gives only readings that are past the target, which the estimate can't use.
  is_estimate_enough = prebend.rolls.bend() <= known.best.bend

  // Those readings still help, since no bend that's within the target springs back more than they
  // did. So an end that has been bent past the target by that much has reached it.
  is_bend_enough = least_bend >= order.target() + known.most_springback()

  not is_estimate_enough and not is_bend_enough
}
