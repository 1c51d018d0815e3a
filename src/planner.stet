// Chooses what to do next. It's given only what a real controller would know, which is the order,
// the bends that it has made, the gauge's readings and the rolls' setting. It never sees the
// plate's steel.
part terms/planner

import ./estimate { Estimate }
import ./rolls { force_limit, Rolls }
import ./steel
import ./units {
  max_arm, max_span, min_arm, min_span, Arm, Curvature, End, Order, Span, Springback,
}

const span_step = 10
const arm_step = 10

// A pass or a pre-bend, the springback that it allows for, and the most force that it could take.
pub data Proposal { rolls: Rolls, springback: Springback, max_force: Int }

// The curve that it's expected to leave.
pub fn Proposal.aim(self) -> Curvature { @rolls.bend() - @springback }

// Whether the strongest steel would make it too much for the machine. Only a pass can be heavy.
pub fn Proposal.is_heavy(self) -> Bool {
  claim result == (@max_force > 8_000)

  @max_force > force_limit
}

// Bends past the target by the estimated springback. The estimate is never too high, so each pass
// falls a little short, and the next one only has to add what's still missing.
pub fn propose(order: Order, springback: Springback) -> Proposal {
  // Rule 4. The 50 is what the top roll's last micrometer can be worth.
  claim order.target() - 50 <= result.rolls.bend() - springback <= order.target()
  claim result.springback == springback and result.rolls.span == choose_span(order)
  claim result.max_force == worst_force(order, result.rolls)

  setting = Rolls.bending_up_to(choose_span(order), order.target() + springback)
  Proposal { rolls: setting, springback, max_force: worst_force(order, setting) }
}

// A narrow span leaves short flats but takes more force. This is the narrowest that's safe for
// any steel of the grade, or else the widest, which a weaker plate may get through.
pub fn choose_span(order: Order) -> Span {
  claim result == 1_200 or worst_force(order, Rolls.raised(result)) <= 8_000
  claim result % 10 == 0
  claim every span in 400..result by 10 { worst_force(order, Rolls.raised(span)) > 8_000 }

  for span in min_span..max_span by span_step {
    if worst_force(order, Rolls.raised(span)) <= force_limit { return span }
  }

  max_span
}

// A short arm leaves a short flat but takes more force. This is the shortest that's safe for any
// steel of the grade, if there is one. Both ends take the same force.
pub fn choose_arm(order: Order) -> Arm? {
  claim if result is some(arm) {
    arm % 10 == 0 and worst_force(order, Rolls.raised_toward(:lead, arm)) <= 8_000
  }

  claim every arm in 40..(result else 610) by 10 {
    worst_force(order, Rolls.raised_toward(:lead, arm)) > 8_000
  }

  for arm in min_arm..max_arm + 1 by arm_step {
    if worst_force(order, Rolls.raised_toward(:lead, arm)) <= force_limit { return arm }
  }

  none
}

// No arm takes less force than the widest span.
pub proof fn no_arm_for_heavy_plate(order: Order) {
  claim choose_arm(order) is none or worst_force(order, Rolls.raised(choose_span(order))) <= 8_000

  rolls.wider_takes_less(
    order,
    Rolls.raised_toward(:lead, choose_arm(order) else max_arm).beam_span(),
    Rolls.raised(max_span).beam_span(),
    steel.worst_springback(order.thickness, order.target()),
  )
}

fn worst_force(order: Order, setting: Rolls) -> Int {
  rolls.force(order, setting.beam_span(), steel.worst_springback(order.thickness, order.target()))
}

pub type Advice =
  | pass(Proposal)
  | prebend(end: End, arm: Arm, proposal: Proposal)  // The body is rolled, but this end is due.
  | gauge(point: Int)  // No move would add anything until this point has been measured.
  | raise  // A reading is due, but the gauge would refuse it until the top roll is at depth 0.
  | done
  | overbent(point: Int)  // Nothing is left to roll, but this point is tighter than the target.

pub fn advise(order: Order, bends: [Curvature], known: Estimate, setting: Rolls) -> Advice {
  require bends.size == order.length + 1
  proved require if known.overbend is some(reading) { reading.curve > order.target() }

  spec next = propose(order, known.springback())
  spec margin = rolls.end_margin(next.rolls.span)
  claim match result {
    :pass(pass) => {
      pass == next and any point in margin..bends.size - margin { bends[point] < next.rolls.bend() }
    }
    :gauge(point) => 0 <= point < bends.size and known.verdict(bends[point]) is :unmeasured
    :raise => any bend in bends { known.verdict(bend) is :unmeasured }
    :prebend(end, arm, proposal) => {
      choose_arm(order) == arm
        and proposal.rolls == prebend_for(order, known, end, arm)
        and proposal.springback == next.springback
        and proposal.max_force == worst_force(order, proposal.rolls)
        and is_due(bends, end, arm, proposal.rolls.bend())
        and (end is :lead or is_finished(order, bends, known, :lead, arm))
    }
    :done => every bend in bends { known.verdict(bend) is :within_target }
    :overbent(point) => {
      0 <= point < bends.size
        and known.verdict(bends[point]) is :past_target
        and every bend in bends { bend <= bends[point] }
    }
  }

  // It only leaves the body when each point in reach has had the next pass's bend, and the readings
  // show that no deeper pass is called for there.
  claim if result is :prebend(_, _, _) | :done | :overbent(_) {
    every point in margin..bends.size - margin {
      bends[point] >= next.rolls.bend()
        and (next.rolls.bend() <= known.best.bend or known.verdict(bends[point]) is :past_target)
    }
  }

  // Rule 14.
  claim if result is :done | :overbent(_) and choose_arm(order) is some(arm) {
    is_finished(order, bends, known, :lead, arm) and is_finished(order, bends, known, :tail, arm)
  }

  step = next_step(order, bends, known)
  if step is :gauge(_) and not setting.is_raised() { :raise } else { step }
}

// The advice for a top roll that's raised.
fn next_step(order: Order, bends: [Curvature], known: Estimate) -> Advice {
  require bends.size == order.length + 1

  proposal = propose(order, known.springback())
  slackest = slackest_point(bends, rolls.end_margin(proposal.rolls.span))
  if bends[slackest] < proposal.rolls.bend() { return :pass(proposal) }
  if known.verdict(bends[slackest]) is :unmeasured { return :gauge(slackest) }

  tightest = bends.find_max_by(bend => bend) else panic("a plate has points")
  match known.verdict(bends[tightest]) {
    :unmeasured => :gauge(tightest)
    :within_target => see_to_ends(order, bends, known, proposal) else :done
    :past_target => see_to_ends(order, bends, known, proposal) else :overbent(tightest)
  }
}

// Brings each end up to the bend that `pass` has given the body, or would have if it weren't
// tighter already. Returns none once there's nothing more to do for either.
fn see_to_ends(order: Order, bends: [Curvature], known: Estimate, pass: Proposal) -> Advice? {
  require bends.size == order.length + 1

  arm = try choose_arm(order)
  for end in End.all {
    prebend = Rolls.prebending_up_to(end, arm, pass.rolls.bend())
    slackest = slackest_of_end(order, bends, end, arm)
    if bends[slackest] < prebend.bend() {
      return :prebend(end, arm, Proposal {
        ..pass,
        rolls: prebend,
        max_force: worst_force(order, prebend),
      })
    }

    // A body that's too tight all along can't show how far to go, so the end has to be gauged,
    // unless it has reached the target at even the most springback.
    is_backed = prebend.bend() <= known.best.bend
    if not is_backed and bends[slackest] < order.target() + known.most_springback() {
      return :gauge(slackest)
    }
  }

  none
}

// The least bent point that's at least `margin` from each end. The middle wins a tie.
fn slackest_point(bends: [Curvature], margin: Int) -> Int {
  require 0 <= margin < bends.size / 2

  claim margin <= result < bends.size - margin
  claim every point in margin..bends.size - margin { bends[result] <= bends[point] }

  var slackest = bends.size / 2
  for point in margin..bends.size - margin {
    if bends[point] < bends[slackest] { slackest = point }
  }

  slackest
}

// The least bent point that a pre-bend of that end would roll.
fn slackest_of_end(order: Order, bends: [Curvature], end: End, arm: Arm) -> Int {
  require bends.size == order.length + 1

  claim 0 <= result < bends.size
  claim every bend: Curvature { is_due(bends, end, arm, bend) == (bends[result] < bend) }

  stretch = rolls.prebend_stretch(order.length, end, arm)
  along = bends[stretch.first..stretch.last + 1].find_min_by(bend => bend)
  stretch.first + (along else panic("a stretch has points"))
}
