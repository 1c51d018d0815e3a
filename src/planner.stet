// Chooses what to do next. It's given only what a real controller would know, which is the order,
// the bends that it has made, the gauge's readings and the rolls' setting. It never sees the
// plate's steel.
part planner_ends, terms/planner

import ./estimate { Estimate }
import ./rolls { force_limit, Rolls, Stretch }
import ./steel
import ./units {
  max_arm, max_span, min_arm, min_span, Arm, Curvature, End, Order, Span, Springback,
}

const span_step = 10

// A pass or a pre-bend, the springback that it allows for, and the most force that it could take.
pub data Proposal { rolls: Rolls, springback: Springback, max_force: Int }

// The curve that it's expected to leave.
pub fn Proposal.aim(self) -> Curvature { @rolls.bend() - @springback }

// Whether the strongest steel would make it too much for the machine. Only a pass can be heavy.
pub fn Proposal.is_heavy(self) -> Bool {
  claim result == (@max_force > 8_000)

  @max_force > force_limit
}

// Bends past the target by the estimated springback. The estimate is never too high, so each pass
// falls a little short, and the next one only has to add what's still missing.
pub fn propose(order: Order, springback: Springback) -> Proposal {
  // Rule 4.
  claim order.target() - rolls.pass_shortfall()
    <= result.rolls.bend() - springback
    <= order.target()
  claim result.springback == springback and result.rolls.span == choose_span(order)
  claim result.max_force == worst_force(order, result.rolls)

  setting = Rolls.bending_up_to(choose_span(order), order.target() + springback)
  Proposal { rolls: setting, springback, max_force: worst_force(order, setting) }
}

// A narrow span leaves short flats but takes more force. This is the narrowest that's safe for
// any steel of the grade, or else the widest, which a weaker plate may get through.
pub fn choose_span(order: Order) -> Span {
  claim result == 1_200 or worst_force(order, Rolls.raised(result)) <= 8_000
  claim result % 10 == 0
  claim every span in 400..result by 10 { worst_force(order, Rolls.raised(span)) > 8_000 }

  for span in min_span..max_span by span_step {
    if worst_force(order, Rolls.raised(span)) <= force_limit { return span }
  }

  max_span
}

fn worst_force(order: Order, setting: Rolls) -> Int {
  rolls.force(order, setting.beam_span(), steel.worst_springback(order.thickness, order.target()))
}

pub type Advice =
  | pass(Proposal)
  | prebend(end: End, arm: Arm, proposal: Proposal)  // The body is rolled, but this end is due.
  | gauge(point: Int)  // No move would add anything until this point has been measured.
  | raise  // A reading is due, but the gauge would refuse it until the top roll is at depth 0.
  | done
  | overbent(point: Int)  // Nothing is left to roll, but this point is tighter than the target.

pub fn advise(order: Order, bends: [Curvature], known: Estimate, setting: Rolls) -> Advice {
  require bends.size == order.length + 1
  proved require if known.overbend is some(reading) { reading.curve > order.target() }

  spec next = propose(order, known.springback())
  spec margin = rolls.end_margin(next.rolls.span)
  claim match result {
    :pass(pass) => {
      pass == next and any point in margin..bends.size - margin { bends[point] < next.rolls.bend() }
    }
    :gauge(point) => 0 <= point < bends.size and known.verdict(bends[point]) is :unmeasured
    :raise => setting.depth > 0 and any bend in bends { known.verdict(bend) is :unmeasured }
    :prebend(end, arm, proposal) => {
      choose_arm(order) == arm
        and proposal.rolls == prebend_for(order, known, end, arm)
        and proposal.springback == next.springback
        and proposal.max_force == worst_force(order, proposal.rolls)
        and is_due(bends, end, arm, proposal.rolls.bend())
        and (end is :lead or is_finished(order, bends, known, :lead, arm))
    }
    :done => every bend in bends { known.verdict(bend) is :within_target }
    :overbent(point) => {
      0 <= point < bends.size
        and known.verdict(bends[point]) is :past_target
        and every bend in bends { bend <= bends[point] }
    }
  }

  // It only leaves the body when each point in reach has had the next pass's bend, and the readings
  // show that no deeper pass is called for there.
  claim if result is :prebend(_, _, _) | :done | :overbent(_) {
    every point in margin..bends.size - margin {
      bends[point] >= next.rolls.bend()
        and (next.rolls.bend() <= known.best.bend or known.verdict(bends[point]) is :past_target)
    }
  }

  // Rule 14.
  claim if result is :done | :overbent(_) and choose_arm(order) is some(arm) {
    is_finished(order, bends, known, :lead, arm) and is_finished(order, bends, known, :tail, arm)
  }

  step = next_step(order, bends, known)
  if step is :gauge(_) and not setting.is_raised() { :raise } else { step }
}

// The advice for a top roll that's raised.
fn next_step(order: Order, bends: [Curvature], known: Estimate) -> Advice {
  require bends.size == order.length + 1

  pass = propose(order, known.springback())
  margin = rolls.end_margin(pass.rolls.span)
  body = Stretch { first: margin, last: order.length - margin }
  slackest = slackest_point(bends, body, favorite: bends.size / 2)
  if bends[slackest] < pass.rolls.bend() { return :pass(pass) }
  if known.verdict(bends[slackest]) is :unmeasured { return :gauge(slackest) }

  tightest = bends.find_max_by(bend => bend) else panic("a plate has points")
  verdict = known.verdict(bends[tightest])
  if verdict is :unmeasured { return :gauge(tightest) }

  if step_for_ends(order, bends, known, pass) is some(step) { return step }
  if verdict is :past_target { :overbent(tightest) } else { :done }
}

// The least bent point of a stretch. In a tie, `favorite` wins, or else the one nearest the lead.
fn slackest_point(bends: [Curvature], stretch: Stretch, favorite: Int) -> Int {
  require 0 <= stretch.first <= favorite <= stretch.last < bends.size

  claim stretch.first <= result <= stretch.last
  claim every point in stretch.first..stretch.last + 1 { bends[result] <= bends[point] }

  var slackest = favorite
  for point in stretch.first..stretch.last + 1 {
    if bends[point] < bends[slackest] { slackest = point }
  }

  slackest
}
