// The reasoning behind the claims in job.stet.
part of job

// What the gauge's readings show about any other bend of the same plate.
proof fn readings_carry_over(job: Job) {
  spec sheet = job.plate
  spec best = job.estimate.best

  claim every bend: Curvature {
    if bend <= best.bend {
      bend - best.springback() <= sheet.curve_after(bend) <= best.curve
    } else {
      best.curve <= sheet.curve_after(bend) <= bend - best.springback()
    }
  } by {
    steel.tighter_bend(
      sheet.steel,
      sheet.order.thickness,
      min(bend, best.bend),
      max(bend, best.bend),
    )
  }

  claim every bend: Curvature {
    if job.estimate.verdict(bend) is :past_target { sheet.curve_after(bend) > sheet.order.target() }
  } by {
    steel.tighter_bend(
      sheet.steel,
      sheet.order.thickness,
      min(job.estimate.overbend?.bend else 0, bend),
      bend,
    )
  }

  spec least = job.estimate.overbend?.bend else 0
  claim every bend: Curvature {
    if bend >= sheet.order.target() + job.estimate.most_springback() {
      sheet.curve_after(bend) >= sheet.order.target()
    }
  } by {
    steel.tighter_bend(sheet.steel, sheet.order.thickness, min(bend, least), max(bend, least))
  }
}

// The shortfalls in terms/rolls.stet, as the shares of the radius that README.md gives.
proof fn shortfall_is_slight(order: Order) {
  claim every curve: Curvature {
    if curve >= order.target() - rolls.pass_shortfall() {
      10_006 * order.radius * curve >= 10_000 * 1_000_000_000
    }
  }

  claim every curve: Curvature {
    if curve >= order.target() - rolls.proposal_shortfall() {
      1_001 * order.radius * curve >= 1_000 * 1_000_000_000
    }
  }
}

// A curve that's within a wider target is within a tighter one too.
proof fn proposals_carry_over(job: Job) {
  claim every planned: Job {
    if planned.can_plan_for(job) and proposal_in(planned.advice()) is some(next) {
      job.plate.curve_after(next.rolls.bend()) * job.plate.order.radius <= 1_000_000_000
    }
  }
}

// A proposal's force is bounded by the target that it was proposed for, whatever the plate's bends.
proof fn forces_carry_over(job: Job) {
  claim every planned: Job {
    if planned.has_same_plate_at_any_target(job) and proposal_in(planned.advice()) is some(next) {
      every point in 0..job.plate.bends.size {
        job.plate.force(point, next.rolls) <= next.max_force
      }
    }
  } by {
    if planned.has_same_plate_at_any_target(job) and proposal_in(planned.advice()) is some(next) {
      plate.force_is_bounded(job.plate, next.rolls, planned.plate.order.target())
    }
  }
}

// A tighter reading shows no less springback, so a proposal aims no tighter than it did.
pub proof fn proposal_stays_good(planned: Job, later: Job, stroke: Stroke) {
  require planned.can_plan_for(later), later.estimate.best.bend >= planned.estimate.best.bend

  spec move = Move.stroke(stroke)
  claim if proposes(planned.advice(), move) { later.aims_within_target(stroke) }
  claim if proposes_within_force_limit(planned.advice(), move) { later.is_safe(move) }

  steel.tighter_bend(
    later.plate.steel, later.plate.order.thickness, planned.estimate.best.bend,
    later.estimate.best.bend,
  )
  prove later.estimate.springback() >= planned.estimate.springback()
  prove if proposes(planned.advice(), move) and proposal_in(planned.advice()) is some(next) {
    bend_in(stroke) == next.rolls.bend()
  }

  prove planned.plate.order.target() <= later.plate.order.target()
  prove if proposes(planned.advice(), move) {
    bend_in(stroke) - later.estimate.springback() <= later.plate.order.target()
  }

  forces_carry_over(later)
}

// `force_eases`, for a span and a depth that may or may not be harder than `easy`.
proof fn eases_from(sheet: Plate, later: Plate, point: Int, easy: Rolls, span: Span, depth: Depth) {
  require later.order == sheet.order, later.steel == sheet.steel
  require 0 <= point <= sheet.order.length, later.bends[point] >= sheet.bends[point]

  spec is_easier = easy.span >= span and easy.depth <= depth and easy.offset == 0
  claim if Rolls.at(span, depth) is some(hard) and is_easier {
    later.force(point, easy) <= sheet.force(point, hard)
  } by {
    plate.force_eases(sheet, later, point, easy, Rolls.at(span, depth) else easy)
  }
}
