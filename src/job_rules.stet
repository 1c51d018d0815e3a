// The rules about a Job that reach beyond one call's start and end. Nothing calls this code.
// `stet prove` proves it.
part of job

// Rule 1, at each moment of a pre-bend. The bottom rolls are half the span from its middle.
pub proof fn prebend_stays_in_the_rolls(job: Job, move: Move, point: Int, setting: Rolls) {
  require move is :stroke(:prebend(_, _, _)), job.goes_through(move, point, setting)

  spec middle = point - setting.offset
  claim 2 * (middle - 20) >= setting.span
  claim 2 * (job.plate.order.length - middle - 20) >= setting.span
}

// Rule 2, while the rolls travel between settings. `make` only looks at the setting that they end
// at. `sheet` is the plate at that moment, which the move may already have bent further.
pub proof fn force_is_limited_partway(
  job: Job,
  move: Move,
  sheet: Plate,
  point: Int,
  setting: Rolls,
) {
  require job.is_safe(move), job.goes_through(move, point, setting)
  require sheet.order == job.plate.order, sheet.steel == job.plate.steel
  require 0 <= point <= sheet.order.length, sheet.bends[point] >= job.plate.bends[point]

  claim sheet.force(point, setting) <= 8_000

  match move {
    :depth(depth) => eases_from(job.plate, sheet, point, setting, job.rolls.span, depth)
    :span(span) => eases_from(job.plate, sheet, point, setting, span, job.rolls.depth)
    :feed(_) => {}
    :stroke(:pass(span, depth)) => eases_from(job.plate, sheet, point, setting, span, depth)
    :stroke(:prebend(end, arm, depth)) => {
      if Rolls.toward(end, arm, depth) is some(hard)
          and setting.is_toward(end, arm)
          and setting.depth <= depth {
        plate.force_eases(job.plate, sheet, point, setting, hard)
      }
    }
  }

  eases_from(job.plate, sheet, point, setting, job.rolls.span, job.rolls.depth)
}

// Rule 13: a plate that PLAN ever calls heavy is called that while it's still flat. At that target,
// it gets no ordinary pass and no pre-bend.
pub proof fn heavy_from_the_start(fresh: Job, later: Job) {
  require fresh.is_fresh(later.plate.order)

  claim fresh.advice() is :pass(_)
  claim if proposal_in(later.advice()) is not none {
    says_heavy(later.advice()) == says_heavy(fresh.advice())
  }

  // Point 1000 is in the body of even the shortest plate, so a flat one is due a pass.
  prove fresh.plate.bends[1_000] == 0

  planner.no_arm_for_heavy_plate(later.plate.order)
}
