// What a console that follows the plan can rely on, from one request to a later one. Nothing calls
// this code. `stet prove` proves it.
part of state

// Rule 9. `meanwhile` is whatever the consoles do between PLAN and its move, on any plates. While
// the number is good, only the open bearing can stop that move, or the force if it was heavy.
pub fn proposal_lasts_as_long_as_its_number(
  edit state: State,
  meanwhile: [Command],
  stroke: Stroke,
) -> ProofOnly<Bool> fails nothing {
  claim result

  planned = copy (state.machine.job else return proof_only(true))
  number = state.machine.numbers_used
  for command in meanwhile {
    // The number never comes round again, so whichever plate has it is the one that was planned
    // for. Its target is no wider, and its best reading is no slighter.
    invariant state.machine.numbers_used >= number
    invariant if state.machine.numbers_used == number and state.machine.job is some(held) {
      planned.can_plan_for(held) and held.estimate.best.bend >= planned.estimate.best.bend
    }

    _ = state.run(command) catch _ { continue }
  }

  held = state.machine.job else return proof_only(true)
  if state.machine.numbers_used != number { return proof_only(true) }
  proof job.proposal_stays_good(planned, held, stroke)
  spec move = Move.stroke(stroke)
  spec is_too_deep = job.proposes(planned.advice(), move) and not held.aims_within_target(stroke)
  spec is_owed =
    job.proposes_within_force_limit(planned.advice(), move) and state.machine.bearing is :closed
  proof_only(not is_too_deep and (not is_owed or state.machine.can_make(move, number)))
}

// Rule 9: the machine accepts the step that PLAN asks for. A pass or a pre-bend needs the bearing
// to be closed, and a heavy pass may be too much for it.
pub proof fn advice_is_accepted(bender: Machine) {
  claim if bender.job is some(held) {
    match held.advice() {
      :pass(pass) => {
        stroke = Stroke.pass(pass.rolls.span, pass.rolls.depth)
        accepts(bender, :move(:stroke(stroke), none)) or bender.bearing is :open or pass.is_heavy()
      }
      :prebend(end, arm, proposal) => {
        stroke = Stroke.prebend(end, arm, proposal.rolls.depth)
        accepts(bender, :move(:stroke(stroke), none)) or bender.bearing is :open
      }
      :gauge(point) => accepts(bender, :gauge(point))
      :raise => accepts(bender, :move(:depth(0), none))
      :done | :overbent(_) => true
    }
  }
}
