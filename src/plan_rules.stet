// What a console that follows the plan can rely on, from one request to a later one. Nothing calls
// this code. `stet prove` proves it.
part of state

import ./units { PlateNumber }

// Rule 5. `meanwhile` is whatever the consoles do between PLAN and its move, on any plates.
pub fn stale_move_overbends_nothing(edit state: State, meanwhile: [Command]) -> ProofOnly<Bool>
    fails nothing {
  claim result

  planned = copy (state.machine.job else return proof_only(true))
  number = PlateNumber.of(state.machine.numbers_used) else return proof_only(false)
  proposed = match planned.advice() {
    :roll(pass) | :heavy(pass) => Command.numbered_pass(pass.rolls.span, pass.rolls.depth, number)
    :prebend(end, arm, next) => Command.numbered_prebend(end, arm, next.rolls.depth, number)
    :gauge(_) | :raise | :done | :overbent(_) => return proof_only(true)
  }

  for command in meanwhile {
    // The number never comes round again, so whichever plate has it is the one that was planned
    // for, and its target is no wider.
    invariant state.machine.numbers_used >= number
    invariant if state.machine.numbers_used == number and state.machine.job is some(held) {
      planned.can_plan_for(held)
    }

    _ = state.run(command) catch _ { continue }
  }

  before = copy (state.machine.job else return proof_only(true))
  _ = state.run(proposed) catch _ { "" }
  proof_only(state.machine.job is some(after) and after.overbends_nothing(before))
}

// Rule 9: the machine accepts the step that PLAN asks for. A pass or a pre-bend needs the bearing
// to be closed, and a heavy pass may be too much for it.
pub proof fn advice_is_accepted(bender: Machine) {
  claim if bender.job is some(held) {
    match held.advice() {
      :roll(pass) => {
        accepts(bender, :move(:pass(pass.rolls.span, pass.rolls.depth))) or bender.bearing is :open
      }
      :prebend(end, arm, proposal) => {
        accepts(bender, :move(:prebend(end, arm, proposal.rolls.depth))) or bender.bearing is :open
      }
      :gauge(point) => accepts(bender, :gauge(point))
      :raise => accepts(bender, :move(:depth(0)))
      :heavy(_) | :done | :overbent(_) => true
    }
  }
}
