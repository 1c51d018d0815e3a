// What a console that follows the plan can rely on, from one request to a later one. Nothing calls
// this code. `stet prove` proves it.
part of state

// Rule 5. `meanwhile` is whatever the consoles do between PLAN and the pass, on any plates.
pub fn stale_pass_overbends_nothing(edit state: State, meanwhile: [Command]) -> ProofOnly<Bool>
    fails nothing {
  claim result

  planned = state.machine.job else return proof_only(true)
  :roll(pass) = planned.advice() else return proof_only(true)
  proposed = Command.move(:pass(pass.rolls.span, pass.rolls.depth))

  for command in meanwhile {
    _ = state.run(command) catch _ { continue }
  }

  before = copy (state.machine.job else return proof_only(true))
  _ = state.run(proposed) catch _ { "" }
  proof_only(state.machine.job is some(after) and after.overbends_nothing(before))
}
