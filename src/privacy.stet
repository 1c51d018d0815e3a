// Rule 8: PLAN depends only on the order, the plate's number, the top roll's depth, the bends that
// were made and the gauge's readings. Nothing calls this code. `stet prove` proves it.
part of state

import ./refusal { Refusal }

// Whether a real controller would know the same of both plates. Their steel may differ, and so may
// the steel of the plates to come.
spec fn looks_the_same(a: State, b: State) -> Bool {
  match (a.machine.job, b.machine.job) {
    (some(one), some(other)) => {
      one.plate.order == other.plate.order
        and a.machine.numbers_used == b.machine.numbers_used
        and one.plate.bends == other.plate.bends
        and one.estimate == other.estimate
    }
    (none, none) => true
    else => false
  }
}

type Outcome = replied(Text) | refused(Refusal)

fn plan_reply(state: State) -> Outcome {
  :replied(state.answer(:plan) catch reason { return :refused(reason) })
}

pub proof fn plan_ignores_the_steel(a: State, b: State) {
  require looks_the_same(a, b)

  claim if a.machine.job?.rolls.depth == b.machine.job?.rolls.depth {
    plan_reply(a) == plan_reply(b)
  }

  // The depth only decides whether the top roll is raised before a reading.
  claim plan_reply(a) == plan_reply(b) or is_one_raise_behind(a, b) or is_one_raise_behind(b, a)
}

spec fn is_one_raise_behind(a: State, b: State) -> Bool {
  a.machine.job is some(one)
    and b.machine.job is some(other)
    and one.advice() is :raise
    and other.advice() is :gauge(_)
}

// The steel can't get into the estimate either, except by a reading. Two machines that have been
// driven alike stay alike after any command that both accept, unless it's a GAUGE that reads
// differently. A refusal may depend on the steel, but it changes nothing.
pub fn only_readings_teach(edit a: State, edit b: State, command: Command) -> ProofOnly<Bool>
    fails nothing {
  claim result

  spec should_stay_alike = was_driven_alike(a, b) and not reads_differently(a, b, command)
  _ = a.run(command) catch _ { return proof_only(true) }
  _ = b.run(command) catch _ { return proof_only(true) }
  prove if should_stay_alike { a.machine.job?.estimate == b.machine.job?.estimate } by {
    cases command
  }

  prove if should_stay_alike { a.machine.job?.plate.bends == b.machine.job?.plate.bends } by {
    cases command
  }

  proof_only(if should_stay_alike { was_driven_alike(a, b) } else { true })
}

spec fn was_driven_alike(a: State, b: State) -> Bool {
  looks_the_same(a, b)
    and a.machine.numbers_used == b.machine.numbers_used
    and a.machine.job?.position == b.machine.job?.position
    and a.machine.job?.rolls == b.machine.job?.rolls
}

spec fn reads_differently(a: State, b: State, command: Command) -> Bool {
  command is :gauge(point)
    and a.machine.job is some(one)
    and b.machine.job is some(other)
    and 0 <= point <= min(one.plate.order.length, other.plate.order.length)
    and one.plate.curve_at(point) != other.plate.curve_at(point)
}
