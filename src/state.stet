// The one machine that all consoles share. A command runs on a draft, so if it fails or panics,
// the machine stays as it was.
part plan_rules, privacy, terms/state

import random
import shared_state { SharedState }
import ./job { Move, Stroke }
import ./machine { Machine }
import ./protocol { Command, Query, Request }
import ./replies
import ./steel { Steel }

pub shared port Shared = SharedState<State>

// `mill` decides each new plate's steel.
pub type State { machine: Machine = Machine(), mill: random.Rng }

pub fn new(seed: Int) -> SharedState<State> { shared_state.new(State { mill: random.new(seed) }) }

// The reply is worded in the same step as the request, so no other console's move gets into it.
pub fn respond(request: Request) -> Text {
  match request {
    :query(query) => shared_state.read(Shared, state => state.answer(query))
    :command(command) => shared_state.change(Shared, (state, _) => state.run(command))
  }
}

fn State.answer(self, query: Query) -> Text {
  claim never panics

  match query {
    :status => replies.status(@machine)
    :outline(spacing) => replies.outline(@machine.current().plate, spacing)
    :seam => replies.seam(@machine.current().plate)
    :plan => replies.advised(@machine.current().advice(), @machine.numbers_used)
  }
}

fn State.run(edit self, command: Command) -> Text {
  claim never panics

  // Each command reaches the method that's meant for it, with what was sent.
  claim if fails { identical(@machine, old @machine) }
  claim succeeds == accepts(old @machine, command)
  claim if succeeds { has_obeyed(old @machine, @machine, command) }
  claim has_left_the_rest(old @machine, @machine, command)

  // Rule 5, wherever the move's figures came from.
  claim if command is :move(_, some(_)) and old @machine.job is some(before) {
    @machine.job is some(after) and after.overbends_nothing(before)
  }

  match command {
    :load(order) => @machine.load(order, Steel.draw(edit @mill))
    :target(radius, number) => @machine.set_target(radius, number)
    :move(move, number) => @machine.make(move, number)
    :gauge(point) => return replies.gauged(@machine.gauge(point))
    :support(support) => @machine.set_support(support)
    :open_bearing => @machine.open_bearing()
    :close_bearing => @machine.close_bearing()
    :unload => @machine.unload()
  }

  replies.status(@machine)
}
