// The one machine that all consoles share. A command runs on a draft, so if it fails or panics,
// the machine stays as it was.
part privacy

import random
import shared_state { SharedState }
import ./machine { Machine }
import ./protocol { Command, Query, Request }
import ./replies
import ./steel { Steel }

pub shared port Shared = SharedState<State>

// `mill` decides each new plate's steel.
pub type State { machine: Machine = Machine(), mill: random.Rng }

pub fn new(seed: Int) -> SharedState<State> { shared_state.new(State { mill: random.new(seed) }) }

// The reply is worded in the same step as the request, so no other console's move gets into it.
pub fn respond(request: Request) -> Text {
  match request {
    :query(query) => shared_state.read(Shared, state => state.answer(query))
    :command(command) => shared_state.change(Shared, (state, _) => state.run(command))
  }
}

fn State.answer(self, query: Query) -> Text {
  match query {
    :status => replies.status(@machine)
    :outline(spacing) => replies.outline(@machine.current().plate, spacing)
    :plan => replies.advised(@machine.current().advice())
  }
}

fn State.run(edit self, command: Command) -> Text {
  match command {
    :load(order) => @machine.load(order, Steel.draw(edit @mill))
    :move(move) => @machine.make(move)
    :gauge(point) => return replies.gauged(@machine.gauge(point))
    :support(support) => @machine.set_support(support)
    :open_bearing => @machine.open_bearing()
    :close_bearing => @machine.close_bearing()
    :unload => @machine.unload()
  }

  replies.status(@machine)
}
