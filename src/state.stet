// The one machine that all consoles share. A command runs on a draft, so if it fails or panics,
// the machine stays as it was.
part plan_rules, privacy

import random
import shared_state { SharedState }
import ./job { Move, Stroke }
import ./machine { Machine }
import ./protocol { Command, Query, Request }
import ./replies
import ./steel { Steel }

pub shared port Shared = SharedState<State>

// `mill` decides each new plate's steel.
pub type State { machine: Machine = Machine(), mill: random.Rng }

pub fn new(seed: Int) -> SharedState<State> { shared_state.new(State { mill: random.new(seed) }) }

// The reply is worded in the same step as the request, so no other console's move gets into it.
pub fn respond(request: Request) -> Text {
  match request {
    :query(query) => shared_state.read(Shared, state => state.answer(query))
    :command(command) => shared_state.change(Shared, (state, _) => state.run(command))
  }
}

fn State.answer(self, query: Query) -> Text {
  claim never panics

  match query {
    :status => replies.status(@machine)
    :outline(spacing) => replies.outline(@machine.current().plate, spacing)
    :seam => replies.seam(@machine.current().plate)
    :plan => replies.advised(@machine.current().advice(), @machine.numbers_used)
  }
}

spec fn accepts(bender: Machine, command: Command) -> Bool {
  is_closed = bender.bearing is :closed
  has_a_number = bender.numbers_used + 1 < Size.largest()
  can_load = is_closed and has_a_number
  held = bender.job
    else return command is :close_bearing
      or (command is :load(order) and can_load and order.length <= order.circumference())

  match command {
    :load(_) => false
    :target(radius, number) => {
      bender.answers_to(number)
        and machine.fits_circle(held.plate.order.length, radius)
        and (radius <= held.plate.order.radius or has_a_number)
    }
    :move(move, number) => bender.can_make(move, number)
    :gauge(point) => held.can_gauge(point)
    :support(support) => is_closed or support is :on
    :open_bearing => bender.support is :on and held.rolls.depth == 0
    :close_bearing => true
    :unload => not is_closed
  }
}

spec fn has_obeyed(before: Machine, after: Machine, command: Command) -> Bool {
  match command {
    :load(order) => after.job is some(now) and now.is_fresh(order)
    :target(radius, _) => {
      before.job is some(was) and after.job is some(now) and now.is_retargeted(was, radius)
    }
    :move(move, _) => before.job is some(was) and after.job is some(now) and now.follows(was, move)
    :gauge(_) => before.job is some(was) and after.job is some(now) and now.is_unmoved(was)
    :support(support) => after.job == before.job and after.support == support
    :open_bearing => after.job == before.job and after.bearing is :open
    :close_bearing => after.job == before.job and after.bearing is :closed
    :unload => after.job is none
  }
}

// The support and the bearing only move when they're told to, except that UNLOAD frees the support.
spec fn has_left_the_rest(before: Machine, after: Machine, command: Command) -> Bool {
  (after.support == before.support or command is :support(_) | :unload)
    and (after.bearing == before.bearing or command is :open_bearing | :close_bearing)
}

fn State.run(edit self, command: Command) -> Text {
  claim never panics

  // Each command reaches the method that's meant for it, with what was sent.
  claim if fails { identical(@machine, old @machine) }
  claim succeeds == accepts(old @machine, command)
  claim if succeeds { has_obeyed(old @machine, @machine, command) }
  claim has_left_the_rest(old @machine, @machine, command)

  // Rule 5, wherever the move's figures came from.
  claim if command is :move(_, some(_)) and old @machine.job is some(before) {
    @machine.job is some(after) and after.overbends_nothing(before)
  }

  match command {
    :load(order) => @machine.load(order, Steel.draw(edit @mill))
    :target(radius, number) => @machine.set_target(radius, number)
    :move(move, number) => @machine.make(move, number)
    :gauge(point) => return replies.gauged(@machine.gauge(point))
    :support(support) => @machine.set_support(support)
    :open_bearing => @machine.open_bearing()
    :close_bearing => @machine.close_bearing()
    :unload => @machine.unload()
  }

  replies.status(@machine)
}
