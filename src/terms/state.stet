// The terms that the claims about a command are stated in. None of this is run.
part of state

spec fn accepts(bender: Machine, command: Command) -> Bool {
  is_closed = bender.bearing is :closed
  has_a_number = bender.numbers_used + 1 < Size.largest()
  can_load = is_closed and has_a_number
  held = bender.job
    else return command is :close_bearing
      or (command is :load(order) and can_load and machine.fits_circle(order.length, order.radius))

  match command {
    :load(_) => false
    :target(radius, number) => {
      bender.answers_to(number)
        and machine.fits_circle(held.plate.order.length, radius)
        and (radius <= held.plate.order.radius or has_a_number)
    }
    :move(move, number) => bender.can_make(move, number)
    :gauge(point) => held.can_gauge(point)
    :support(support) => is_closed or support is :on
    :open_bearing => bender.support is :on and held.rolls.depth == 0
    :close_bearing => true
    :unload => not is_closed
  }
}

spec fn has_obeyed(before: Machine, after: Machine, command: Command) -> Bool {
  match command {
    :load(order) => after.job is some(now) and now.is_fresh(order)
    :target(radius, _) => {
      before.job is some(was) and after.job is some(now) and now.is_retargeted(was, radius)
    }
    :move(move, _) => before.job is some(was) and after.job is some(now) and now.follows(was, move)
    :gauge(_) => before.job is some(was) and after.job is some(now) and now.is_unmoved(was)
    :support(support) => after.job == before.job and after.support == support
    :open_bearing => after.job == before.job and after.bearing is :open
    :close_bearing => after.job == before.job and after.bearing is :closed
    :unload => after.job is none
  }
}

// The support and the bearing only move when they're told to, except that UNLOAD frees the support.
spec fn has_left_the_rest(before: Machine, after: Machine, command: Command) -> Bool {
  (after.support == before.support or command is :support(_) | :unload)
    and (after.bearing == before.bearing or command is :open_bearing | :close_bearing)
}
