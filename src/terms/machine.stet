// The terms that the claims about the Machine are stated in. None of this is run.
part of machine

pub spec fn fits_circle(length: Int, radius: Int) -> Bool {
  length * 1_000_000_000 <= radius * 6_283_185_307
}

// Whether a command with this number, or with none, is for the plate that's in the machine.
pub spec fn Machine.answers_to(self, number: PlateNumber?) -> Bool {
  number is none or number == @numbers_used
}

pub spec fn Machine.can_make(self, move: Move, number: PlateNumber?) -> Bool {
  @job is some(held)
    and @answers_to(number)
    and (number is none or (move is :stroke(stroke) and held.aims_within_target(stroke)))
    and @bearing is :closed
    and held.is_safe(move)
}

spec fn takes_a_number(before: Machine, after: Machine) -> Bool {
  match (before.job, after.job) {
    (none, some(_)) => true
    (some(was), some(now)) => now.plate.order.radius > was.plate.order.radius
    (_, none) => false
  }
}

// What no method may do, including any that's added later.
spec fn is_safe_change(before: Machine, after: Machine) -> Bool {
  match (before.job, after.job) {
    // Rule 7: a plate only comes off past the open bearing, while it hangs from the support.
    (some(_), none) => before.bearing is :open and before.support is :on
    (none, some(_)) => before.bearing is :closed and after.bearing is :closed
    // A plate isn't swapped for another, and nothing moves unless the bearing stays closed.
    (some(was), some(now)) => {
      stays_closed = before.bearing is :closed and after.bearing is :closed
      now.is_retargeted(was, now.plate.order.radius)
        or (now.has_same_plate_and_target(was) and stays_closed)
    }
    (none, none) => true
  }
}
