// The machine, which holds one plate at a time. A rolled plate wraps the top roll, so it can only
// come off sideways, hanging from the overhead support, with the top roll's end bearing open.
part terms/machine

import ./estimate { Reading }
import ./job { Job, Move }
import ./refusal { Refusal }
import ./steel { Steel }
import ./units { NumberCount, Order, PlateNumber, Radius }

pub type Bearing = closed | open
pub type Support = off | on

// `numbers_used` is also the number of the plate that's in the machine, if there is one.
pub type Machine {
  pub readonly job: Job? = none,
  pub readonly bearing: Bearing = :closed,
  pub readonly support: Support = :off,
  pub readonly numbers_used: NumberCount = 0,
}
  // Rule 6, for as long as the bearing stays open.
  claim if @bearing is :open and @job is some(current) {
    @support is :on and current.rolls.depth == 0 and current.is_free_of_load()
  }
  // The support isn't carried over from one plate to the next.
  claim if @job is none { @support is :off }
  claim if @job is not none { @numbers_used >= 1 }
  // Rule 12.
  claim if @job is some(current) {
    fits_circle(current.plate.order.length, current.plate.order.radius)
  }
  claim every method { is_safe_change(old self, self) }
  // Each plate gets the next number, and so does each wider target. Nothing else uses one.
  claim every method {
    @numbers_used == old @numbers_used + if takes_a_number(old self, self) { 1 } else { 0 }
  }

pub fn Machine.new() -> Machine { Machine {} }

pub fn Machine.current(self) -> read Job { @job else fail Refusal.no_plate }

pub fn Machine.load(edit self, order: Order, metal: Steel) {
  spec fits_its_circle = fits_circle(order.length, order.radius)
  spec has_a_number = old @numbers_used + 1 < Size.largest()
  claim succeeds
    == (old @job is none and old @bearing is :closed and fits_its_circle and has_a_number)
  claim if fails { identical(self, old self) }
  claim @bearing == old @bearing and @support == old @support
  claim if succeeds {
    @job is some(loaded) and loaded.is_fresh(order) and loaded.plate.steel == metal
  }

  if @job is not none { fail Refusal.occupied }
  if @bearing is :open { fail Refusal.bearing_open }
  refuse_overlap(order)
  @numbers_used = next_number(@numbers_used)
  @job = Job(order, metal)
}

pub fn Machine.set_target(edit self, radius: Radius, number: PlateNumber? = none) {
  spec has_a_number = old @numbers_used + 1 < Size.largest()
  claim succeeds
    == (old @job is some(held)
      and (old self).answers_to(number)
      and fits_circle(held.plate.order.length, radius)
      and (radius <= held.plate.order.radius or has_a_number))

  // Rules 3 and 10.
  claim if fails or old @job?.plate.order.radius == radius { identical(self, old self) }
  claim @bearing == old @bearing and @support == old @support
  claim if succeeds {
    old @job is some(before) and @job is some(after) and after.is_retargeted(before, radius)
  }

  edit current = @job else fail Refusal.no_plate
  refuse_wrong_plate(number, @numbers_used)
  order = current.plate.order
  refuse_overlap(Order { ..order, radius })

  // What was proposed for a tighter target could overbend the plate now, so its number is retired.
  if radius > order.radius { @numbers_used = next_number(@numbers_used) }
  current.set_target(radius)
}

// A command with no number is for whatever plate is in the machine.
fn refuse_wrong_plate(number: PlateNumber?, present: NumberCount) {
  if number is some(named) and named != present { fail Refusal.wrong_plate }
}

fn refuse_overlap(order: Order) {
  if order.length > order.circumference() { fail Refusal.overlap }
}

fn next_number(used: NumberCount) -> NumberCount {
  NumberCount.of(used + 1) else fail Refusal.no_numbers
}

// A stroke with a number has to be meant for this plate, and to suit its target. The number alone
// can't show that it does, since numbers begin again at a restart and depths get mistyped.
pub fn Machine.make(edit self, move: Move, number: PlateNumber? = none) {
  proved require number is none or move is :stroke(_)

  claim if fails { identical(self, old self) }
  claim succeeds == (old self).can_make(move, number)
  claim @bearing == old @bearing and @support == old @support
  claim if succeeds {
    old @job is some(before) and @job is some(after) and after.follows(before, move)
  }

  // Rule 5, for a stroke with a number, wherever its figures came from.
  claim if number is not none and old @job is some(before) {
    @job is some(after) and after.overbends_nothing(before)
  }

  // Rule 5, for a proposal, even without its number.
  claim every planned: Job {
    if old @job is some(before) and planned.can_plan_for(before) {
      if job.proposes(planned.advice(), move) {
        @job is some(after) and after.overbends_nothing(before)
      }
    }
  }

  edit current = @job else fail Refusal.no_plate
  refuse_wrong_plate(number, @numbers_used)
  if number is not none and move is :stroke(stroke) and current.is_too_deep(stroke) {
    fail Refusal.too_deep
  }

  if @bearing is :open { fail Refusal.bearing_open }
  current.make(move)
}

pub fn Machine.gauge(edit self, point: Int) -> Reading {
  claim succeeds == (old @job is some(held) and held.can_gauge(point))
  claim if fails { identical(self, old self) }
  claim @bearing == old @bearing and @support == old @support
  claim if succeeds {
    old @job is some(before)
      and @job is some(after)
      and after.is_unmoved(before)
      and result.bend == before.plate.bends[point]
      and result.curve == before.plate.curve_at(point)
  }

  edit current = @job else fail Refusal.no_plate
  current.gauge(point)
}

pub fn Machine.set_support(edit self, support: Support) {
  claim succeeds == (old @job is not none and (support is :on or old @bearing is :closed))
  claim identical(self, if succeeds { Machine { ..old self, support } } else { old self })

  if @job is none { fail Refusal.no_plate }
  if support is :off and @bearing is :open { fail Refusal.bearing_open }
  @support = support
}

pub fn Machine.open_bearing(edit self) {
  claim succeeds == (old @job is some(current) and old @support is :on and current.rolls.depth == 0)
  claim identical(self, if succeeds { Machine { ..old self, bearing: :open } } else { old self })

  setting = @current().rolls
  if @support is :off { fail Refusal.unsupported }
  if not setting.is_raised() { fail Refusal.loaded }
  @bearing = :open
}

pub fn Machine.close_bearing(edit self) {
  claim identical(self, Machine { ..old self, bearing: :closed })

  @bearing = :closed
}

pub fn Machine.unload(edit self) {
  claim succeeds == (old @job is not none and old @bearing is :open)
  claim if fails { identical(self, old self) }
  claim if succeeds { @job is none and @bearing is :open }

  if @job is none { fail Refusal.no_plate }
  if @bearing is :closed { fail Refusal.bearing_closed }
  @job = none
  @support = :off
}
