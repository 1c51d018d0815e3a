// The machine, which holds one plate at a time. A rolled plate wraps the top roll, so it can only
// come off sideways, hanging from the overhead support, with the top roll's end bearing open.
import math { tau }
import ./estimate { Reading }
import ./job { Job, Move }
import ./refusal { Refusal }
import ./steel { Steel }
import ./units { Order }

pub type Bearing = closed | open
pub type Support = off | on

pub type Machine {
  pub readonly job: Job? = none,
  pub readonly bearing: Bearing = :closed,
  pub readonly support: Support = :off,
}
  // Rule 6, for as long as the bearing stays open.
  claim if @bearing is :open and @job is some(current) { @support is :on and current.force() == 0 }
  // The support isn't carried over from one plate to the next.
  claim if @job is none { @support is :off }

pub fn Machine.new() -> Machine { Machine {} }

pub fn Machine.current(self) -> read Job { @job else fail Refusal.no_plate }

pub fn Machine.load(edit self, order: Order, metal: Steel) {
  if @job is not none { fail Refusal.occupied }
  if @bearing is :open { fail Refusal.bearing_open }
  if F64(order.length) > tau * F64(order.radius) { fail Refusal.overlap }
  @job = Job(order, metal)
}

pub fn Machine.make(edit self, move: Move) {
  claim if fails { identical(self, old self) }
  claim succeeds == (old @bearing is :closed and old @job is some(held) and held.is_safe(move))
  claim @bearing == old @bearing and @support == old @support
  claim if succeeds {
    old @job is some(before) and @job is some(after) and after.follows(before, move)
  }

  // Rule 5.
  claim every planned: Job {
    if old @job is some(before) and planned.has_same_plate(before) {
      if job.proposes(planned.advice(), move) {
        @job is some(after) and after.overbends_nothing(before)
      }
    }
  }

  edit current = @job else fail Refusal.no_plate
  if @bearing is :open { fail Refusal.bearing_open }
  current.make(move)
}

pub fn Machine.gauge(edit self, point: Int) -> Reading {
  edit current = @job else fail Refusal.no_plate
  current.gauge(point)
}

pub fn Machine.set_support(edit self, support: Support) {
  if @job is none { fail Refusal.no_plate }
  if support is :off and @bearing is :open { fail Refusal.bearing_open }
  @support = support
}

pub fn Machine.open_bearing(edit self) {
  claim succeeds == (old @job is some(current) and old @support is :on and current.force() == 0)

  force = @current().force()
  if @support is :off { fail Refusal.unsupported }
  if force > 0 { fail Refusal.loaded }
  @bearing = :open
}

pub fn Machine.close_bearing(edit self) { @bearing = :closed }

pub fn Machine.unload(edit self) {
  if @job is none { fail Refusal.no_plate }
  if @bearing is :closed { fail Refusal.bearing_closed }
  @job = none
  @support = :off
}
