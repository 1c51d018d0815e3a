// The machine, which holds one plate at a time.
import math { tau }
import ./job { Job, Move }
import ./refusal { Refusal }
import ./steel { Steel }
import ./units { Order }

pub type Machine { pub readonly job: Job? = none }

pub fn Machine.new() -> Machine { Machine {} }

pub fn Machine.current(self) -> read Job { @job else fail Refusal.no_plate }

pub fn Machine.load(edit self, order: Order, metal: Steel) {
  if @job is not none { fail Refusal.occupied }
  if F64(order.length) > tau * F64(order.radius) { fail Refusal.overlap }
  @job = Job(order, metal)
}

pub fn Machine.make(edit self, move: Move) {
  claim if fails { identical(self, old self) }

  edit current = @job else fail Refusal.no_plate
  current.make(move)
}
