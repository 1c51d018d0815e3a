// The machine, which holds one plate at a time.
import math { tau }
import ./refusal { Refusal }
import ./units { Order }

pub type Machine { pub readonly order: Order? = none }

pub fn Machine.new() -> Machine { Machine {} }

pub fn Machine.load(edit self, order: Order) {
  if @order is not none { fail Refusal.occupied }
  if F64(order.length) > tau * F64(order.radius) { fail Refusal.overlap }
  @order = order
}
