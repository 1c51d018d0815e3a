import math { tau }

test "the circumference is right to the millimeter at every radius" {
  for radius in 1_000..=10_000 {
    order = Order { length: 2_000, width: 100, thickness: 8, radius }
    expect F64(order.circumference()) == (tau * F64(radius)).floor()
  }
}
