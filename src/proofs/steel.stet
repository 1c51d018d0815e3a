// The arithmetic behind `tighter_bend`.
part of steel

proof fn yielding_keeps_pace(limit: ElasticLimit, slight: Curvature, tight: Curvature) {
  require slight <= tight

  claim 0 <= yielded(limit, tight) - yielded(limit, slight) <= tight - slight

  if tight > limit { core_shrinks_slowly(limit, max(slight, limit), tight) }
}

proof fn core_shrinks_slowly(limit: Int, a: Int, b: Int) {
  require 1 <= limit <= a <= b

  spec cube = limit * limit * limit
  claim 0 <= cube / (a * a) - cube / (b * b) <= 2 * (b - a)

  mul_monotonic(cube * (a + b), a * a * b * (2 * b), b - a)
  quotients_stay_close(cube, a * a, b * b, 2 * (b - a))
}

proof fn quotients_stay_close(n: Int, small: Int, large: Int, most: Int) {
  require 0 <= n, 1 <= small <= large, n * (large - small) <= most * small * large

  claim 0 <= n / small - n / large <= most
}
