// Why bounds on each isotope add up to bounds on the total.
part of activity

// Rounding can't put a sum of smaller amounts above a sum of larger ones.
proof fn sums_keep_order(smaller: [F64], larger: [F64]) {
  require smaller.size == larger.size, every i in 0..smaller.size { 0.0 <= smaller[i] <= larger[i] }
  claim 0.0 <= smaller.sum() <= larger.sum()

  if smaller.size > 0 {
    last = smaller.size - 1
    sums_keep_order(smaller[..last], larger[..last])
    adding_keeps_order(smaller[..last].sum(), larger[..last].sum(), smaller[last], larger[last])
  }
}

proof fn adding_keeps_order(a: F64, above_a: F64, b: F64, above_b: F64) {
  require 0.0 <= a <= above_a, 0.0 <= b <= above_b
  claim 0.0 <= a + b <= above_a + above_b

  prove a + b <= above_a + b
}
