// Lemmas about the rounding in a distance.

part of chorus

// Working in millimetres gives nearly the same length as working in metres.
proof fn scaling_keeps_length(east_m: F64, north_m: F64) {
  spec east_mm = east_m * 1000.0
  spec north_mm = north_m * 1000.0
  spec length_mm = (east_mm * east_mm + north_mm * north_mm).sqrt()
  spec length_m = (east_m * east_m + north_m * north_m).sqrt()

  claim if east_m.abs() <= 1e7 and north_m.abs() <= 1e7 { 0.0 <= length_mm <= 2e10 }
  claim if east_m.abs() <= 1e7 and north_m.abs() <= 1e7 {
    (length_mm / 1000.0 - length_m).abs() <= 0.0000005
  }
}

proof fn rounding_stays_close(length_mm: F64) {
  claim if 0.0 <= length_mm <= 2e10 {
    length_mm.round().to_int(0, Int.max_value()) is some(mm)
      and (F64(mm) - length_mm).abs() <= 0.5002
  }
}

// A distance never shrinks as its offset grows, however it's rounded.
proof fn distance_grows(a: Position, b: Position, c: Position, d: Position) {
  spec small = (b - a) * 1000.0
  spec large = (d - c) * 1000.0

  require (b.x - a.x).abs() <= (d.x - c.x).abs(), (b.y - a.y).abs() <= (d.y - c.y).abs()

  claim if distance_mm(c, d) is some(most) { distance_mm(a, b) is some(mm) and mm <= most }

  if (d.x - c.x).abs() <= 1e17 and (d.y - c.y).abs() <= 1e17 {
    square_grows(b.x - a.x, d.x - c.x)
    square_grows(b.y - a.y, d.y - c.y)
    length_grows(small.x * small.x, small.y * small.y, large.x * large.x, large.y * large.y)
  } else {
    prove distance_mm(c, d) is none
  }
}

proof fn square_grows(small_m: F64, large_m: F64) {
  spec small = small_m * 1000.0
  spec large = large_m * 1000.0

  require small_m.abs() <= large_m.abs() <= 1e17

  claim 0.0 <= small * small <= large * large <= 1e41

  scaling_keeps_order(small_m, large_m)
}

proof fn scaling_keeps_order(small: F64, large: F64) {
  require small.abs() <= large.abs()
  claim (small * 1000.0).abs() <= (large * 1000.0).abs()
}

proof fn length_grows(a: F64, b: F64, c: F64, d: F64) {
  require 0.0 <= a <= c <= 1e41, 0.0 <= b <= d <= 1e41
  claim if (c + d).sqrt().round().to_int(0, Int.max_value()) is some(most) {
    (a + b).sqrt().round().to_int(0, Int.max_value()) is some(mm) and mm <= most
  }

  root_grows(a + b, c + d)
  rounding_keeps_order((a + b).sqrt(), (c + d).sqrt())
}

proof fn root_grows(small: F64, large: F64) {
  require 0.0 <= small <= large
  claim 0.0 <= small.sqrt() <= large.sqrt()
}

proof fn rounding_keeps_order(small: F64, large: F64) {
  require 0.0 <= small <= large
  claim if large.round().to_int(0, Int.max_value()) is some(most) {
    small.round().to_int(0, Int.max_value()) is some(mm) and mm <= most
  }
}

proof fn span_is_greatest_at_an_end(low: F64, inside: F64, high: F64, other: F64) {
  spec greatest = max(greatest_span(low, other), greatest_span(high, other))

  require low.is_finite(), high.is_finite(), other.is_finite(), low <= inside <= high

  claim (inside - other).abs() <= greatest.abs()
  claim (other - inside).abs() <= greatest.abs()

  prove low - other <= inside - other <= high - other
  prove other - high <= other - inside <= other - low
}

proof fn span_is_least_at_an_end(low: F64, inside: F64, high: F64, other: F64) {
  spec least = clearance(other, low, high)

  require low.is_finite(), high.is_finite(), other.is_finite(), low <= inside <= high

  claim least.abs() <= (inside - other).abs()
  claim least.abs() <= (other - inside).abs()

  prove low - other <= inside - other <= high - other
  prove other - high <= other - inside <= other - low
}
