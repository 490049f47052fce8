// Lemmas about the rounding in a distance.

part of chorus

// Working in millimetres gives nearly the same length as working in metres.
proof fn scaling_keeps_length(east_m: F64, north_m: F64) {
  spec east_mm = east_m * 1000.0
  spec north_mm = north_m * 1000.0
  spec length_mm = (east_mm * east_mm + north_mm * north_mm).sqrt()
  spec length_m = (east_m * east_m + north_m * north_m).sqrt()

  claim if east_m.abs() <= 1e7 and north_m.abs() <= 1e7 { 0.0 <= length_mm <= 2e10 }
  claim if east_m.abs() <= 1e7 and north_m.abs() <= 1e7 {
    (length_mm / 1000.0 - length_m).abs() <= 0.0000005
  }
}

proof fn rounding_stays_close(length_mm: F64) {
  claim if 0.0 <= length_mm <= 2e10 {
    length_mm.round().to_int(0, Int.max_value()) is some(mm)
      and (F64(mm) - length_mm).abs() <= 0.5002
  }
}
