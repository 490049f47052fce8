import ./tests/helpers/builders { recorder_at, usual, wren }

test "the window is the travel time plus both clocks' errors, in either direction" {
  // Sound takes 200 ms to cross 68.6 m.
  a = recorder_at("a", 0.0, clock_error_ms: 10)
  b = recorder_at("b", 68.6, clock_error_ms: 25)
  sign = each(1, -1)
  expect could_be_one_call(wren(a, 5000), wren(b, 5000 + sign * 235), usual)
  expect not could_be_one_call(wren(a, 5000), wren(b, 5000 + sign * 236), usual)
}

test "part of a millisecond of travel doesn't widen the window" {
  // 100 m takes 291.5 ms, or 302.1 ms on a frosty morning.
  a = recorder_at("a", 0.0)
  b = recorder_at("b", 60.0, 80.0)
  (speed_of_sound, window) = each((343, 291), (331, 302))
  settings = Settings { ..usual, speed_of_sound }
  expect could_be_one_call(wren(a, 0), wren(b, window), settings)
  expect not could_be_one_call(wren(a, 0), wren(b, window + 1), settings)
}

test "recorders exactly at the hearing range are within it, wherever the origin is" {
  (west, east) = each((0.0, 100.0), (28.3, 128.3), (-50.0, 50.0), (524_200.3, 524_300.3))
  first = wren(recorder_at("a", west), 0)
  expect could_be_one_call(first, wren(recorder_at("b", east), 0), usual)
  expect not could_be_one_call(first, wren(recorder_at("b", east + 0.001), 0), usual)
}

test "two species, or two detections by one recorder, are never one call" {
  first = wren(recorder_at("a", 0.0, clock_error_ms: 50), 0)
  robin = Detection { ..wren(recorder_at("b", 0.0), 0), species: "ROBIN" }
  expect not could_be_one_call(first, robin, usual)
  expect not could_be_one_call(first, first, usual)
}

test "extreme times and places don't overflow" {
  a = recorder_at("a", 0.0, clock_error_ms: Int.max_value())
  b = recorder_at("b", 1.0, clock_error_ms: Int.max_value())
  expect could_be_one_call(wren(a, Int.min_value()), wren(b, Int.max_value()), usual)

  far = recorder_at("far", each(1e17, F64.max_value()))
  expect not could_be_one_call(wren(a, 0), wren(far, 0), usual)
}

test "a distance is the nearest millimetre, either way round" (ax: i16, ay: i16, bx: i16, by: i16) {
  a = Position { x: F64(ax), y: F64(ay) }
  b = Position { x: F64(bx), y: F64(by) }
  mm = distance_mm(a, b) else panic("these are less than 100 km apart")
  expect distance_mm(b, a) == mm

  // In half millimetres, the exact distance is within one of twice the answer.
  exact_squared = ((Int(ax) - bx).pow(2) + (Int(ay) - by).pow(2)) * 2000 * 2000
  expect max(2 * mm - 1, 0).pow(2) <= exact_squared <= (2 * mm + 1).pow(2)
}

// A map grid's coordinates run to 10,000 km, and two recorders here are up to 3 km apart.
type MapMicrometres = Int where -10_000_000_000_000 <= it <= 10_000_000_000_000

fn position_at(x_um: Int, y_um: Int) -> Position {
  Position { x: F64(x_um) / 1e6, y: F64(y_um) / 1e6 }
}

test "a distance between fractions of a metre is the nearest millimetre, anywhere on a map" (
  x: MapMicrometres,
  y: MapMicrometres,
  east: i32,
  north: i32,
) {
  mm = distance_mm(position_at(x, y), position_at(x + east, y + north)) else panic("these are near")

  // The one micrometre past half a millimetre is for coordinates that a float can't hold exactly.
  exact_squared = i128(east) * east + i128(north) * north
  (least, most) = (i128(max(mm * 1000 - 501, 0)), i128(mm * 1000 + 501))
  expect least * least <= exact_squared <= most * most
}

test "a distance of whole millimetres is exact, anywhere on a map" (
  x: MapMicrometres,
  y: MapMicrometres,
  scale_mm: u16,
) {
  (east, north, length) = each((1, 0, 1), (0, -1, 1), (3, 4, 5), (-12, 5, 13))
  scale_um = Int(scale_mm) * 1000
  to = position_at(x + east * scale_um, y + north * scale_um)
  expect distance_mm(position_at(x, y), to) == length * scale_mm
}

test "any distance is the same either way round, and no less than its longer side" (
  ax: Coordinate,
  ay: Coordinate,
  bx: Coordinate,
  by: Coordinate,
) {
  (a, b) = (Position { x: ax, y: ay }, Position { x: bx, y: by })
  expect distance_mm(a, b) == distance_mm(b, a)

  longer_side_mm = (max((ax - bx).abs(), (ay - by).abs()) * 1000.0).round()
  match distance_mm(a, b) {
    some(mm) => expect F64(mm) >= longer_side_mm
    none => expect longer_side_mm > 6e18
  }
}
