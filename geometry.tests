test "a distance is the nearest millimetre, either way round" (ax: i16, ay: i16, bx: i16, by: i16) {
  a = Position { x: F64(ax), y: F64(ay) }
  b = Position { x: F64(bx), y: F64(by) }
  mm = distance_mm(a, b) else panic("these are less than 100 km apart")
  expect distance_mm(b, a) == mm

  // In half millimetres, the exact distance is within one of twice the answer.
  exact_squared = ((Int(ax) - bx).pow(2) + (Int(ay) - by).pow(2)) * 2000 * 2000
  expect max(2 * mm - 1, 0).pow(2) <= exact_squared <= (2 * mm + 1).pow(2)
}

// A map grid's coordinates run to 10,000 km, and two recorders here are up to 3 km apart.
type MapMicrometres = Int where -10_000_000_000_000 <= it <= 10_000_000_000_000

fn position_at(x_um: Int, y_um: Int) -> Position {
  Position { x: F64(x_um) / 1e6, y: F64(y_um) / 1e6 }
}

test "a distance between fractions of a metre is the nearest millimetre, anywhere on a map" (
  x: MapMicrometres,
  y: MapMicrometres,
  east: i32,
  north: i32,
) {
  mm = distance_mm(position_at(x, y), position_at(x + east, y + north)) else panic("these are near")

  // The one micrometre past half a millimetre is for coordinates that a float can't hold exactly.
  exact_squared = i128(east) * east + i128(north) * north
  (least, most) = (i128(max(mm * 1000 - 501, 0)), i128(mm * 1000 + 501))
  expect least * least <= exact_squared <= most * most
}

test "a distance of whole millimetres is exact, anywhere on a map" (
  x: MapMicrometres,
  y: MapMicrometres,
  scale_mm: u16,
) {
  (east, north, length) = each((1, 0, 1), (0, -1, 1), (3, 4, 5), (-12, 5, 13))
  scale_um = Int(scale_mm) * 1000
  to = position_at(x + east * scale_um, y + north * scale_um)
  expect distance_mm(position_at(x, y), to) == length * scale_mm
}

test "any distance is the same either way round, and no less than its longer side" (
  ax: Coordinate,
  ay: Coordinate,
  bx: Coordinate,
  by: Coordinate,
) {
  (a, b) = (Position { x: ax, y: ay }, Position { x: bx, y: by })
  expect distance_mm(a, b) == distance_mm(b, a)

  longer_side_mm = (max((ax - bx).abs(), (ay - by).abs()) * 1000.0).round()
  match distance_mm(a, b) {
    some(mm) => expect F64(mm) >= longer_side_mm
    none => expect longer_side_mm > 6e18
  }
}
