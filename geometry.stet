// Positions on the map, the distances between them, and areas that stand for many at once.

part of chorus

// A place on a flat map, in metres from any origin that the whole survey shares.
pub data Position { x: F64, y: F64 }

pub Position is vector

type PositionKey = (u64, u64)

fn Position.key(self) -> PositionKey { (@x.bits(), @y.bits()) }

// A length, to the millimetre.
pub type Metres = Decimal(3)

// Returns the distance to the nearest millimetre, or none if that's too large for an Int. Without
// the rounding, recorders at 28.3 and 128.3 would be slightly more than 100 m apart.
fn distance_mm(from: Position, to: Position) -> Int? {
  spec east_m = to.x - from.x
  spec north_m = to.y - from.y

  // Up to 10,000 km each way, it's within half a millimetre and a micrometre of the straight line.
  claim if east_m.abs() <= 1e7 and north_m.abs() <= 1e7 {
    result is some(mm)
      and (F64(mm) / 1000.0 - (east_m * east_m + north_m * north_m).sqrt()).abs() <= 0.000501
  }

  // Recorders that are further apart than that are never taken to be near.
  claim if east_m.abs() > 1e7 or north_m.abs() > 1e7 {
    (result else Int.max_value()) >= 9_999_999_999
  }

  offset = (to - from) * 1000.0
  length_mm = (offset.x * offset.x + offset.y * offset.y).sqrt()
  proof scaling_keeps_length(east_m, north_m)
  proof rounding_stays_close(length_mm)
  length_mm.round().to_int(0, Int.max_value())
}

// The prover can't see that a float distance is the same both ways round, so this always measures
// from the same end.
fn separation_mm(a: Position, b: Position) -> Int? {
  claim result == distance_mm(a, b) or result == distance_mm(b, a)

  if a.key() <= b.key() { distance_mm(a, b) } else { distance_mm(b, a) }
}

// A rectangle on the map, from its south-west corner to its north-east one.
data Area { low: Position, high: Position }

fn Area.at(point: Position) -> Area { Area { low: point, high: point } }

// Returns the square between whole metres that the point is in.
fn Area.around(point: Position) -> Area {
  Area {
    low: Position { x: point.x.floor(), y: point.y.floor() },
    high: Position { x: point.x.ceil(), y: point.y.ceil() },
  }
}

type AreaKey = (PositionKey, PositionKey)

fn Area.key(self) -> AreaKey { (@low.key(), @high.key()) }

fn Area.including(self, point: Position) -> Area {
  Area {
    low: Position { x: min(@low.x, point.x), y: min(@low.y, point.y) },
    high: Position { x: max(@high.x, point.x), y: max(@high.y, point.y) },
  }
}

// Whether even its furthest corner is near enough to the post.
fn Area.is_all_near(self, post: Position, settings: BirdSettings) -> Bool {
  proved require @is_finite(), post.is_finite()
  claim every own: Position {
    if result and @has(own) { not is_beyond_width(own, post, settings) }
  }

  furthest = Position {
    x: max(greatest_span(@low.x, post.x), greatest_span(@high.x, post.x)),
    y: max(greatest_span(@low.y, post.y), greatest_span(@high.y, post.y)),
  }

  prove every own: Position {
    if @has(own) and is_within_width(furthest, settings) {
      not is_beyond_width(own, post, settings)
    }
  } by {
    span_is_greatest_at_an_end(@low.x, own.x, @high.x, post.x)
    span_is_greatest_at_an_end(@low.y, own.y, @high.y, post.y)
    distance_grows(own, post, origin, furthest)
    distance_grows(post, own, origin, furthest)
  }

  is_within_width(furthest, settings)
}

// Whether even its nearest point is too far from the post.
fn Area.is_all_far(self, post: Position, settings: BirdSettings) -> Bool {
  proved require @is_finite(), post.is_finite()
  claim every other: Position {
    if result and @has(other) { is_beyond_width(post, other, settings) }
  }

  nearest = Position {
    x: clearance(post.x, @low.x, @high.x),
    y: clearance(post.y, @low.y, @high.y),
  }

  prove every other: Position {
    if @has(other) and not is_within_width(nearest, settings) {
      is_beyond_width(post, other, settings)
    }
  } by {
    span_is_least_at_an_end(@low.x, other.x, @high.x, post.x)
    span_is_least_at_an_end(@low.y, other.y, @high.y, post.y)
    distance_grows(origin, nearest, other, post)
    distance_grows(origin, nearest, post, other)
  }

  not is_within_width(nearest, settings)
}

// How far a number is outside a range.
fn clearance(at: F64, low: F64, high: F64) -> F64 {
  if at < low { least_span(at, low) } else if at > high { least_span(high, at) } else { 0.0 }
}

// Each of these chooses between two equal numbers, because the prover can't see that a float
// subtraction is rounded the same both ways round.
fn greatest_span(a: F64, b: F64) -> F64 {
  if (a - b).abs() > (b - a).abs() { (a - b).abs() } else { (b - a).abs() }
}

fn least_span(a: F64, b: F64) -> F64 {
  if (a - b).abs() < (b - a).abs() { (a - b).abs() } else { (b - a).abs() }
}

// An offset is measured as the position that it leads to from here.
const origin = Position { x: 0.0, y: 0.0 }

fn is_within_width(offset: Position, settings: BirdSettings) -> Bool {
  distance_mm(origin, offset) is some(mm) and mm <= settings.territory_width_m.units
}

spec fn Area.has(self, point: Position) -> Bool {
  @low.x <= point.x <= @high.x and @low.y <= point.y <= @high.y
}

spec fn Area.is_finite(self) -> Bool { @low.is_finite() and @high.is_finite() }

spec fn Position.is_finite(self) -> Bool { @x.is_finite() and @y.is_finite() }
