// Holds the places where a bird's posts stand. A recorder with GPS may give a new one in each
// detection, so there can be far too many to measure one by one.

part of chorus

// A square of the map. It keeps its first few posts, and hands any others on to its quarters.
type Territory {
  // This is around all of the posts, including those in `parts`.
  bounds: Area,
  posts: List<Position>,
  parts: List<Territory> = [],
  // Which quarter of a larger square it is. That only matters for speed.
  quarter: Quarter = (false, false),
}

// Whether it's east of the centre, and whether it's north of it.
type Quarter = (Bool, Bool)

const posts_per_square = 8

// This limits the recursion. The smallest squares keep all of their posts.
const most_splits = 32

fn Territory.new(post: Position) -> Territory {
  proved require post.is_finite()
  claim result.is_valid()
  claim every own: Position { result.has(own) == identical(own, post) }

  Territory { bounds: Area.at(post), posts: [post] }
}

// The square reaches `reach_m` each way from `centre`. Those two only matter for speed.
fn Territory.add(
  edit self,
  post: Position,
  centre: Position,
  reach_m: F64,
  splits: Size = most_splits,
) {
  proved require @is_valid(), post.is_finite()
  claim @is_valid()
  claim every own: Position { @has(own) == ((old self).has(own) or identical(own, post)) }

  if @posts.first_items(posts_per_square).any(own => own.key() == post.key()) { return }
  @bounds = @bounds.including(post)
  if @posts.size < posts_per_square or splits == 0 { return @posts.push(post) }

  quarter = (post.x > centre.x, post.y > centre.y)
  at = @parts.find_where(part => part.quarter == quarter)
    else return @parts.push(Territory { ..Territory.new(post), quarter })
  toward = Position { x: if quarter.0 { 1.0 } else { -1.0 }, y: if quarter.1 { 1.0 } else { -1.0 } }
  @parts[at].add(post, centre + toward * (reach_m / 2.0), reach_m / 2.0, splits - 1)
}

// Returns one of its posts that's too far from this one, if there is any.
fn Territory.distant_post(self, post: Position, settings: BirdSettings) -> Position? {
  proved require @is_valid(), post.is_finite()
  claim if result is some(own) { @has(own) and is_beyond_width(own, post, settings) }
  claim result is not none
    or every own: Position { not (@has(own) and is_beyond_width(own, post, settings)) }

  if @bounds.is_all_near(post, settings) { return none }
  if @posts.first_where(own => are_too_far_apart(own, post, settings)) is some(own) { return own }
  for part in @parts {
    if part.distant_post(post, settings) is some(own) { return own }
  }

  none
}

// A rectangle on the map, from its south-west corner to its north-east one.
data Area { low: Position, high: Position }

fn Area.at(point: Position) -> Area { Area { low: point, high: point } }

// Returns the square between whole metres that the point is in.
fn Area.around(point: Position) -> Area {
  Area {
    low: Position { x: point.x.floor(), y: point.y.floor() },
    high: Position { x: point.x.ceil(), y: point.y.ceil() },
  }
}

type AreaKey = (PositionKey, PositionKey)

fn Area.key(self) -> AreaKey { (@low.key(), @high.key()) }

fn Area.including(self, point: Position) -> Area {
  Area {
    low: Position { x: min(@low.x, point.x), y: min(@low.y, point.y) },
    high: Position { x: max(@high.x, point.x), y: max(@high.y, point.y) },
  }
}

// Whether even its furthest corner is near enough to the post.
fn Area.is_all_near(self, post: Position, settings: BirdSettings) -> Bool {
  proved require @is_finite(), post.is_finite()
  claim every own: Position {
    if result and @has(own) { not is_beyond_width(own, post, settings) }
  }

  furthest = Position {
    x: max(greatest_span(@low.x, post.x), greatest_span(@high.x, post.x)),
    y: max(greatest_span(@low.y, post.y), greatest_span(@high.y, post.y)),
  }

  prove every own: Position {
    if @has(own) and is_within_width(furthest, settings) {
      not is_beyond_width(own, post, settings)
    }
  } by {
    span_is_greatest_at_an_end(@low.x, own.x, @high.x, post.x)
    span_is_greatest_at_an_end(@low.y, own.y, @high.y, post.y)
    distance_grows(own, post, origin, furthest)
    distance_grows(post, own, origin, furthest)
  }

  is_within_width(furthest, settings)
}

// Whether even its nearest point is too far from the post.
fn Area.is_all_far(self, post: Position, settings: BirdSettings) -> Bool {
  proved require @is_finite(), post.is_finite()
  claim every other: Position {
    if result and @has(other) { is_beyond_width(post, other, settings) }
  }

  nearest = Position {
    x: clearance(post.x, @low.x, @high.x),
    y: clearance(post.y, @low.y, @high.y),
  }

  prove every other: Position {
    if @has(other) and not is_within_width(nearest, settings) {
      is_beyond_width(post, other, settings)
    }
  } by {
    span_is_least_at_an_end(@low.x, other.x, @high.x, post.x)
    span_is_least_at_an_end(@low.y, other.y, @high.y, post.y)
    distance_grows(origin, nearest, other, post)
    distance_grows(origin, nearest, post, other)
  }

  not is_within_width(nearest, settings)
}

// How far a number is outside a range.
fn clearance(at: F64, low: F64, high: F64) -> F64 {
  if at < low { least_span(at, low) } else if at > high { least_span(high, at) } else { 0.0 }
}

// Each of these chooses between two equal numbers, because the prover can't see that a float
// subtraction is rounded the same both ways round.
fn greatest_span(a: F64, b: F64) -> F64 {
  if (a - b).abs() > (b - a).abs() { (a - b).abs() } else { (b - a).abs() }
}

fn least_span(a: F64, b: F64) -> F64 {
  if (a - b).abs() < (b - a).abs() { (a - b).abs() } else { (b - a).abs() }
}

const origin = Position { x: 0.0, y: 0.0 }

fn is_within_width(offset: Position, settings: BirdSettings) -> Bool {
  distance_mm(origin, offset) is some(mm) and mm <= settings.territory_width_m.units
}

spec fn Territory.is_valid(self) -> Bool {
  @bounds.is_finite()
    and (every post: Position {
      if @has(post) { @bounds.has(post) }
    })
    and every part in @parts { part.is_valid() }
}

spec fn Territory.has(self, post: Position) -> Bool {
  (any own in @posts { identical(own, post) }) or any part in @parts { part.has(post) }
}

spec fn Area.has(self, point: Position) -> Bool {
  @low.x <= point.x <= @high.x and @low.y <= point.y <= @high.y
}

spec fn Area.is_finite(self) -> Bool { @low.is_finite() and @high.is_finite() }

spec fn Position.is_finite(self) -> Bool { @x.is_finite() and @y.is_finite() }
