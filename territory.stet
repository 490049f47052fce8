// Holds the places where a bird's posts stand. A recorder with GPS may give a new one in each
// detection, so there can be far too many to measure one by one.

part of chorus

// All of one bird's posts, which are in the outermost square of a tree.
type Territory = Square

// A square of the map. It keeps its first few posts, and hands any others on to its quarters.
type Square {
  // This is around all of the posts, including those in `quarters`.
  bounds: Area,
  posts: List<Position>,
  quarters: List<Square> = [],
  // Where it lies in the square that it's a quarter of. That only matters for speed.
  corner: Corner = (false, false),
}

// Whether it's east of the centre, and whether it's north of it.
type Corner = (Bool, Bool)

const posts_per_square = 8

// This limits the recursion. The smallest squares keep all of their posts.
const most_splits = 32

fn Square.new(post: Position) -> Square {
  proved require post.is_finite()
  claim result.is_valid()
  claim every own: Position { result.has(own) == identical(own, post) }

  Square { bounds: Area.at(post), posts: [post] }
}

// The square reaches `reach_m` each way from `centre`. Those two only matter for speed.
fn Square.add(
  edit self,
  post: Position,
  centre: Position,
  reach_m: F64,
  splits: Size = most_splits,
) {
  proved require @is_valid(), post.is_finite()
  claim @is_valid()
  claim every own: Position { @has(own) == ((old self).has(own) or identical(own, post)) }

  if @posts.first_items(posts_per_square).any(own => own.key() == post.key()) { return }
  @bounds = @bounds.including(post)
  if @posts.size < posts_per_square or splits == 0 { return @posts.push(post) }

  corner = (post.x > centre.x, post.y > centre.y)
  at = @quarters.find_where(inner => inner.corner == corner)
    else return @quarters.push(Square { ..Square.new(post), corner })
  toward = Position { x: if corner.0 { 1.0 } else { -1.0 }, y: if corner.1 { 1.0 } else { -1.0 } }
  @quarters[at].add(post, centre + toward * (reach_m / 2.0), reach_m / 2.0, splits - 1)
}

// Returns one of its posts that's too far from this one, if there is any.
fn Square.distant_post(self, post: Position, settings: BirdSettings) -> Position? {
  proved require @is_valid(), post.is_finite()
  claim if result is some(own) { @has(own) and is_beyond_width(own, post, settings) }
  claim result is not none
    or every own: Position { not (@has(own) and is_beyond_width(own, post, settings)) }

  if @bounds.is_all_near(post, settings) { return none }
  if @posts.first_where(own => are_too_far_apart(own, post, settings)) is some(own) { return own }
  for inner in @quarters {
    if inner.distant_post(post, settings) is some(own) { return own }
  }

  none
}

spec fn Square.is_valid(self) -> Bool {
  @bounds.is_finite()
    and (every post: Position {
      if @has(post) { @bounds.has(post) }
    })
    and every inner in @quarters { inner.is_valid() }
}

spec fn Square.has(self, post: Position) -> Bool {
  (any own in @posts { identical(own, post) }) or any inner in @quarters { inner.has(post) }
}
