// Finds the bird that a call joins, which is the oldest in which it has no rival.
//
// A stuck clock makes a bird of each of its rows, so there can be far too many to try one by one.
// But a bird never loses a call, so whatever it has turned away it always will. So a search goes
// through the birds from the oldest, and skips whole runs of them that earlier searches found:
//
// - A distant run has birds that are too far from the call's post.
// - A busy run has birds that one recorder heard less than the song gap from the call.
// - A mixed run has birds of either kind, busy at any of several recorders. It's for where the
//   kinds alternate, so that the other runs are too short to help.
//
// Here D is a distant bird, and a and b are birds that are busy at the stuck clocks a and b. The
// call joins the bird marked *:
//
//     birds     D D D D D a a a a a a D b a D b a D b a D b a D b a D b a *
//     distant   ---------
//     busy                  ---------
//     mixed                                           -------------------
//
// The search stops at each busy bird that no run has covered, and notes which recorder stopped it.
// It steps over the first a, and looks up a busy run at the second. Once a has stopped it three
// times, it suspects that a is stuck, and tries a mixed run after each stop. When it suspects b
// too, one mixed run takes it the rest of the way.
//
// None of this changes which bird is found. runs.stet finds each kind of run, and keeps them.

part of chorus

// A recorder that stops one search this often is suspected of being stuck, and only then do its
// birds go into mixed runs. Each mixture has to go through the birds once, so there mustn't be one
// for every set of recorders that heard a call.
const suspicious_stops = 3

// A bird may be too far from a post, but not from all of the area around it. A search that has
// passed this many of those goes on with the runs for the post's exact position.
const most_borderline_birds = 32

// Returns the number of birds if the call has a rival in all of them.
fn Flock.oldest_without_rival(
  self,
  call: MergedDetection,
  edit store: RunStore,
  edit first_positions: FirstPositions,
) -> Size {
  proved require @is_valid(), store.is_true_of(self), has_distinct_recorders(call)
  claim store.is_true_of(self)
  claim result <= @birds.size
  claim every i in 0..result { has_rival(@birds[i], call, @settings) }
  claim result == @birds.size or not has_rival(@birds[result], call, @settings)

  post = call.post()
  var search = Search {
    flock: self,
    call,
    post: post.position,
    area: area_for(post, edit first_positions),
  }

  loop {
    invariant search.is_valid() and store.is_true_of(self)

    edit distant = store.distant.get_or_insert(search.area.key(), [])
    search.skip_distant(edit distant)
    if search.at == @birds.size { return search.at }

    if search.stopping_index() is some(heard_index) {
      search.skip_busy(heard_index, edit store.busy)
      search.skip_mixed(edit distant, edit store.busy, edit store.mixed)
    } else if @is_too_far(search.at, post.position) {
      search.skip_borderline()
    } else {
      return search.at
    }
  }
}

// Where each recorder stood when it was first a post, by its name.
type FirstPositions = Map<Text, Position>

// A recorder with GPS may never give the same position twice, so its fixes share the runs of the
// square metre that they're in.
fn area_for(post: Recorder, edit first_positions: FirstPositions) -> Area {
  claim result.is_finite() and result.has(post.position)

  first = first_positions.get_or_insert(post.name, post.position)
  if first == post.position { Area.at(post.position) } else { Area.around(post.position) }
}

// One call's way through the birds of a flock.
type Search {
  flock: read Flock,
  call: read MergedDetection,
  // Where the call's post stands, and the area around that whose runs the search uses.
  post: Position,
  area: Area,
  // The index of the bird to try next. The call has a rival in each of those before it.
  at: Size = 0,
  borderline_birds: Size = 0,
  // These index the call's detections. The first has an entry for each time that one stopped the
  // search, and the second has those whose clocks are suspected of being stuck.
  stop_indexes: List<Size> = [],
  suspect_indexes: List<Size> = [],
}

fn Search.skip_distant(edit self, edit distant: List<Run>) {
  proved require @is_valid(), @flock.has_distant_runs(distant, @area)
  claim @is_valid() and @flock.has_distant_runs(distant, @area)

  @skip(@flock.distant_run(@at, @area, edit distant))
}

// Returns the index of the first of the call's detections that the next bird was too busy to make.
fn Search.stopping_index(self) -> Size? {
  proved require @is_valid(), @at < @flock.birds.size

  @call.detections.find_where(heard => @flock.too_close_ms(@at, heard) is not none)
}

// Skips the next bird, which was too busy to make this detection, and any run of others that were.
fn Search.skip_busy(edit self, heard_index: Size, edit busy: BusyRuns) {
  proved require @is_valid(), @flock.has_busy_runs(busy), heard_index < @call.detections.size
  proved require @has_rival_in_next_bird()
  claim @is_valid() and @flock.has_busy_runs(busy)

  // A good clock seldom stops a search twice, so its runs aren't worth looking up the first time.
  if @count_stop(heard_index) == 1 {
    @at += 1
  } else {
    @skip(@flock.busy_run(@at, @call, heard_index, edit busy))
  }
}

// Returns how often the detection has now stopped the search.
fn Search.count_stop(edit self, heard_index: Size) -> Int {
  @stop_indexes.push(heard_index)
  stops = @stop_indexes.count(earlier => earlier == heard_index)
  if stops == suspicious_stops { @suspect_indexes.push(heard_index) }
  stops
}

fn Search.skip_mixed(
  edit self,
  edit distant: List<Run>,
  edit busy: BusyRuns,
  edit mixed: MixedRuns,
) {
  proved require @is_valid(), @flock.has_distant_runs(distant, @area)
  proved require @flock.has_busy_runs(busy), @flock.has_mixed_runs(mixed)
  claim @is_valid() and @flock.has_distant_runs(distant, @area)
  claim @flock.has_busy_runs(busy) and @flock.has_mixed_runs(mixed)

  if @suspect_indexes.is_empty() { return }
  key: MixtureKey = (@area.key(), @suspect_indexes.map(i => @call.detections[i].recorder.name))
  edit runs = mixed.get_or_insert(key, [])
  @skip(@flock.mixed_run(@at, @area, @call, @suspect_indexes, edit distant, edit busy, edit runs))
}

// Skips the next bird, which is too far from the post although no distant run has it.
fn Search.skip_borderline(edit self) {
  proved require @is_valid(), @has_rival_in_next_bird()
  claim @is_valid()

  @at += 1
  @borderline_birds += 1
  if @borderline_birds == most_borderline_birds { @area = Area.at(@post) }
}

fn Search.skip(edit self, run: Run) {
  proved require @is_valid(), run.start <= @at <= run.end
  proved require @flock.has_run(run, @area), is_heard_in_all(@call, run.windows)
  claim @is_valid()

  proof run_has_rivals(@flock, run, @area, @call)
  @at = run.end
}
