// Finds the bird that a call joins. A stuck clock makes a bird of each of its rows, so there can be
// far too many to try one by one. But a bird never loses a call, so whatever it has turned away it
// always will, and a search can skip the runs of birds that earlier searches found.

part of chorus

// Each list is in order of `start`. That only matters for speed.
type KnownRuns {
  // Birds that are too far from every post in an area.
  distant: Map<AreaKey, List<Run>> = Map(),
  // Birds that a recorder heard too close to some time.
  busy: BusyRuns = Map(),
  // Birds that are too far from an area or busy at any of several recorders, since those kinds may
  // all alternate.
  mixed: Map<MixtureKey, List<Run>> = Map(),
  // Where each recorder stood when it was first a post.
  first_seen: Map<Text, Position> = Map(),
}

type BusyRuns = Map<Text, List<Run>>
type MixtureKey = (AreaKey, List<Text>)

// A recorder that stops one search this often is suspected of being stuck, and only then do its
// birds go into mixed runs. Each mixture has to go through the birds once, so there mustn't be one
// for every set of recorders that heard a call.
const suspicious_stops = 3

// A bird may be too far from a post, but not from all of the area around it. A search that has
// passed this many of those goes on with the runs for the post's exact position.
const most_borderline_birds = 32

// Returns the number of birds if the call has a rival in all of them.
fn Flock.oldest_without_rival(self, call: MergedDetection, edit known: KnownRuns) -> Size {
  proved require @is_valid(), known.is_true_of(self), has_distinct_recorders(call)
  claim known.is_true_of(self)
  claim result <= @birds.size
  claim every i in 0..result { has_rival(@birds[i], call, @settings) }
  claim result == @birds.size or not has_rival(@birds[result], call, @settings)

  post = call.post()
  var area = known.area_for(post), borderline_birds: Size = 0

  // These are places in the call's detections.
  var stops = List<Size>(), suspects = List<Size>()
  var at: Size = 0
  loop {
    invariant known.is_true_of(self) and every i in suspects { i < call.detections.size }
    invariant area.is_finite() and area.has(post.position) and borderline_birds <= at
    invariant at <= @birds.size and every i in 0..at { has_rival(@birds[i], call, @settings) }

    edit distant = known.distant.get_or_insert(area.key(), [])
    far = @distant_run(at, area, edit distant)
    proof run_has_rivals(self, far, area, call)
    at = far.end
    if at == @birds.size { return at }

    stop = call.detections.find_where(d => @too_close_ms(at, d) is not none) else {
      if not @is_too_far(at, post.position) { return at }
      at += 1
      borderline_birds += 1
      if borderline_birds == most_borderline_birds { area = Area.at(post.position) }
      continue
    }

    stops.push(stop)
    times_stopped = stops.count(earlier => earlier == stop)
    if times_stopped == suspicious_stops { suspects.push(stop) }
    if times_stopped == 1 {
      // A good clock seldom stops a search twice, so its runs aren't worth looking up yet.
      at += 1
    } else {
      busy = @busy_run(at, call, stop, edit known.busy)
      proof run_has_rivals(self, busy, area, call)
      at = busy.end
    }

    if suspects.is_empty() { continue }

    key: MixtureKey = (area.key(), suspects.map(i => call.detections[i].recorder.name))
    edit mixed = known.mixed.get_or_insert(key, [])
    run = @mixed_run(at, area, call, suspects, edit distant, edit known.busy, edit mixed)
    proof run_has_rivals(self, run, area, call)
    at = run.end
  }
}

// A recorder with GPS may never give the same position twice, so its fixes share the runs of the
// square metre that they're in.
fn KnownRuns.area_for(edit self, post: Recorder) -> Area {
  first = @first_seen.get_or_insert(post.name, post.position)
  if first == post.position { Area.at(post.position) } else { Area.around(post.position) }
}

// Returns a run that ends at the first bird, from `from` on, that may be near enough to the area.
fn Flock.distant_run(self, from: Size, area: Area, edit distant: List<Run>) -> Run {
  proved require @is_valid(), from <= @birds.size, @has_distant_runs(distant, area)
  proved require area.is_finite()
  claim @has_distant_runs(distant, area) and @has_run(result, area) and result.windows.is_empty()
  claim result.start <= from <= result.end

  var run = Run.empty(from)
  loop {
    invariant @has_run(run, area) and run.start <= from <= run.end and run.windows.is_empty()

    if run_at(distant, run.end) is some(known) { run.cover(known) }
    if run.end == @birds.size or not @is_too_far_from_all(run.end, area) { break }
    run.end += 1
  }

  remember(edit distant, run)
  run
}

// Returns a run that ends at the first bird, from `from` on, that was free to make the call's
// detection at `place`.
fn Flock.busy_run(
  self,
  from: Size,
  call: MergedDetection,
  place: Size,
  edit busy: BusyRuns,
) -> Run {
  proved require @is_valid(), from <= @birds.size, @has_busy_runs(busy)
  proved require has_distinct_recorders(call), place < call.detections.size
  claim @has_busy_runs(busy) and @has_run(result, none)
  claim result.start <= from <= result.end and result.holds_for(call)

  heard = call.detections[place]
  edit runs = busy.get_or_insert(heard.recorder.name, [])
  var run = Run.empty(from)
  loop {
    invariant @has_run(run, none) and run.start <= from <= run.end and run.holds_for(call)

    if run_at(runs, run.end) is some(known) and known.holds_for(call) { run.join(known) }
    if run.end == @birds.size { break }
    sung_ms = @too_close_ms(run.end, heard) else break
    run.narrow(Window {
      recorder: heard.recorder,
      earliest_ms: i128(sung_ms) - @settings.song_gap_ms + 1,
      latest_ms: i128(sung_ms) + @settings.song_gap_ms - 1,
    })

    run.end += 1
  }

  remember(edit runs, run)
  run
}

// Returns a run that ends at the first bird, from `from` on, that's both near enough and free to
// make each of the suspects' detections.
fn Flock.mixed_run(
  self,
  from: Size,
  area: Area,
  call: MergedDetection,
  suspects: [Size],
  edit distant: List<Run>,
  edit busy: BusyRuns,
  edit mixed: List<Run>,
) -> Run {
  proved require @is_valid(), from <= @birds.size, @has_runs(mixed, area), area.is_finite()
  proved require @has_distant_runs(distant, area), @has_busy_runs(busy)
  proved require has_distinct_recorders(call), every i in suspects { i < call.detections.size }
  claim @has_distant_runs(distant, area) and @has_busy_runs(busy)
  claim @has_runs(mixed, area) and @has_run(result, area)
  claim result.start <= from <= result.end and result.holds_for(call)

  var run = Run.empty(from)
  loop {
    invariant @has_run(run, area) and run.start <= from <= run.end and run.holds_for(call)

    if run_at(mixed, run.end) is some(known) and known.holds_for(call) { run.join(known) }
    run.cover(@distant_run(run.end, area, edit distant))
    if run.end == @birds.size { break }

    // The first suspects may be good clocks, whose windows would soon make the whole run useless.
    place =
      suspects.last_where(i => @too_close_ms(run.end, call.detections[i]) is not none) else break
    run.join(@busy_run(run.end, call, place, edit busy))
  }

  remember(edit mixed, run)
  run
}

// The birds from `start` up to `end`, which turn away a call that's heard in all of the windows.
data Run { start: Size, end: Size, windows: List<Window> = [] }

// Any time from `earliest_ms` to `latest_ms`, by the clock of the recorder with this one's name.
data Window { recorder: Frozen<Recorder>, earliest_ms: i128, latest_ms: i128 }

fn Window.has(self, heard: Detection) -> Bool {
  @earliest_ms <= heard.time_ms <= @latest_ms and @recorder.name == heard.recorder.name
}

fn Run.empty(at: Size) -> Run { Run { start: at, end: at } }

fn Run.holds_for(self, call: MergedDetection) -> Bool {
  claim result == is_heard_in_all(call, @windows)

  @windows.all(window => call.detections.any(heard => window.has(heard)))
}

// Takes in the birds of `other`, which has to touch or overlap this run.
fn Run.cover(edit self, other: Run) {
  @start = min(@start, other.start)
  @end = max(@end, other.end)
}

// Takes in its windows too.
fn Run.join(edit self, other: Run) {
  claim @start == min(old @start, other.start) and @end == max(old @end, other.end)
  claim is_narrowing(@windows, old @windows, other.windows)

  @cover(other)
  for window in other.windows { @narrow(window) }
}

fn Run.narrow(edit self, window: Window) {
  claim @start == old @start and @end == old @end
  claim is_narrowing(@windows, old @windows, [window])

  at = @windows.find_where(own => own.recorder.name == window.recorder.name)
    else return @windows.push(window)
  @windows[at].earliest_ms = max(@windows[at].earliest_ms, window.earliest_ms)
  @windows[at].latest_ms = min(@windows[at].latest_ms, window.latest_ms)
}

// Returns the known run that has the bird, or that ends just before it.
fn run_at(known: [Run], bird: Size) -> read Run? {
  before = known.partition_point(run => run.start <= bird)
  if before > 0 and known[before - 1].end >= bird { known[before - 1] } else { none }
}

// A shorter run is quick to find again, and alternating birds would fill a list with them.
const shortest_kept_run = 4

// Puts a run among the known ones, in place of those that start inside it.
fn remember(edit known: List<Run>, run: Run) {
  claim every kept in known {
    identical(kept, run) or any own in old known { identical(kept, own) }
  }

  if run.end - run.start < shortest_kept_run { return }
  from = known.partition_point(other => other.start < run.start)
  to = from + known[from..].partition_point(other => other.start < run.end)
  if from == to {
    known.insert(from, run)
  } else {
    known[from] = run
    known.remove_range(from + 1, to)
  }
}
