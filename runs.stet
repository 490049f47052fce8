// Finds runs of birds that turn a call away, and keeps them for later searches. searching.stet says
// how the three kinds of run are used.

part of chorus

// The birds from `start` up to `end`, which turn away a call that's heard in all of the windows.
// A distant or mixed run is also only for calls whose post is in the area that it's kept under.
data Run { start: Size, end: Size, windows: List<Window> = [] }

// Any time from `earliest_ms` to `latest_ms`, by the clock of the recorder with this one's name.
data Window { recorder: Frozen<Recorder>, earliest_ms: i128, latest_ms: i128 }

// The runs that earlier searches found. Each list is in order of `start`, which only matters for
// speed.
type RunStore {
  // Birds that are too far from every post in an area.
  distant: Map<AreaKey, List<Run>> = Map(),
  // Birds that a recorder heard too close to some time.
  busy: BusyRuns = Map(),
  // Birds that are too far from an area or busy at any of several recorders.
  mixed: MixedRuns = Map(),
}

// By the recorder's name.
type BusyRuns = Map<Text, List<Run>>

// By the area, and the names of the recorders.
type MixedRuns = Map<MixtureKey, List<Run>>
type MixtureKey = (AreaKey, List<Text>)

// Returns a run that ends at the first bird, from `from` on, that may be near enough to the area.
fn Flock.distant_run(self, from: Size, area: Area, edit distant: List<Run>) -> Run {
  proved require @is_valid(), from <= @birds.size, @has_distant_runs(distant, area)
  proved require area.is_finite()
  claim @has_distant_runs(distant, area) and @has_run(result, area) and result.windows.is_empty()
  claim result.start <= from <= result.end

  var run = Run.empty(from)
  loop {
    invariant @has_run(run, area) and run.start <= from <= run.end and run.windows.is_empty()

    if run_at(distant, run.end) is some(kept) { run.cover(kept) }
    if run.end == @birds.size or not @is_too_far_from_all(run.end, area) { break }
    run.end += 1
  }

  remember(edit distant, run)
  run
}

// Returns a run that ends at the first bird, from `from` on, that was free to make the call's
// detection at `heard_index`.
fn Flock.busy_run(
  self,
  from: Size,
  call: MergedDetection,
  heard_index: Size,
  edit busy: BusyRuns,
) -> Run {
  proved require @is_valid(), from <= @birds.size, @has_busy_runs(busy)
  proved require has_distinct_recorders(call), heard_index < call.detections.size
  claim @has_busy_runs(busy) and @has_run(result, none)
  claim result.start <= from <= result.end and result.holds_for(call)

  heard = call.detections[heard_index]
  edit runs = busy.get_or_insert(heard.recorder.name, [])
  var run = Run.empty(from)
  loop {
    invariant @has_run(run, none) and run.start <= from <= run.end and run.holds_for(call)

    if run_at(runs, run.end) is some(kept) and kept.holds_for(call) { run.join(kept) }
    if run.end == @birds.size { break }
    sung_ms = @too_close_ms(run.end, heard) else break
    run.narrow(Window {
      recorder: heard.recorder,
      earliest_ms: i128(sung_ms) - @settings.song_gap_ms + 1,
      latest_ms: i128(sung_ms) + @settings.song_gap_ms - 1,
    })

    run.end += 1
  }

  remember(edit runs, run)
  run
}

// Returns a run that ends at the first bird, from `from` on, that's both near enough and free to
// make each of the call's detections at `suspect_indexes`.
fn Flock.mixed_run(
  self,
  from: Size,
  area: Area,
  call: MergedDetection,
  suspect_indexes: [Size],
  edit distant: List<Run>,
  edit busy: BusyRuns,
  edit mixed: List<Run>,
) -> Run {
  proved require @is_valid(), from <= @birds.size, @has_runs(mixed, area), area.is_finite()
  proved require @has_distant_runs(distant, area), @has_busy_runs(busy)
  proved require has_distinct_recorders(call),
    every i in suspect_indexes { i < call.detections.size }
  claim @has_distant_runs(distant, area) and @has_busy_runs(busy)
  claim @has_runs(mixed, area) and @has_run(result, area)
  claim result.start <= from <= result.end and result.holds_for(call)

  var run = Run.empty(from)
  loop {
    invariant @has_run(run, area) and run.start <= from <= run.end and run.holds_for(call)

    if run_at(mixed, run.end) is some(kept) and kept.holds_for(call) { run.join(kept) }
    run.cover(@distant_run(run.end, area, edit distant))
    if run.end == @birds.size { break }

    // The first suspects may be good clocks, whose windows would soon make the whole run useless.
    heard_index = suspect_indexes.last_where(
      i => @too_close_ms(run.end, call.detections[i]) is not none
    ) else break
    run.join(@busy_run(run.end, call, heard_index, edit busy))
  }

  remember(edit mixed, run)
  run
}

fn Window.has(self, heard: Detection) -> Bool {
  @earliest_ms <= heard.time_ms <= @latest_ms and @recorder.name == heard.recorder.name
}

fn Run.empty(at: Size) -> Run { Run { start: at, end: at } }

fn Run.holds_for(self, call: MergedDetection) -> Bool {
  claim result == is_heard_in_all(call, @windows)

  @windows.all(window => call.detections.any(heard => window.has(heard)))
}

// Takes in the birds of `other`, which has to touch or overlap this run.
fn Run.cover(edit self, other: Run) {
  @start = min(@start, other.start)
  @end = max(@end, other.end)
}

// Takes in its windows too.
fn Run.join(edit self, other: Run) {
  claim @start == min(old @start, other.start) and @end == max(old @end, other.end)
  claim is_narrowing(@windows, old @windows, other.windows)

  @cover(other)
  for window in other.windows { @narrow(window) }
}

fn Run.narrow(edit self, window: Window) {
  claim @start == old @start and @end == old @end
  claim is_narrowing(@windows, old @windows, [window])

  at = @windows.find_where(own => own.recorder.name == window.recorder.name)
    else return @windows.push(window)
  @windows[at].earliest_ms = max(@windows[at].earliest_ms, window.earliest_ms)
  @windows[at].latest_ms = min(@windows[at].latest_ms, window.latest_ms)
}

// Returns the one of these runs that has the bird, or that ends just before it.
fn run_at(runs: [Run], bird_index: Size) -> read Run? {
  before = runs.partition_point(run => run.start <= bird_index)
  if before > 0 and runs[before - 1].end >= bird_index { runs[before - 1] } else { none }
}

// A shorter run is quick to find again, and alternating birds would fill a list with them.
const shortest_kept_run = 4

// Puts a run among those that are kept, in place of those that start inside it.
fn remember(edit runs: List<Run>, run: Run) {
  claim every kept in runs {
    identical(kept, run) or any own in old runs { identical(kept, own) }
  }

  if run.end - run.start < shortest_kept_run { return }
  from = runs.partition_point(other => other.start < run.start)
  to = from + runs[from..].partition_point(other => other.start < run.end)
  if from == to {
    runs.insert(from, run)
  } else {
    runs[from] = run
    runs.remove_range(from + 1, to)
  }
}
