// Finds the bird that a call joins. A stuck clock makes a bird of each of its rows, so there can be
// far too many to try one by one. But a bird never loses a call, so whatever it has turned away it
// always will, and a search can skip the runs of birds that earlier searches found.

part of chorus

// Each list is in order of `start`. That only matters for speed.
type KnownRuns {
  // Birds that are too far from a post.
  distant: Map<PositionKey, List<Run>> = Map(),
  // Birds that a recorder heard too close to some time.
  busy: Map<Text, List<Run>> = Map(),
  // Birds that are one or the other, since the two kinds may alternate.
  mixed: Map<(PositionKey, Text), List<Run>> = Map(),
}

// Returns the number of birds if the call has a rival in all of them.
fn Flock.oldest_without_rival(self, call: MergedDetection, edit known: KnownRuns) -> Size {
  proved require @is_valid(), known.is_true_of(self)
  claim known.is_true_of(self)
  claim result <= @birds.size
  claim every i in 0..result { has_rival(@birds[i], call, @settings) }
  claim result == @birds.size or not has_rival(@birds[result], call, @settings)

  post = call.post().position
  var at: Size = 0
  loop {
    invariant known.is_true_of(self)
    invariant at <= @birds.size and every i in 0..at { has_rival(@birds[i], call, @settings) }

    edit distant = known.distant.get_or_insert(post.key(), [])
    far = @distant_run(at, post, edit distant)
    proof run_has_rivals(self, far, call, none, 0)
    at = far.end
    prove every i in 0..at { has_rival(@birds[i], call, @settings) }
    if at == @birds.size { return at }
    heard = call.detections.first_where(d => @too_close_ms(at, d) is not none) else return at
    edit busy = known.busy.get_or_insert(heard.recorder.name, [])
    edit mixed = known.mixed.get_or_insert((post.key(), heard.recorder.name), [])
    run = @mixed_run(at, post, heard, edit distant, edit busy, edit mixed)
    proof run_has_rivals(self, run, call, heard.recorder.name, heard.time_ms)
    at = run.end
  }
}

// Returns a run that ends at the first bird, from `from` on, that's near enough to the post.
fn Flock.distant_run(self, from: Size, post: Position, edit distant: List<Run>) -> Run {
  proved require @is_valid(), from <= @birds.size, @has_runs(distant, post, none)
  claim @has_runs(distant, post, none) and @has_run(result, post, none)
  claim result.start <= from <= result.end
  claim result.end == @birds.size or not is_far(@birds[result.end], post, @settings)

  var run = Run.empty(from)
  loop {
    invariant @has_run(run, post, none) and run.start <= from <= run.end

    // These runs hold at all times, so any will do.
    run = run.resumed(distant, 0)
    if run.end == @birds.size or not @is_too_far(run.end, post) { break }
    run.end += 1
  }

  remember(edit distant, run)
  run
}

// Returns a run that ends at the first bird, from `from` on, that was free to make the detection.
fn Flock.busy_run(self, from: Size, heard: Detection, edit busy: List<Run>) -> Run {
  spec recorder = heard.recorder.name

  proved require @is_valid(), from <= @birds.size, @has_runs(busy, none, recorder)
  claim @has_runs(busy, none, recorder) and @has_run(result, none, recorder)
  claim result.start <= from <= result.end and result.holds_at(heard.time_ms)

  var run = Run.empty(from)
  loop {
    invariant @has_run(run, none, recorder)

    run = run.resumed(busy, heard.time_ms)
    if run.end == @birds.size { break }
    sung_ms = @too_close_ms(run.end, heard) else break
    run = run.joined(Run {
      start: run.end,
      end: run.end + 1,
      earliest_ms: i128(sung_ms) - @settings.song_gap_ms + 1,
      latest_ms: i128(sung_ms) + @settings.song_gap_ms - 1,
    })
  }

  remember(edit busy, run)
  run
}

// Returns a run that ends at the first bird, from `from` on, that's both near enough and free.
fn Flock.mixed_run(
  self,
  from: Size,
  post: Position,
  heard: Detection,
  edit distant: List<Run>,
  edit busy: List<Run>,
  edit mixed: List<Run>,
) -> Run {
  spec recorder = heard.recorder.name

  proved require @is_valid(), from <= @birds.size, @has_runs(mixed, post, recorder)
  proved require @has_runs(distant, post, none), @has_runs(busy, none, recorder)
  claim @has_runs(distant, post, none) and @has_runs(busy, none, recorder)
  claim @has_runs(mixed, post, recorder) and @has_run(result, post, recorder)
  claim result.start <= from <= result.end and result.holds_at(heard.time_ms)

  var run = Run.empty(from)
  loop {
    invariant @has_run(run, post, recorder)
    invariant run.start <= from <= run.end and run.holds_at(heard.time_ms)

    run = run.resumed(mixed, heard.time_ms)
    end = run.end
    run = run.joined(@busy_run(run.end, heard, edit busy))
    run = run.joined(@distant_run(run.end, post, edit distant))
    if run.end == end { break }
  }

  remember(edit mixed, run)
  run
}

// The birds from `start` up to `end`, which turn away a call that's heard at any time from
// `earliest_ms` to `latest_ms`.
data Run {
  start: Size,
  end: Size,
  earliest_ms: i128 = Int.min_value(),
  latest_ms: i128 = Int.max_value(),
}

fn Run.empty(at: Size) -> Run { Run { start: at, end: at } }

fn Run.holds_at(self, time_ms: Int) -> Bool { @earliest_ms <= time_ms <= @latest_ms }

// `other` has to touch or overlap this run.
fn Run.joined(self, other: Run) -> Run {
  Run {
    start: min(@start, other.start),
    end: max(@end, other.end),
    earliest_ms: max(@earliest_ms, other.earliest_ms),
    latest_ms: min(@latest_ms, other.latest_ms),
  }
}

// Joins a run to the known one that it ends in, if that holds at the time.
fn Run.resumed(self, known: [Run], time_ms: Int) -> Run {
  before = known.partition_point(run => run.start <= @end)
  if before == 0 { return self }
  last = known[before - 1]
  if last.end >= @end and last.holds_at(time_ms) { @joined(last) } else { self }
}

// Puts a run among the known ones, in place of those that start inside it.
fn remember(edit known: List<Run>, run: Run) {
  claim every kept in known { kept == run or (old known).has(kept) }

  if run.end == run.start { return }
  from = known.partition_point(other => other.start < run.start)
  to = from + known[from..].partition_point(other => other.start < run.end)
  if from == to {
    known.insert(from, run)
  } else {
    known[from] = run
    known.remove_range(from + 1, to)
  }
}
