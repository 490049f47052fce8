// Finds the bird that a call joins. A stuck clock makes a bird of each of its rows, so there can be
// far too many to try one by one. But a bird never loses a call, so whatever it has turned away it
// always will, and a search can skip the runs of birds that earlier searches found.

part of chorus

// A recorder that stops one search this often is suspected of being stuck, and only then do its
// birds go into mixed runs. Each mixture has to go through the birds once, so there mustn't be one
// for every set of recorders that heard a call.
const suspicious_stops = 3

// A bird may be too far from a post, but not from all of the area around it. A search that has
// passed this many of those goes on with the runs for the post's exact position.
const most_borderline_birds = 32

// Returns the number of birds if the call has a rival in all of them.
fn Flock.oldest_without_rival(
  self,
  call: MergedDetection,
  edit store: RunStore,
  edit first_positions: FirstPositions,
) -> Size {
  proved require @is_valid(), store.is_true_of(self), has_distinct_recorders(call)
  claim store.is_true_of(self)
  claim result <= @birds.size
  claim every i in 0..result { has_rival(@birds[i], call, @settings) }
  claim result == @birds.size or not has_rival(@birds[result], call, @settings)

  post = call.post()
  var area = area_for(post, edit first_positions), borderline_birds: Size = 0

  // These are places in the call's detections.
  var stops = List<Size>(), suspects = List<Size>()
  var at: Size = 0
  loop {
    invariant store.is_true_of(self) and every i in suspects { i < call.detections.size }
    invariant area.is_finite() and area.has(post.position) and borderline_birds <= at
    invariant at <= @birds.size and every i in 0..at { has_rival(@birds[i], call, @settings) }

    edit distant = store.distant.get_or_insert(area.key(), [])
    far = @distant_run(at, area, edit distant)
    proof run_has_rivals(self, far, area, call)
    at = far.end
    if at == @birds.size { return at }

    stop = call.detections.find_where(d => @too_close_ms(at, d) is not none) else {
      if not @is_too_far(at, post.position) { return at }
      at += 1
      borderline_birds += 1
      if borderline_birds == most_borderline_birds { area = Area.at(post.position) }
      continue
    }

    stops.push(stop)
    times_stopped = stops.count(earlier => earlier == stop)
    if times_stopped == suspicious_stops { suspects.push(stop) }
    if times_stopped == 1 {
      // A good clock seldom stops a search twice, so its runs aren't worth looking up yet.
      at += 1
    } else {
      busy = @busy_run(at, call, stop, edit store.busy)
      proof run_has_rivals(self, busy, area, call)
      at = busy.end
    }

    if suspects.is_empty() { continue }

    key: MixtureKey = (area.key(), suspects.map(i => call.detections[i].recorder.name))
    edit mixed = store.mixed.get_or_insert(key, [])
    run = @mixed_run(at, area, call, suspects, edit distant, edit store.busy, edit mixed)
    proof run_has_rivals(self, run, area, call)
    at = run.end
  }
}

// Where each recorder stood when it was first a post, by its name.
type FirstPositions = Map<Text, Position>

// A recorder with GPS may never give the same position twice, so its fixes share the runs of the
// square metre that they're in.
fn area_for(post: Recorder, edit first_positions: FirstPositions) -> Area {
  first = first_positions.get_or_insert(post.name, post.position)
  if first == post.position { Area.at(post.position) } else { Area.around(post.position) }
}
