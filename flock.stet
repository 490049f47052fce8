// Holds the birds of one species, so that a call can be tried against one without going through its
// calls.

part of chorus

type Flock {
  settings: BirdSettings,
  // Oldest first.
  birds: List<Bird> = [],
  // Each bird's first post, which is enough to rule most birds out and is quick to scan.
  first_posts: List<Position> = [],
  territories: List<Territory> = [],
  times_ms: Times = Map(),
}

// The time of each detection, by bird, recorder and slot.
type Times = Map<(Size, Text, i128), Int>

// Gives the call to a bird, which is a new one if `at` is the number of birds.
fn Flock.put(edit self, at: Size, call: MergedDetection, index_in_tally: Size) {
  proved require @is_valid(), has_distinct_recorders(call)
  proved require at == @birds.size
    or (at < @birds.size and not has_rival(@birds[at], call, @settings))
  claim @is_valid() and @settings == old @settings
  claim is_put_at(old @birds, @birds, at, call)

  spec before = @birds
  post = call.post().position
  if at == @birds.size {
    @birds.push(Bird { calls: [call], started_at: index_in_tally })
    @first_posts.push(post)
    @territories.push(Square.new(post))
  } else {
    @birds[at].calls.push(call)

    // All of a bird's posts are within the width of its first, give or take the rounding.
    reach_m = (F64(@settings.territory_width_m.units) + 1.0) / 1000.0
    @territories[at].add(post, @first_posts[at], reach_m)
  }

  prove has_true_territory(@birds[at], @territories[at])
  note_times(edit @times_ms, at, call, @settings)
  proof putting_keeps_times(before, @birds, old @times_ms, @times_ms, at, call, @settings)
}

fn note_times(
  edit times_ms: Times,
  bird_index: Size,
  call: MergedDetection,
  settings: BirdSettings,
) {
  proved require has_distinct_recorders(call)
  claim are_noted(old times_ms, times_ms, bird_index, call.detections, settings)

  if settings.song_gap_ms == 0 { return }
  for heard in call.detections {
    times_ms[(bird_index, heard.recorder.name, slot_of(heard.time_ms, settings))] = heard.time_ms
  }
}

fn Flock.is_too_far(self, bird_index: Size, post: Position) -> Bool {
  proved require @is_valid(), bird_index < @birds.size, post.is_finite()
  claim result == is_far(@birds[bird_index], post, @settings)

  @territories[bird_index].distant_post(post, @settings) is not none
}

// This may miss a bird, since it tries only two of its posts.
fn Flock.is_too_far_from_all(self, bird_index: Size, area: Area) -> Bool {
  proved require @is_valid(), bird_index < @birds.size, area.is_finite()
  claim if result { is_far_from_all(@birds[bird_index], area, @settings) }

  if area.is_all_far(@first_posts[bird_index], @settings) { return true }
  own = @territories[bird_index].distant_post(area.low, @settings) else return false
  area.is_all_far(own, @settings)
}

// Returns a time less than the song gap from the detection's, if its recorder heard the bird then.
fn Flock.too_close_ms(self, bird_index: Size, heard: Detection) -> Int? {
  proved require @is_valid(), bird_index < @birds.size
  claim (result is not none)
    == is_busy(@birds[bird_index], heard.recorder.name, heard.time_ms, @settings)
  claim if result is some(time_ms) {
    was_heard(@birds[bird_index], heard.recorder.name, time_ms)
      and (time_ms - heard.time_ms).abs() < @settings.song_gap_ms
  }

  if @settings.song_gap_ms == 0 { return none }
  slot = slot_of(heard.time_ms, @settings)
  proof close_time_is_in_a_nearby_slot(self, bird_index, heard)
  for nearby in [slot, slot - 1, slot + 1] {
    time_ms = @times_ms.get((bird_index, heard.recorder.name, nearby)) else continue
    if are_too_close(time_ms, heard.time_ms, @settings) { return time_ms }
  }

  none
}

// A slot of time is one song gap long, so a recorder hears a bird at most once in it.
fn slot_of(time_ms: Int, settings: BirdSettings) -> i128 {
  require settings.song_gap_ms > 0

  time_ms.floor_div(settings.song_gap_ms)
}
