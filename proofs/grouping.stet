// Definitions and lemmas for the proofs about birds.

part of chorus

spec fn has_distinct_recorders(call: MergedDetection) -> Bool {
  every j in 0..call.detections.size {
    every i in 0..j {
      call.detections[i].recorder.name != call.detections[j].recorder.name
    }
  }
}

spec fn has_rival(bird: Bird, call: MergedDetection, settings: BirdSettings) -> Bool {
  any own in bird.calls { are_rivals(own, call, settings) }
}

spec fn is_far(bird: Bird, post: Position, settings: BirdSettings) -> Bool {
  any own in bird.calls { is_beyond_width(own.post().position, post, settings) }
}

spec fn is_far_from_all(bird: Bird, area: Area, settings: BirdSettings) -> Bool {
  every post: Position {
    if area.has(post) { is_far(bird, post, settings) }
  }
}

spec fn was_heard(bird: Bird, recorder: Text, time_ms: Int) -> Bool {
  any own in bird.calls {
    any heard in own.detections { heard.recorder.name == recorder and heard.time_ms == time_ms }
  }
}

spec fn is_busy(bird: Bird, recorder: Text, time_ms: Int, settings: BirdSettings) -> Bool {
  any own in bird.calls {
    any heard in own.detections {
      heard.recorder.name == recorder and (heard.time_ms - time_ms).abs() < settings.song_gap_ms
    }
  }
}

// What the flock stores to save time agrees with its birds' calls.
spec fn Flock.is_valid(self) -> Bool {
  opaque

  has_true_posts(@birds, @first_posts, @territories)
    and has_true_times(@birds, @times_ms, @settings)
}

spec fn has_true_posts(birds: [Bird], first_posts: [Position], territories: [Territory]) -> Bool {
  first_posts.size == birds.size and territories.size == birds.size and every i, bird in birds {
    identical(first_posts[i], bird.calls[0].post().position)
      and has_true_territory(bird, territories[i])
  }
}

spec fn has_true_territory(bird: Bird, territory: Territory) -> Bool {
  territory.is_valid()
    and (every call in bird.calls { territory.has(call.post().position) })
    and every own: Position {
      if territory.has(own) {
        any call in bird.calls { identical(own, call.post().position) }
      }
    }
}

spec fn has_true_times(birds: [Bird], times_ms: Times, settings: BirdSettings) -> Bool {
  (every key, time_ms in times_ms {
    key.0 < birds.size and was_heard(birds[key.0], key.1, time_ms)
  })
    and if settings.song_gap_ms > 0 {
      every i, bird in birds {
        every call in bird.calls {
          every heard in call.detections {
            times_ms.get((i, heard.recorder.name, slot_of(heard.time_ms, settings)))
              == heard.time_ms
          }
        }
      }
    }
}

// `after` is `before` with the call added to the bird at `at`, which may be a new one.
spec fn is_put_at(before: [Bird], after: [Bird], at: Int, call: MergedDetection) -> Bool {
  0 <= at <= before.size
    and after.size == max(before.size, at + 1)
    and (every i in 0..before.size { i == at or identical(after[i], before[i]) })
    and identical(
      after[at].calls,
      if at < before.size { before[at].calls + [call] } else { [call] },
    )
}

// Whether the bird turns away any call that its recorder heard in the window.
spec fn is_busy_throughout(bird: Bird, window: Window, settings: BirdSettings) -> Bool {
  every time_ms: Int {
    if window.earliest_ms <= time_ms <= window.latest_ms {
      is_busy(bird, window.recorder.name, time_ms, settings)
    }
  }
}

spec fn is_busy_in_any(bird: Bird, windows: [Window], settings: BirdSettings) -> Bool {
  any window in windows { is_busy_throughout(bird, window, settings) }
}

spec fn is_heard_in_all(call: MergedDetection, windows: [Window]) -> Bool {
  every window in windows {
    any heard in call.detections { window.has(heard) }
  }
}

// `narrowed` keeps the birds of both lists of windows, and the calls that are in both.
spec fn is_narrowing(narrowed: [Window], first: [Window], second: [Window]) -> Bool {
  (every bird: Bird {
    every settings: BirdSettings {
      if is_busy_in_any(bird, first, settings) or is_busy_in_any(bird, second, settings) {
        is_busy_in_any(bird, narrowed, settings)
      }
    }
  })
    and every call: MergedDetection {
      if has_distinct_recorders(call)
          and is_heard_in_all(call, first)
          and is_heard_in_all(call, second) {
        is_heard_in_all(call, narrowed)
      }
    }
}

// Each bird in the run is too far from the area, or was busy throughout one of the run's windows.
spec fn Flock.has_run(self, run: Run, area: Area?) -> Bool {
  run.start <= run.end <= @birds.size and every i in run.start..run.end {
    (area is some(posts) and is_far_from_all(@birds[i], posts, @settings))
      or is_busy_in_any(@birds[i], run.windows, @settings)
  }
}

spec fn Flock.has_runs(self, runs: [Run], area: Area?) -> Bool {
  every run in runs { @has_run(run, area) }
}

spec fn Flock.has_distant_runs(self, runs: [Run], area: Area) -> Bool {
  every run in runs { @has_run(run, area) and run.windows.is_empty() }
}

spec fn Flock.has_busy_runs(self, busy: BusyRuns) -> Bool {
  every recorder: Text {
    if busy.get(recorder) is some(runs) { @has_runs(runs, none) }
  }
}

spec fn Flock.has_mixed_runs(self, mixed: MixedRuns) -> Bool {
  every area: Area {
    every recorders: List<Text> {
      if mixed.get((area.key(), recorders)) is some(runs) { @has_runs(runs, area) }
    }
  }
}

spec fn RunStore.is_true_of(self, flock: Flock) -> Bool {
  (every area: Area {
    if @distant.get(area.key()) is some(runs) { flock.has_distant_runs(runs, area) }
  })
    and flock.has_busy_runs(@busy)
    and flock.has_mixed_runs(@mixed)
}

// The call has a rival in each bird that the search has passed, and the search's indexes are good.
spec fn Search.is_valid(self) -> Bool {
  @flock.is_valid()
    and has_distinct_recorders(@call)
    and identical(@post, @call.post().position)
    and @area.is_finite()
    and @area.has(@post)
    and @borderline_birds <= @at <= @flock.birds.size
    and (every i in 0..@at { has_rival(@flock.birds[i], @call, @flock.settings) })
    and every i in @suspect_indexes { i < @call.detections.size }
}

spec fn Search.has_rival_in_next_bird(self) -> Bool {
  @at < @flock.birds.size and has_rival(@flock.birds[@at], @call, @flock.settings)
}

spec fn are_all_of(birds: [Bird], species: Text) -> Bool {
  every bird in birds {
    every call in bird.calls { call.species() == species }
  }
}

spec fn are_all_apart(birds: [Bird], settings: BirdSettings) -> Bool {
  every i, a in birds {
    every j, b in birds { i == j or are_kept_apart(a, b, settings) }
  }
}

// `after` is `before` with the times of these detections added.
spec fn are_noted(
  before: Times,
  after: Times,
  bird: Size,
  detections: [Detection],
  settings: BirdSettings,
) -> Bool {
  if settings.song_gap_ms == 0 { return identical(after, before) }
  (every heard in detections {
    after.get((bird, heard.recorder.name, slot_of(heard.time_ms, settings))) == heard.time_ms
  })
    and every key: (Size, Text, i128) {
      after.get(key) == before.get(key) or any heard in detections {
        key == (bird, heard.recorder.name, slot_of(heard.time_ms, settings))
      }
    }
}

proof fn putting_keeps_times(
  before: [Bird],
  after: [Bird],
  times_before: Times,
  times_after: Times,
  at: Size,
  next: MergedDetection,
  settings: BirdSettings,
) {
  // This lets each bird's position be a Size. Without it, the proof takes a minute.
  require after.size <= 1 << 48
  require is_put_at(before, after, at, next), has_true_times(before, times_before, settings)
  require at == before.size or not has_rival(before[at], next, settings)
  require are_noted(times_before, times_after, at, next.detections, settings)
  claim has_true_times(after, times_after, settings)

  if settings.song_gap_ms > 0 and at < before.size {
    prove every call in before[at].calls {
      every own in call.detections {
        every heard in next.detections {
          own.recorder.name != heard.recorder.name
            or slot_of(own.time_ms, settings) != slot_of(heard.time_ms, settings)
        }
      }
    }
  }
}

proof fn putting_keeps_runs(
  before: Flock,
  after: Flock,
  at: Int,
  next: MergedDetection,
  store: RunStore,
) {
  require is_put_at(before.birds, after.birds, at, next), after.settings == before.settings
  require store.is_true_of(before)
  claim store.is_true_of(after)
}

proof fn putting_keeps_rules(
  before: [Bird],
  after: [Bird],
  at: Int,
  next: MergedDetection,
  settings: BirdSettings,
) {
  require is_put_at(before, after, at, next)
  require every i in 0..at { has_rival(before[i], next, settings) }
  require at == before.size or not has_rival(before[at], next, settings)
  require are_all_apart(before, settings), every bird in before { has_no_rivals(bird, settings) }
  claim are_all_apart(after, settings)
  claim every bird in after { has_no_rivals(bird, settings) }

  prove every call: MergedDetection {
    are_rivals(call, next, settings) == are_rivals(next, call, settings)
  }
}

proof fn putting_uses_call_once(before: [Bird], after: [Bird], at: Int, next: MergedDetection) {
  require is_put_at(before, after, at, next)
  claim every call: MergedDetection {
    times_given(after, call) == times_given(before, call) + [next].count_of(call)
  }
}

proof fn close_time_is_in_a_nearby_slot(flock: Flock, bird: Size, heard: Detection) {
  spec slot = slot_of(heard.time_ms, flock.settings)

  require flock.is_valid(), bird < flock.birds.size, flock.settings.song_gap_ms > 0

  claim if is_busy(flock.birds[bird], heard.recorder.name, heard.time_ms, flock.settings) {
    is_close_in_slot(flock, bird, heard, slot)
      or is_close_in_slot(flock, bird, heard, slot - 1)
      or is_close_in_slot(flock, bird, heard, slot + 1)
  }

  prove every call in flock.birds[bird].calls {
    every own in call.detections {
      if own.recorder.name == heard.recorder.name
          and (own.time_ms - heard.time_ms).abs() < flock.settings.song_gap_ms {
        is_close_in_slot(flock, bird, heard, slot_of(own.time_ms, flock.settings))
          and (slot_of(own.time_ms, flock.settings) - slot).abs() <= 1
      }
    }
  }
}

spec fn is_close_in_slot(flock: Flock, bird: Size, heard: Detection, slot: i128) -> Bool {
  flock.times_ms.get((bird, heard.recorder.name, slot)) is some(time_ms)
    and (time_ms - heard.time_ms).abs() < flock.settings.song_gap_ms
}

proof fn run_has_rivals(flock: Flock, run: Run, area: Area, call: MergedDetection) {
  require area.has(call.post().position)
  require flock.has_run(run, area), is_heard_in_all(call, run.windows)
  claim every i in run.start..run.end { has_rival(flock.birds[i], call, flock.settings) }

  prove every i in run.start..run.end {
    every window in run.windows {
      every heard in call.detections {
        if window.has(heard) and is_busy_throughout(flock.birds[i], window, flock.settings) {
          is_busy(flock.birds[i], heard.recorder.name, heard.time_ms, flock.settings)
        }
      }
    }
  }
}

proof fn given_call_has_a_bird(birds: [Bird], call: MergedDetection) {
  require times_given(birds, call) >= 1
  require every bird in birds {
    every own in bird.calls { own.species() == bird.species() }
  }

  claim any bird in birds { bird.species() == call.species() }
}
