// Definitions and lemmas for the proofs about merged detections.

part of chorus

spec fn is_in_order(a: Detection, b: Detection) -> Bool {
  a.species < b.species or (a.species == b.species and a.latest_ms() <= b.latest_ms())
}

spec fn is_in_sweep_order(detections: [Detection]) -> Bool {
  every j, b in detections {
    every a in detections[..j] { is_in_order(a, b) }
  }
}

proof fn used_species_has_a_call(calls: [MergedDetection], heard: Detection, settings: Settings) {
  require times_used(calls, heard) >= 1, every call in calls { is_one_call(call, settings) }
  claim any call in calls { call.species() == heard.species }
}

proof fn one_call_is_true_to_its_detections(call: MergedDetection, settings: Settings) {
  require is_one_call(call, settings)
  claim is_true_to_its_detections(call) and has_distinct_recorders(call)

  prove every j in 0..call.detections.size {
    every i in 0..j {
      call.detections[i].recorder.name != call.detections[j].recorder.name
        and call.detections[i].species == call.detections[j].species
    }
  }
}

spec fn clashes(call: MergedDetection, next: Detection, settings: Settings) -> Bool {
  any member in call.detections { not is_match(member, next, settings) }
}

spec fn has_last_turn(next: Detection, calls: [MergedDetection]) -> Bool {
  every call in calls {
    every member in call.detections { not has_earlier_turn(next, member) }
  }
}

// What `joins_oldest_calls` says, of calls that are still in the order in which they were started.
spec fn were_filled_in_turn(calls: [MergedDetection], settings: Settings) -> Bool {
  opaque

  every j, call in calls {
    is_in_turn(call.detections) and every i in 0..j {
      not has_earlier_turn(call.detections[0], calls[i].detections[0])
        and every detection in call.detections { turned_away(calls[i], detection, settings) }
    }
  }
}

proof fn joining_keeps_turns(
  before: [MergedDetection],
  after: [MergedDetection],
  at: Int,
  next: Detection,
  settings: Settings,
) {
  require after.size == before.size, 0 <= at < before.size
  require every i in 0..before.size { i == at or identical(after[i], before[i]) }
  require identical(after[at].detections, before[at].detections + [next])
  require every i in 0..at { clashes(before[i], next, settings) }
  require has_last_turn(next, before), were_filled_in_turn(before, settings)
  claim were_filled_in_turn(after, settings)
}

proof fn starting_keeps_turns(
  before: [MergedDetection],
  after: [MergedDetection],
  next: Detection,
  settings: Settings,
) {
  require after.size == before.size + 1, identical(after[..before.size], before)
  require identical(after[before.size].detections, [next])
  require every call in before { clashes(call, next, settings) }
  require has_last_turn(next, before), were_filled_in_turn(before, settings)
  claim were_filled_in_turn(after, settings)
}

spec fn is_in_species_order(calls: [MergedDetection]) -> Bool {
  every j, later in calls {
    every i in 0..j {
      calls[i].detections[0].species <= later.detections[0].species
    }
  }
}

spec fn is_in_starting_order(calls: [MergedDetection]) -> Bool {
  every j, later in calls {
    every i in 0..j { is_in_order(calls[i].detections[0], later.detections[0]) }
  }
}

spec fn comes_last(next: Detection, calls: [MergedDetection]) -> Bool {
  every call in calls {
    every member in call.detections { is_in_order(member, next) }
  }
}

spec fn all_clash(calls: [MergedDetection], end: Int, next: Detection, settings: Settings) -> Bool {
  end <= calls.size and every i in 0..end { clashes(calls[i], next, settings) }
}

// Once `next` is in the call at `at`, its recorder can skip that call and the older ones, and any
// other recorder can skip what it could before. That's because what a recorder hears later is only
// further from a detection that it has already missed.
proof fn placing_keeps_clashes(
  before: [MergedDetection],
  after: [MergedDetection],
  at: Int,
  next: Detection,
  rest: [Detection],
  settings: Settings,
) {
  require 0 <= at <= before.size, after.size == max(before.size, at + 1)
  require every i in 0..before.size { i == at or identical(after[i], before[i]) }
  require identical(
    after[at].detections,
    if at < before.size { before[at].detections + [next] } else { [next] },
  )
  require all_clash(before, at, next, settings), comes_last(next, before)
  require every later in rest { is_in_order(next, later) }
  claim every later in rest {
    if later.recorder.key() == next.recorder.key() { all_clash(after, at + 1, later, settings) }
  }

  claim every later in rest {
    every end: Int {
      if all_clash(before, end, later, settings) { all_clash(after, end, later, settings) }
    }
  }
}
