// Lemmas about merged detections, and why each step of the sweep keeps the rules.

part of chorus

spec fn is_in_order(a: Detection, b: Detection) -> Bool {
  a.species < b.species or (a.species == b.species and a.earliest_ms() <= b.earliest_ms())
}

spec fn is_in_sweep_order(detections: [Detection]) -> Bool {
  every j, b in detections {
    every a in detections[..j] { is_in_order(a, b) }
  }
}

spec fn keeps_rules(calls: [MergedDetection], settings: Settings) -> Bool {
  has_no_split_call(calls, settings) and every call in calls { is_one_call(call, settings) }
}

// A call that grows still holds whatever kept it apart from the others.
proof fn joining_keeps_rules(
  before: [MergedDetection],
  after: [MergedDetection],
  at: Size,
  next: Detection,
  settings: Settings,
) {
  require at < before.size, after.size == before.size
  require every i in 0..before.size { i == at or identical(after[i], before[i]) }
  require identical(after[at].detections, before[at].detections + [next])
  require every member in before[at].detections { is_match(member, next, settings) }
  require keeps_rules(before, settings)
  claim keeps_rules(after, settings)

  prove is_one_call(after[at], settings)
}

// A call is only started by a detection that clashes with a member of every other.
proof fn starting_keeps_rules(
  before: [MergedDetection],
  after: [MergedDetection],
  next: Detection,
  settings: Settings,
) {
  require after.size == before.size + 1, identical(after[..before.size], before)
  require identical(after[before.size].detections, [next])
  require every call in before {
    any member in call.detections { not is_match(member, next, settings) }
  }

  require keeps_rules(before, settings)
  claim keeps_rules(after, settings)

  spec started = after[before.size]
  prove identical(started.detections[0], next)
  prove every call in before { must_stay_apart(call, started, settings) }
  prove every call in before { must_stay_apart(started, call, settings) }
}

proof fn used_species_has_a_call(calls: [MergedDetection], heard: Detection, settings: Settings) {
  require times_used(calls, heard) >= 1, every call in calls { is_one_call(call, settings) }
  claim any call in calls { call.species() == heard.species }

  prove any call in calls { call.detections.count_of(heard) >= 1 }
  prove every call in calls {
    every member in call.detections { member.species == call.species() }
  }

  prove every call in calls {
    if call.detections.count_of(heard) >= 1 {
      any member in call.detections { identical(member, heard) }
    }
  }
}
