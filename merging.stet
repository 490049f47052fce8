// Gathers the detections of each call into one merged detection.

part of chorus

// One call, with a detection from each recorder that heard it.
pub type MergedDetection { pub readonly detections: List<Detection> } where detections.size > 0

pub fn MergedDetection.species(self) -> Str {
  claim any detection in @detections { detection.species == result }

  @detections[0].species
}

// Returns the names of the recorders that heard the call, in order of name.
pub fn MergedDetection.recorders(self) -> List<Name> {
  claim every name: Name {
    result.count_of(name) == @detections.count(detection => detection.recorder.name == name)
  }

  claim every i in 1..result.size { result[i - 1] <= result[i] }

  @detections.map(detection => detection.recorder.name).sorted()
}

// Returns the earliest time that any recorder gave for the call.
pub fn MergedDetection.time_ms(self) -> Int {
  claim any detection in @detections { detection.time_ms == result }
  claim every detection in @detections { result <= detection.time_ms }

  var earliest = @detections[0].time_ms
  for detection in @detections { earliest = min(earliest, detection.time_ms) }
  earliest
}

// Returns the site that the call counts for, which is that of its most confident detection. A tie
// goes to the earlier one, and then to the recorder whose name sorts first.
pub fn MergedDetection.site(self) -> Str {
  claim any best in @detections {
    result == best.recorder.site and is_most_confident(best, self)
  }

  @post().site
}

// Returns the recorder that gives the call its site.
fn MergedDetection.post(self) -> read Recorder {
  claim any best in @detections { result == best.recorder and is_most_confident(best, self) }

  best = @detections.min_by(d => (-d.confidence, d.time_ms, d.recorder.name[..]))
    else panic("a call has a detection")
  best.recorder
}

// Returns the calls in order of time, and then of species.
fn merge(take detections: List<Detection>, settings: Settings) -> List<MergedDetection> {
  claim every detection: Detection {
    times_used(result, detection) == (old detections).count_of(detection)
  }

  claim every call in result { is_one_call(call, settings) }
  claim has_no_split_call(result, settings)
  claim joins_oldest_calls(result, settings)
  claim is_in_time_order(result)
  claim result.size <= old detections.size

  detections.sort_with(is_taken_before)
  var calls = sweep(detections, settings)
  calls.sort_by_int(call => call.time_ms())
  calls
}

// Going by the latest time puts a poor clock's detection after those of the good clocks that heard
// the same call, so it joins their call and doesn't split an earlier one. Only equal detections
// tie, so that the order of the input makes no difference.
fn is_taken_before(a: Detection, b: Detection) -> Bool {
  if a.species != b.species { return a.species < b.species }
  if a.latest_ms() != b.latest_ms() { return a.latest_ms() < b.latest_ms() }
  if a.recorder.name != b.recorder.name { return a.recorder.name < b.recorder.name }
  if a.confidence != b.confidence { return a.confidence > b.confidence }

  // A caller may join two surveys whose recorders have the same names.
  (a.time_ms, a.recorder.site[..], a.recorder.position.x, a.recorder.position.y)
    < (b.time_ms, b.recorder.site[..], b.recorder.position.x, b.recorder.position.y)
}

// Takes the detections in order, and tries each against only the calls that it might join.
fn sweep(take detections: List<Detection>, settings: Settings) -> List<MergedDetection> {
  proved require is_in_sweep_order(detections), is_in_turn(detections)
  claim every detection: Detection {
    times_used(result, detection) == (old detections).count_of(detection)
  }

  claim every call in result { is_one_call(call, settings) }
  claim has_no_split_call(result, settings)
  claim joins_oldest_calls(result, settings)
  claim is_in_species_order(result)
  claim result.size <= old detections.size

  var calls = List<MergedDetection>()

  // A call that turns a detection away would turn away all that its recorder heard later. So each
  // recorder's search resumes after the call that its last detection went to.
  var resume_at = Map<RecorderKey, Size>()
  for done, next in take detections {
    // The calls hold exactly the detections that have been taken so far.
    invariant every detection: Detection {
      times_used(calls, detection) == (old detections)[..done].count_of(detection)
    }

    // The calls so far keep the rules that are claimed of the result.
    invariant every call in calls { is_one_call(call, settings) }
    invariant has_no_split_call(calls, settings)

    // Each detection went to the oldest call that it could, and had its turn before those to come.
    invariant were_filled_in_turn(calls, settings)
    invariant every later in (old detections)[done..] { has_last_turn(later, calls) }
    invariant every later in (old detections)[done..] { comes_last(later, calls) }
    invariant is_in_starting_order(calls)

    // A search only skips calls that would turn its detection away.
    invariant every later in (old detections)[done..] {
      all_clash(calls, resume_at.get(later.recorder.key()) else 0, later, settings)
    }

    spec before = calls
    spec placed = next
    spec rest = (old detections)[done + 1..]

    // Calls are in the order of their first detections, so those that are out of reach come first.
    recorder = next.recorder.key()
    untried = resume_at.get(recorder) else 0
    first = untried + calls[untried..].partition_point(
      call => is_out_of_reach(call.detections[0], next, settings)
    )
    prove all_clash(calls, first, next, settings)

    // Joining the oldest call, and not the nearest in time, pairs a quick song's notes in order.
    if calls[first..].find_where(call => call.accepts(next, settings)) is some(offset) {
      at = first + offset
      prove every i in 0..at { clashes(calls[i], next, settings) }
      calls[at].detections.push(next)
      resume_at[recorder] = at + 1
      proof joining_keeps_turns(before, calls, at, placed, settings)
      proof placing_keeps_clashes(before, calls, at, placed, rest, settings)
    } else {
      calls.push(MergedDetection { detections: [next] })
      resume_at[recorder] = calls.size
      proof starting_keeps_turns(before, calls, placed, settings)
      proof placing_keeps_clashes(before, calls, before.size, placed, rest, settings)
    }
  }

  calls
}

// All that a match takes from a recorder. A caller may give one name to recorders in two places, or
// with two clocks.
type RecorderKey = (Text, u64, u64, Int)

fn Recorder.key(self) -> RecorderKey {
  (@name, @position.x.bits(), @position.y.bits(), @clock_error_ms)
}

fn MergedDetection.accepts(self, detection: Detection, settings: Settings) -> Bool {
  claim result == every member in @detections { is_match(member, detection, settings) }

  @detections.all(member => could_be_one_call(member, detection, settings))
}

// Whether `next` can match neither `earlier` nor anything that's sorted before it.
fn is_out_of_reach(earlier: Detection, next: Detection, settings: Settings) -> Bool {
  claim if result { not is_match(earlier, next, settings) }

  longest_travel_ms = settings.hearing_range_m.units / settings.speed_of_sound
  earlier.species != next.species or earlier.latest_ms() + longest_travel_ms < next.earliest_ms()
}

pub spec fn times_used(calls: [MergedDetection], detection: Detection) -> Int {
  calls.sum(call => call.detections.count_of(detection))
}

// Every two of its detections match.
pub spec fn is_one_call(call: MergedDetection, settings: Settings) -> Bool {
  every j in 0..call.detections.size {
    every i in 0..j { is_match(call.detections[i], call.detections[j], settings) }
  }
}

// Each of its detections has the species that it reports, and is the only one from its recorder.
pub spec fn is_true_to_its_detections(call: MergedDetection) -> Bool {
  every detection in call.detections {
    detection.species == call.species() and call.recorders().count_of(detection.recorder.name) == 1
  }
}

pub spec fn is_most_confident(best: Detection, call: MergedDetection) -> Bool {
  every other in call.detections {
    other.confidence < best.confidence
      or (other.confidence == best.confidence
        and (best.time_ms, best.recorder.name) <= (other.time_ms, other.recorder.name))
  }
}

// No two of the calls could be one.
pub spec fn has_no_split_call(calls: [MergedDetection], settings: Settings) -> Bool {
  every i, first in calls {
    every j, second in calls { i == j or must_stay_apart(first, second, settings) }
  }
}

// Both orders are named only because the prover can't see that a float distance is symmetric.
pub spec fn must_stay_apart(
  first: MergedDetection,
  second: MergedDetection,
  settings: Settings,
) -> Bool {
  any a in first.detections {
    any b in second.detections { not (is_match(a, b, settings) and is_match(b, a, settings)) }
  }
}

// Detections are taken in turn, and each joins the oldest call whose detections it all matches.
pub spec fn joins_oldest_calls(calls: [MergedDetection], settings: Settings) -> Bool {
  every call in calls {
    is_in_turn(call.detections) and every older in calls {
      if has_earlier_turn(older.detections[0], call.detections[0]) {
        every detection in call.detections { turned_away(older, detection, settings) }
      }
    }
  }
}

// By the time of the detection's turn, the call had one that it doesn't match.
pub spec fn turned_away(call: MergedDetection, detection: Detection, settings: Settings) -> Bool {
  any member in call.detections {
    not has_earlier_turn(detection, member) and not is_match(member, detection, settings)
  }
}

pub spec fn is_in_turn(detections: [Detection]) -> Bool {
  every j in 0..detections.size {
    every i in 0..j { not has_earlier_turn(detections[j], detections[i]) }
  }
}

// Within a species, turns go by the latest that a detection could have happened, then by its
// recorder's name, and then to the more confident.
pub spec fn has_earlier_turn(a: Detection, b: Detection) -> Bool {
  opaque

  lead_ms = (b.time_ms + b.recorder.clock_error_ms) - (a.time_ms + a.recorder.clock_error_ms)
  wins_tie = a.recorder.name < b.recorder.name
    or (a.recorder.name == b.recorder.name and a.confidence > b.confidence)
  a.species == b.species and (lead_ms > 0 or (lead_ms == 0 and wins_tie))
}

pub spec fn is_in_time_order(calls: [MergedDetection]) -> Bool {
  calls.sorted((a, b) => (a.time_ms(), a.species()) < (b.time_ms(), b.species()))
}
