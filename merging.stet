// Gathers the detections of each call into one merged detection.

part of chorus

// One call, with a detection from each recorder that heard it.
pub type MergedDetection { pub readonly detections: List<Detection> } where detections.size > 0

pub fn MergedDetection.species(self) -> Str { @detections[0].species }

// Returns the names of the recorders that heard the call, in order of name.
pub fn MergedDetection.recorders(self) -> List<Name> {
  @detections.map(detection => detection.recorder.name).sorted()
}

// Returns the earliest time that any recorder gave for the call.
pub fn MergedDetection.time_ms(self) -> Int {
  var earliest = @detections[0].time_ms
  for detection in @detections { earliest = min(earliest, detection.time_ms) }
  earliest
}

// Returns the calls in order of time, and then of species.
fn merge(take detections: List<Detection>, settings: Settings) -> List<MergedDetection> {
  // The last two keys only break ties, so that the order of the input makes no difference.
  detections.sort_by(d => (d.species[..], d.earliest_ms(), d.recorder.name[..], -d.confidence))

  // `open` has the positions of the calls that a detection might still join, oldest first. Joining
  // the oldest, and not the nearest in time, keeps the notes of a quick song paired in order.
  var calls = List<MergedDetection>(), open = List<Size>()
  for detection in take detections {
    open.retain(at => not is_out_of_reach(calls[at].detections[0], detection, settings))
    if open.first_where(at => calls[at].accepts(detection, settings)) is some(at) {
      calls[at].detections.push(detection)
    } else {
      open.push(calls.size)
      calls.push(MergedDetection { detections: [detection] })
    }
  }

  calls.sort_by_int(call => call.time_ms())
  calls
}

fn MergedDetection.accepts(self, detection: Detection, settings: Settings) -> Bool {
  @detections.all(member => could_be_one_call(member, detection, settings))
}

// Whether neither `next` nor anything that's sorted after it can match `earlier`.
fn is_out_of_reach(earlier: Detection, next: Detection, settings: Settings) -> Bool {
  longest_travel_ms = settings.hearing_range_m.units / settings.speed_of_sound
  earlier.species != next.species or earlier.latest_ms() + longest_travel_ms < next.earliest_ms()
}
