// The rule for when two detections could be of the same call.

part of chorus

pub type HearingRange = Metres where it >= 0
pub type MetresPerSecond = Int where it > 0

pub data Settings {
  // The greatest distance between two recorders that can hear the same bird.
  hearing_range_m: HearingRange,
  // Detections with a lower confidence than this are set aside.
  confidence_floor: Confidence,
  // The default is for air at 20 °C. At 0 °C it's 331.
  speed_of_sound: MetresPerSecond = 343,
}

// Whether two detections may be in the same merged detection.
fn could_be_one_call(a: Detection, b: Detection, settings: Settings) -> Bool {
  claim result == is_match(a, b, settings)

  if a.species != b.species or a.recorder.name == b.recorder.name { return false }
  distance = distance_mm(a.recorder.position, b.recorder.position) else return false
  if distance > settings.hearing_range_m.units { return false }

  travel_ms = distance / settings.speed_of_sound
  a.earliest_ms() <= b.latest_ms() + travel_ms and b.earliest_ms() <= a.latest_ms() + travel_ms
}

// The true time of a detection is between these two.
fn Detection.earliest_ms(self) -> i128 { i128(@time_ms) - @recorder.clock_error_ms }
fn Detection.latest_ms(self) -> i128 { i128(@time_ms) + @recorder.clock_error_ms }

// The same rule in the survey's own terms, for claims.
pub spec fn is_match(a: Detection, b: Detection, settings: Settings) -> Bool {
  opaque

  distance = distance_mm(a.recorder.position, b.recorder.position) else return false
  gap_ms = (a.time_ms - b.time_ms).abs()
  tolerance_ms = a.recorder.clock_error_ms + b.recorder.clock_error_ms

  // A speed in metres per second is also one in millimetres per millisecond.
  a.species == b.species
    and a.recorder.name != b.recorder.name
    and distance <= settings.hearing_range_m.units
    and (gap_ms - tolerance_ms) * settings.speed_of_sound <= distance
}
