// Builds the settings, recorders and detections that tests write out by hand.

import chorus {
  BirdSettings, Census, ClockErrorMs, Confidence, Detection, Name, Position, Recorder, Settings,
  census, tally,
}

pub const usual = Settings { hearing_range_m: 100, confidence_floor: 0.5 }
pub const usual_birds = BirdSettings { territory_width_m: 100, song_gap_ms: 2000, least_calls: 2 }
pub const every_bird = BirdSettings { ..usual_birds, least_calls: 1 }

pub fn recorder_at(
  name: Name,
  x: F64,
  y: F64 = 0.0,
  clock_error_ms: ClockErrorMs = 0,
  site: Name = "wood",
) -> Frozen<Recorder> {
  Frozen.of(Recorder { name, site, position: Position { x, y }, clock_error_ms })
}

pub fn in_oak(name: Name, x: F64, clock_error_ms: ClockErrorMs = 10) -> Frozen<Recorder> {
  recorder_at(name, x, 0.0, clock_error_ms, "oak")
}

pub fn in_ash(name: Name, x: F64) -> Frozen<Recorder> { recorder_at(name, x, 0.0, 10, "ash") }

pub fn wren(recorder: Frozen<Recorder>, time_ms: Int, confidence: Confidence = 0.9) -> Detection {
  Detection { recorder, species: "WREN", time_ms, confidence }
}

pub fn wrens(
  recorder: Frozen<Recorder>,
  times_ms: [Int],
  confidence: Confidence = 0.9,
) -> List<Detection> {
  times_ms.map(time_ms => wren(recorder, time_ms, confidence))
}

pub fn with_clock_error(heard: Detection, clock_error_ms: ClockErrorMs) -> Detection {
  Recorder { name, site, position, .. } = heard.recorder
  Detection { ..heard, recorder: recorder_at(name, position.x, position.y, clock_error_ms, site) }
}

pub fn as_species(heard: Detection, species: Name) -> Detection { Detection { ..heard, species } }

pub fn census_of(heard: [Detection], settings: BirdSettings = usual_birds) -> Census {
  census(tally(heard, usual), settings)
}
