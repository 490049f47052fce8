// Helpers for the tests of every part.

const usual = Settings { hearing_range_m: 100, confidence_floor: 0.5 }

fn recorder_at(
  name: Name,
  x: F64,
  y: F64 = 0.0,
  clock_error_ms: ClockErrorMs = 0,
  site: Name = "wood",
) -> Frozen<Recorder> {
  Frozen.of(Recorder { name, site, position: Position { x, y }, clock_error_ms })
}

fn wren(recorder: Frozen<Recorder>, time_ms: Int, confidence: Confidence = 0.9) -> Detection {
  Detection { recorder, species: "WREN", time_ms, confidence }
}
