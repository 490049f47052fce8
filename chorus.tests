// Helpers for the tests of every part.

const usual = Settings { hearing_range_m: 100, confidence_floor: 0.5 }

fn recorder_at(
  name: Name,
  x: F64,
  y: F64 = 0.0,
  clock_error_ms: ClockErrorMs = 0,
  site: Name = "wood",
) -> Frozen<Recorder> {
  Frozen.of(Recorder { name, site, position: Position { x, y }, clock_error_ms })
}

fn wren(recorder: Frozen<Recorder>, time_ms: Int, confidence: Confidence = 0.9) -> Detection {
  Detection { recorder, species: "WREN", time_ms, confidence }
}

// Describes each call by its detections, as in "a@0 b@40".
fn described(calls: [MergedDetection]) -> List<Text> {
  calls.map(call => call.detections.map(d => "{d.recorder.name}@{d.time_ms}").sorted().join(" "))
}

// A generated survey is small and crowded, so that its detections often compete for a call.
type Station = a | b | c | d | e
type Bird = wren | robin
type Tick = Int where 0 <= it <= 40
type Quarters = Int where 0 <= it <= 4
type Row { station: Station, bird: Bird, tick: Tick, quarters: Quarters }

table recorder_of(station: Station) -> Frozen<Recorder> {
  :a => recorder_at("a", 0.0, 0.0, 0, "east")
  :b => recorder_at("b", 68.6, 0.0, 25, "east")
  :c => recorder_at("c", 137.2, 0.0, 0, "west")
  :d => recorder_at("d", 60.0, 80.0, 400, "west")
  :e => recorder_at("e", 0.0, 0.0, 0, "north")
}

fn detections_of(rows: [Row]) -> List<Detection> {
  rows.map(row => Detection {
    recorder: recorder_of(row.station),
    species: row.bird.name,
    time_ms: row.tick * 25,
    confidence: F64(row.quarters) / 4.0,
  })
}
