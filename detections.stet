// Recorders, and what they detect.

part of chorus

// A species code, or the name of a recorder or a site. Names are compared exactly.
pub type Name = Text
  where not has_invisible_char(it), "has an invisible character",
    not it.is_blank(), "can't be blank"

fn has_invisible_char(text: Str) -> Bool { text.chars.any(c => is_invisible(c)) }

// These can't be seen, or look like an ordinary space, so they'd let two names look the same.
// U+200C and U+200D aren't among them, since Persian and other scripts are spelled with those.
fn is_invisible(c: Char) -> Bool {
  match c {
    // Control characters.
    '\u{0}'..='\u{1f}' | '\u{7f}'..='\u{9f}' => true
    // Spaces and separators, other than the ordinary space.
    '\u{a0}' | '\u{1680}' | '\u{2000}'..='\u{200a}' => true
    '\u{2028}' | '\u{2029}' | '\u{202f}' | '\u{205f}' | '\u{3000}' => true
    // The soft hyphen, the zero-width space, the word joiner and the byte order mark.
    '\u{ad}' | '\u{200b}' | '\u{2060}' | '\u{feff}' => true
    else => false
  }
}

pub type Confidence = F64 where 0.0 <= it <= 1.0, "has to be from 0 to 1"

// The most that a clock may be wrong by, in either direction.
pub type ClockErrorMs = Int where it >= 0, "can't be negative"

// A place on a flat map, in metres from any origin that the whole survey shares.
pub data Position { x: F64, y: F64 }

pub Position is vector

pub data Recorder { name: Name, site: Name, position: Position, clock_error_ms: ClockErrorMs }
  where position.x.is_finite() and position.y.is_finite()

// One row of a recorder's file. The time is by that recorder's clock, and is counted from any
// moment that the whole survey shares.
pub data Detection {
  recorder: Frozen<Recorder>,
  species: Name,
  time_ms: Int,
  confidence: Confidence,
}

// Returns the distance to the nearest millimetre, or none if that's too large for an Int. Without
// the rounding, recorders at 28.3 and 128.3 would be slightly more than 100 m apart.
fn distance_mm(from: Position, to: Position) -> Int? {
  spec east_m = to.x - from.x
  spec north_m = to.y - from.y

  // Up to 10,000 km each way, it's within half a millimetre and a micrometre of the straight line.
  claim if east_m.abs() <= 1e7 and north_m.abs() <= 1e7 {
    result is some(mm)
      and (F64(mm) / 1000.0 - (east_m * east_m + north_m * north_m).sqrt()).abs() <= 0.000501
  }

  // Recorders that are further apart than that are never taken to be near.
  claim if east_m.abs() > 1e7 or north_m.abs() > 1e7 {
    (result else Int.max_value()) >= 9_999_999_999
  }

  offset = (to - from) * 1000.0
  length_mm = (offset.x * offset.x + offset.y * offset.y).sqrt()
  proof scaling_keeps_length(east_m, north_m)
  proof rounding_stays_close(length_mm)
  length_mm.round().to_int(0, Int.max_value())
}
