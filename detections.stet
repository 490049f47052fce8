// Recorders, and what they detect.

part of chorus

// A species code, or the name of a recorder or a site. Names are compared exactly.
pub type Name = Text
  where not has_invisible_char(it), "has an invisible character",
    not it.is_blank(), "can't be blank"

fn has_invisible_char(text: Str) -> Bool { text.chars.any(c => is_invisible(c)) }

// These can't be seen, or look like an ordinary space, so they'd let two names look the same.
// U+200C and U+200D aren't among them, since Persian and other scripts are spelled with those.
fn is_invisible(c: Char) -> Bool {
  match c {
    // Control characters.
    '\u{0}'..='\u{1f}' | '\u{7f}'..='\u{9f}' => true
    // Spaces and separators, other than the ordinary space.
    '\u{a0}' | '\u{1680}' | '\u{2000}'..='\u{200a}' => true
    '\u{2028}' | '\u{2029}' | '\u{202f}' | '\u{205f}' | '\u{3000}' => true
    // The soft hyphen, the zero-width space, the word joiner and the byte order mark.
    '\u{ad}' | '\u{200b}' | '\u{2060}' | '\u{feff}' => true
    else => false
  }
}

pub type Confidence = F64 where 0.0 <= it <= 1.0, "has to be from 0 to 1"

// The most that a clock may be wrong by, in either direction.
pub type ClockErrorMs = Int where it >= 0, "can't be negative"

pub data Recorder { name: Name, site: Name, position: Position, clock_error_ms: ClockErrorMs }
  where position.x.is_finite() and position.y.is_finite()

// One row of a recorder's file. The time is by that recorder's clock, and is counted from any
// moment that the whole survey shares.
pub data Detection {
  recorder: Frozen<Recorder>,
  species: Name,
  time_ms: Int,
  confidence: Confidence,
}
