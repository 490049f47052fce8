// The rule for when two calls can't be by the same bird.

part of chorus

pub type TerritoryWidth = Metres where it >= 0
pub type SongGapMs = Int where it >= 0
pub type LeastCalls = Int where it >= 1

pub data BirdSettings {
  // The greatest distance between two posts of one bird.
  territory_width_m: TerritoryWidth,
  // The least time between two songs of one bird.
  song_gap_ms: SongGapMs,
  // A bird with fewer calls than this is doubtful.
  least_calls: LeastCalls,
}

// Returns the species' own settings if it has any, and otherwise the usual ones.
fn settings_for(
  species: Str,
  usual: BirdSettings,
  by_species: Map<Name, BirdSettings>,
) -> BirdSettings {
  claim if by_species.get(species) is some(own) { result == own } else { result == usual }

  by_species.get(species) else usual
}

// Whether one bird can't have posts in both places.
fn are_too_far_apart(a: Position, b: Position, settings: BirdSettings) -> Bool {
  claim result == is_beyond_width(a, b, settings)

  distance = separation_mm(a, b) else return true
  distance > settings.territory_width_m.units
}

// Whether one bird can't have sung at both times, by one clock.
fn are_too_close(a_ms: Int, b_ms: Int, settings: BirdSettings) -> Bool {
  (i128(a_ms) - b_ms).abs() < settings.song_gap_ms
}

// The rule for two calls of one species in the survey's own terms, for claims.
pub spec fn are_rivals(a: MergedDetection, b: MergedDetection, settings: BirdSettings) -> Bool {
  opaque

  is_beyond_width(a.post().position, b.post().position, settings) or any first in a.detections {
    any second in b.detections {
      first.recorder.name == second.recorder.name
        and (first.time_ms - second.time_ms).abs() < settings.song_gap_ms
    }
  }
}

pub spec fn is_beyond_width(a: Position, b: Position, settings: BirdSettings) -> Bool {
  opaque

  not (separation_mm(a, b) is some(mm) and mm <= settings.territory_width_m.units)
}
