// The types from which tests draw their surveys and settings.

import chorus { BirdSettings, Detection, Metres, Recorder, Settings }
import random
import ./builders { recorder_at }

// A layout is a small, crowded survey with its own settings, so its detections often compete for a
// call. Its lengths are counted in grid steps, and its times in ticks, which are half of the time
// that sound takes over a step. So whatever the scale, many pairs of detections are at the edge of
// the range or of the window, or just past it.
pub type Station = p | q | r | s | t | u | v | w
pub type Species = wren | robin
pub type Site = east | west | north
pub type StepMm = Int where 1 <= it <= 200_000
pub type Speed = Int where 1 <= it <= 2000
pub type Steps = Int where 0 <= it <= 3
pub type Ticks = Int where 0 <= it <= 12
pub type QuarterTicks = Int where 0 <= it <= 16
pub type Quarters = Int where 0 <= it <= 4
pub type Nudge = Int where -1 <= it <= 1
pub data Placing { x: Steps, y: Steps, nudge_mm: Nudge, clock_error: QuarterTicks, site: Site }

pub data Hearing {
  station: Station,
  bird: Species,
  time: Ticks,
  nudge_ms: Nudge,
  quarters: Quarters,
}

pub data Layout {
  step_mm: StepMm,
  speed_of_sound: Speed,
  range: Steps,
  floor: Quarters,
  origin_mm: i16,
  start_ms: i32,
  placings: [Placing; 8],
  hearings: List<Hearing>,
}

pub fn Layout.settings(self) -> Settings {
  Settings {
    hearing_range_m: Metres.units(@range * @step_mm),
    confidence_floor: F64(@floor) / 4.0,
    speed_of_sound: @speed_of_sound,
  }
}

pub fn Layout.detections(self) -> List<Detection> {
  @hearings.map(hearing => {
    placing = @placings[Int(hearing.station)]
    x_mm = Int(@origin_mm) + placing.x * @step_mm + placing.nudge_mm
    y_mm = Int(@origin_mm) - placing.y * @step_mm
    Detection {
      recorder: recorder_at(
        hearing.station.name,
        F64(x_mm) / 1000.0,
        F64(y_mm) / 1000.0,
        @ms_of(placing.clock_error) / 4,
        placing.site.name,
      ),
      species: hearing.bird.name,
      time_ms: Int(@start_ms) + @ms_of(hearing.time) + hearing.nudge_ms,
      confidence: F64(hearing.quarters) / 4.0,
    }
  })
}

pub fn Layout.ms_of(self, ticks: Int) -> Int { ticks * @step_mm / (2 * @speed_of_sound) }

// Bird settings on a layout's own scale, so that many pairs of calls are at the edge of one.
pub data Habits { width: Steps, gap: Ticks, nudge_ms: Nudge, least_calls: FewCalls }
pub type FewCalls = Int where 1 <= it <= 4

pub fn Layout.bird_settings(self, habits: Habits) -> BirdSettings {
  BirdSettings {
    territory_width_m: Metres.units(habits.width * @step_mm),
    song_gap_ms: max(@ms_of(habits.gap) + habits.nudge_ms, 0),
    least_calls: habits.least_calls,
  }
}

// How a recorder's GPS fix moves. It stays within 2 m of the recorder, each way.
pub type Wander = scatter | ring | drift

// Gives a detection its own fix, which is rounded to whole steps. It's `done` of the way through
// the survey.
pub fn with_fix(
  heard: Detection,
  wander: Wander,
  done: F64,
  step_m: F64,
  edit rng: random.Rng,
) -> Detection {
  Recorder { name, site, position, clock_error_ms } = heard.recorder
  turn = 7.0 * rng.float()
  (east_m, north_m) = match wander {
    :scatter => (4.0 * rng.float() - 2.0, 4.0 * rng.float() - 2.0)
    :ring => (2.0 * turn.cos(), 2.0 * turn.sin())
    :drift => (4.0 * done - 2.0, 2.0 - 4.0 * done)
  }

  x = position.x + (east_m / step_m).round() * step_m
  y = position.y + (north_m / step_m).round() * step_m
  Detection { ..heard, recorder: recorder_at(name, x, y, clock_error_ms, site) }
}
