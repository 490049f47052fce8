// Helpers for the tests of every part.

import random

const usual = Settings { hearing_range_m: 100, confidence_floor: 0.5 }

fn recorder_at(
  name: Name,
  x: F64,
  y: F64 = 0.0,
  clock_error_ms: ClockErrorMs = 0,
  site: Name = "wood",
) -> Frozen<Recorder> {
  Frozen.of(Recorder { name, site, position: Position { x, y }, clock_error_ms })
}

fn wren(recorder: Frozen<Recorder>, time_ms: Int, confidence: Confidence = 0.9) -> Detection {
  Detection { recorder, species: "WREN", time_ms, confidence }
}

fn Detection.with_clock_error(self, clock_error_ms: ClockErrorMs) -> Detection {
  Recorder { name, site, position, .. } = @recorder
  Detection { ..self, recorder: recorder_at(name, position.x, position.y, clock_error_ms, site) }
}

// Describes each call by its detections, as in "a@0 b@40".
fn described_calls(calls: [MergedDetection]) -> List<Text> {
  calls.map(call => call.detections.map(d => "{d.recorder.name}@{d.time_ms}").sorted().join(" "))
}

// A layout is a small, crowded survey with its own settings, so its detections often compete for a
// call. Its lengths are counted in grid steps, and its times in ticks, which are half of the time
// that sound takes over a step. So whatever the scale, many pairs of detections are at the edge of
// the range or of the window, or just past it.
type Station = p | q | r | s | t | u | v | w
type Species = wren | robin
type Site = east | west | north
type StepMm = Int where 1 <= it <= 200_000
type Speed = Int where 1 <= it <= 2000
type Steps = Int where 0 <= it <= 3
type Ticks = Int where 0 <= it <= 12
type QuarterTicks = Int where 0 <= it <= 16
type Quarters = Int where 0 <= it <= 4
type Nudge = Int where -1 <= it <= 1
type Placing { x: Steps, y: Steps, nudge_mm: Nudge, clock_error: QuarterTicks, site: Site }
type Hearing { station: Station, bird: Species, time: Ticks, nudge_ms: Nudge, quarters: Quarters }

type Layout {
  step_mm: StepMm,
  speed_of_sound: Speed,
  range: Steps,
  floor: Quarters,
  origin_mm: i16,
  start_ms: i32,
  placings: [Placing; 8],
  hearings: List<Hearing>,
}

fn Layout.settings(self) -> Settings {
  Settings {
    hearing_range_m: Metres.units(@range * @step_mm),
    confidence_floor: F64(@floor) / 4.0,
    speed_of_sound: @speed_of_sound,
  }
}

fn Layout.detections(self) -> List<Detection> {
  @hearings.map(hearing => {
    placing = @placings[Int(hearing.station)]
    x_mm = Int(@origin_mm) + placing.x * @step_mm + placing.nudge_mm
    y_mm = Int(@origin_mm) - placing.y * @step_mm
    Detection {
      recorder: recorder_at(
        hearing.station.name,
        F64(x_mm) / 1000.0,
        F64(y_mm) / 1000.0,
        @ms_of(placing.clock_error) / 4,
        placing.site.name,
      ),
      species: hearing.bird.name,
      time_ms: Int(@start_ms) + @ms_of(hearing.time) + hearing.nudge_ms,
      confidence: F64(hearing.quarters) / 4.0,
    }
  })
}

fn Layout.ms_of(self, ticks: Int) -> Int { ticks * @step_mm / (2 * @speed_of_sound) }

// The rule as SPEC.md words it, for recorders at whole millimetres. It's exact, and shares nothing
// with the package's code.
fn plainly_match(a: Detection, b: Detection, settings: Settings) -> Bool {
  nearest_mm = plain_distance_mm(a.recorder, b.recorder)
  travel_us = nearest_mm * 1000 / settings.speed_of_sound
  tolerance_us = (a.recorder.clock_error_ms + b.recorder.clock_error_ms) * 1000
  a.species == b.species
    and a.recorder.name != b.recorder.name
    and Metres.units(nearest_mm) <= settings.hearing_range_m
    and (a.time_ms - b.time_ms).abs() * 1000 <= travel_us + tolerance_us
}

fn plain_distance_mm(a: Recorder, b: Recorder) -> Int {
  dx = whole_mm(a.position.x) - whole_mm(b.position.x)
  dy = whole_mm(a.position.y) - whole_mm(b.position.y)
  ((4 * (dx * dx + dy * dy)).isqrt() + 1) / 2
}

fn whole_mm(metres: F64) -> Int {
  (metres * 1000.0).round().to_int() else panic("it's on the map")
}

fn plainly_merged(detections: [Detection], settings: Settings) -> List<MergedDetection> {
  in_order = detections.sorted_by(
    d => (d.time_ms + d.recorder.clock_error_ms, d.recorder.name[..], 1.0 - d.confidence)
  )
  plainly_merged_in_order(in_order, settings)
}

// Tries each detection against every call so far.
fn plainly_merged_in_order(in_order: [Detection], settings: Settings) -> List<MergedDetection> {
  var calls = List<MergedDetection>()
  for next in in_order {
    match calls.find_where(
      call => call.detections.all(member => plainly_match(member, next, settings))
    ) {
      some(at) => calls[at].detections.push(next)
      none => calls.push(MergedDetection { detections: [next] })
    }
  }

  calls.sorted_by(
    call => (call.detections.map(d => d.time_ms).min() else 0, copy call.detections[0].species)
  )
}

// The recorder of the most confident detection, and of those the earliest, and of those the first
// by name.
fn plain_post(call: MergedDetection) -> Frozen<Recorder> {
  var ranked = call.detections.sorted_by(d => d.recorder.name[..])
  ranked.sort_by(d => d.time_ms)
  ranked.sort_by(d => 1.0 - d.confidence)
  ranked[0].recorder
}

const usual_birds = BirdSettings { territory_width_m: 100, song_gap_ms: 2000, least_calls: 2 }
const every_bird = BirdSettings { ..usual_birds, least_calls: 1 }

fn in_oak(name: Name, x: F64, clock_error_ms: ClockErrorMs = 10) -> Frozen<Recorder> {
  recorder_at(name, x, 0.0, clock_error_ms, "oak")
}

fn in_ash(name: Name, x: F64) -> Frozen<Recorder> { recorder_at(name, x, 0.0, 10, "ash") }

fn wrens(
  recorder: Frozen<Recorder>,
  times_ms: [Int],
  confidence: Confidence = 0.9,
) -> List<Detection> {
  times_ms.map(time_ms => wren(recorder, time_ms, confidence))
}

fn Detection.as_species(self, species: Name) -> Detection { Detection { ..self, species } }

fn census_of(heard: [Detection], settings: BirdSettings = usual_birds) -> Census {
  census(tally(heard, usual), settings)
}

// Describes each bird by the times of its calls, as in "1000 11000".
fn call_times(birds: [Bird]) -> List<Text> {
  birds.map(bird => bird.calls.map(call => "{call.time_ms()}").join(" "))
}

// Describes each count, as in "oak WREN 2".
fn described_counts(counts: Map<(Text, Text), Int>) -> List<Text> {
  counts.map(((site, species), count) => "{site} {species} {count}")
}

// The rule for rivals as README.md words it, for recorders at whole millimetres. It shares nothing
// with the package's code.
fn plainly_rivals(a: MergedDetection, b: MergedDetection, settings: BirdSettings) -> Bool {
  Metres.units(plain_distance_mm(plain_post(a), plain_post(b))) > settings.territory_width_m
    or a.detections.any(first => b.detections.any(second => {
      first.recorder.name == second.recorder.name
        and (first.time_ms - second.time_ms).abs() < settings.song_gap_ms
    }))
}

data PlainBird { species: Text, calls: List<MergedDetection>, posts: List<Name>, site: Text }

fn Bird.plain(self) -> PlainBird {
  PlainBird { species: @species(), calls: @calls, posts: @posts(), site: @site() }
}

// Tries each call against every call so far.
fn plain_birds(calls: [MergedDetection], settings_of: fn(Str) -> BirdSettings) -> List<PlainBird> {
  var birds = List<List<MergedDetection>>()
  for next in calls {
    species = next.detections[0].species
    match birds.find_where(bird => bird.all(call => {
      call.detections[0].species == species and not plainly_rivals(call, next, settings_of(species))
    })) {
      some(at) => birds[at].push(next)
      none => birds.push([next])
    }
  }

  birds.map(bird => {
    posts = bird.map(call => plain_post(call))
    var sites = posts.map(post => post.site).sorted()
    sites.sort_by(site => -posts.count(post => post.site == site))
    PlainBird {
      species: bird[0].detections[0].species,
      calls: bird,
      posts: Set.of(posts.map(post => post.name)).keys().sorted(),
      site: sites[0],
    }
  })
}

// Bird settings on a layout's own scale, so that many pairs of calls are at the edge of one.
type Habits { width: Steps, gap: Ticks, nudge_ms: Nudge, least_calls: FewCalls }
type FewCalls = Int where 1 <= it <= 4

fn Layout.bird_settings(self, habits: Habits) -> BirdSettings {
  BirdSettings {
    territory_width_m: Metres.units(habits.width * @step_mm),
    song_gap_ms: max(@ms_of(habits.gap) + habits.nudge_ms, 0),
    least_calls: habits.least_calls,
  }
}

fn expect_plain_birds(calls: [MergedDetection], settings: BirdSettings) {
  expect group(calls, settings, Map()).map(bird => bird.plain())
    == plain_birds(calls, _ => settings)
}

fn expect_plain_census(tallied: Tally, for_wrens: BirdSettings, for_robins: BirdSettings) {
  birds =
    plain_birds(tallied.merged, species => if species == "robin" { for_robins } else { for_wrens })
  var counted = List<PlainBird>(), doubtful = List<PlainBird>()
  for bird in birds {
    least = if bird.species == "robin" { for_robins.least_calls } else { for_wrens.least_calls }
    if bird.calls.size < least { doubtful.push(bird) } else { counted.push(bird) }
  }

  var counts = List<Text>()
  for site in ["east", "north", "west"] {
    for species in ["robin", "wren"] {
      count = counted.count(bird => bird.site == site and bird.species == species)
      if count > 0 { counts.push("{site} {species} {count}") }
    }
  }

  actual = census(tallied, for_wrens, Map.of_pairs([("robin", for_robins)]))
  expect actual.counted.map(bird => bird.plain()) == counted
  expect actual.doubtful.map(bird => bird.plain()) == doubtful
  expect described_counts(actual.counts) == counts
}

// How a recorder's GPS fix moves. It stays within 2 m of the recorder, each way.
type Wander = scatter | ring | drift

// Gives a detection its own fix, which is rounded to whole steps. It's `done` of the way through
// the survey.
fn Detection.with_fix(
  self,
  wander: Wander,
  done: F64,
  step_m: F64,
  edit rng: random.Rng,
) -> Detection {
  Recorder { name, site, position, clock_error_ms } = @recorder
  turn = 7.0 * rng.float()
  (east_m, north_m) = match wander {
    :scatter => (4.0 * rng.float() - 2.0, 4.0 * rng.float() - 2.0)
    :ring => (2.0 * turn.cos(), 2.0 * turn.sin())
    :drift => (4.0 * done - 2.0, 2.0 - 4.0 * done)
  }

  x = position.x + (east_m / step_m).round() * step_m
  y = position.y + (north_m / step_m).round() * step_m
  Detection { ..self, recorder: recorder_at(name, x, y, clock_error_ms, site) }
}
