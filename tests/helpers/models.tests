// Slow, plain versions of merging and grouping, for tests to compare the package with. They must
// share nothing with its code, even where they look like a copy, or one slip would change both.

import chorus { BirdSettings, Detection, MergedDetection, Metres, Name, Recorder, Settings }

// The rule as SPEC.md words it, for recorders at whole millimetres. It's exact.
fn plainly_match(a: Detection, b: Detection, settings: Settings) -> Bool {
  nearest_mm = plain_distance_mm(a.recorder, b.recorder)
  travel_us = nearest_mm * 1000 / settings.speed_of_sound
  tolerance_us = (a.recorder.clock_error_ms + b.recorder.clock_error_ms) * 1000
  a.species == b.species
    and a.recorder.name != b.recorder.name
    and Metres.units(nearest_mm) <= settings.hearing_range_m
    and (a.time_ms - b.time_ms).abs() * 1000 <= travel_us + tolerance_us
}

fn plain_distance_mm(a: Recorder, b: Recorder) -> Int {
  dx = whole_mm(a.position.x) - whole_mm(b.position.x)
  dy = whole_mm(a.position.y) - whole_mm(b.position.y)
  ((4 * (dx * dx + dy * dy)).isqrt() + 1) / 2
}

pub fn whole_mm(metres: F64) -> Int {
  (metres * 1000.0).round().to_int() else panic("it's on the map")
}

// A call's detections.
pub type PlainCall = List<Detection>

pub fn plainly_merged(detections: [Detection], settings: Settings) -> List<PlainCall> {
  in_order = detections.sorted_by(
    d => (d.time_ms + d.recorder.clock_error_ms, d.recorder.name[..], 1.0 - d.confidence)
  )
  plainly_merged_in_order(in_order, settings)
}

// Tries each detection against every call so far.
pub fn plainly_merged_in_order(in_order: [Detection], settings: Settings) -> List<PlainCall> {
  var calls = List<PlainCall>()
  for next in in_order {
    match calls.find_where(call => call.all(member => plainly_match(member, next, settings))) {
      some(at) => calls[at].push(next)
      none => calls.push([next])
    }
  }

  calls.sorted_by(call => (call.map(d => d.time_ms).min() else 0, copy call[0].species))
}

// The recorder of the most confident detection, and of those the earliest, and of those the first
// by name.
pub fn plain_post(call: [Detection]) -> Frozen<Recorder> {
  var ranked = call.sorted_by(d => d.recorder.name[..])
  ranked.sort_by(d => d.time_ms)
  ranked.sort_by(d => 1.0 - d.confidence)
  ranked[0].recorder
}

// The rule for rivals as README.md words it, for recorders at whole millimetres.
fn plainly_rivals(a: MergedDetection, b: MergedDetection, settings: BirdSettings) -> Bool {
  Metres.units(plain_distance_mm(plain_post(a.detections), plain_post(b.detections)))
      > settings.territory_width_m
    or a.detections.any(first => b.detections.any(second => {
      first.recorder.name == second.recorder.name
        and (first.time_ms - second.time_ms).abs() < settings.song_gap_ms
    }))
}

pub data PlainBird { species: Text, calls: List<MergedDetection>, posts: List<Name>, site: Text }

// Tries each call against every call so far.
pub fn plain_birds(
  calls: [MergedDetection],
  settings_of: fn(Str) -> BirdSettings,
) -> List<PlainBird> {
  var birds = List<List<MergedDetection>>()
  for next in calls {
    species = next.detections[0].species
    match birds.find_where(bird => bird.all(call => {
      call.detections[0].species == species and not plainly_rivals(call, next, settings_of(species))
    })) {
      some(at) => birds[at].push(next)
      none => birds.push([next])
    }
  }

  birds.map(bird => {
    posts = bird.map(call => plain_post(call.detections))
    var sites = posts.map(post => post.site).sorted()
    sites.sort_by(site => -posts.count(post => post.site == site))
    PlainBird {
      species: bird[0].detections[0].species,
      calls: bird,
      posts: Set.of(posts.map(post => post.name)).keys().sorted(),
      site: sites[0],
    }
  })
}
