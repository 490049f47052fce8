import random
import ./tests/helpers/builders { census_of, in_oak, recorder_at, usual, usual_birds, wren }
import ./tests/helpers/generators { Habits, Wander, with_fix }

// Twelve recorders, 40 m apart, hear so many songs that runs of birds are long and often resumed.
// Their clocks may be poor, and may stick, tick coarsely or creep.
fn crowded_survey(seed: u32) -> List<Detection> {
  var rng = random.new(seed), heard = List<Detection>()
  for i in 0..12 {
    error_ms = [0, 10, 10, 3000, 100_000][rng.below(5)]
    site = ["east", "north", "west"][i % 3]
    recorder = recorder_at("r{i}", F64(i % 4 * 40), F64(i / 4 * 40), error_ms, site)
    (tick_ms, ticks) =
      [(1, 20_000), (1, 20_000), (500, 40), (7000, 3), (1, 50), (0, 1)][rng.below(6)]
    start_ms = rng.between(-10_000, 0)
    for _ in 0..rng.below(30) {
      heard.push(Detection {
        recorder,
        species: if rng.below(8) == 0 { "robin" } else { "wren" },
        time_ms: start_ms + tick_ms * rng.below(ticks),
        confidence: F64(rng.between(2, 4)) / 4.0,
      })
    }
  }

  heard
}

fn crowded_settings(habits: Habits) -> BirdSettings {
  BirdSettings {
    territory_width_m: Metres.units(40_000 * habits.width),
    song_gap_ms: max(500 * habits.gap + habits.nudge_ms, 0),
    least_calls: habits.least_calls,
  }
}

test "a census agrees with a plain version, in a crowded survey with bad clocks" (
  seed: u32,
  wren_habits: Habits,
  robin_habits: Habits,
) {
  tallied = tally(crowded_survey(seed), usual)
  expect_plain_census(tallied, crowded_settings(wren_habits), crowded_settings(robin_habits))
}

// Poor clocks can put a recorder's times in the tally out of order, but seldom do so by chance.
test "grouping agrees with a plain version, even if a recorder's times go backward" (
  seed: u32,
  habits: Habits,
) {
  var calls = tally(crowded_survey(seed), usual).merged, rng = random.new(seed)
  rng.shuffle(edit calls)
  settings = crowded_settings(habits)
  expect_plain_birds(calls, settings)
}

// Five posts, in a cross, hear songs at random times. The stuck clocks stand around the middle one,
// on each arm in turn. They may creep, and are so poor that they join any call in range.
fn survey_with_stuck_clocks(clocks: Size, songs: Size, seed: u32) -> List<Detection> {
  var rng = random.new(seed)
  arms = [(1.0, 0.0), (-1.0, 0.0), (0.0, 1.0), (0.0, -1.0), (0.0, 0.0)]
  posts = List.filled_by(5, i => recorder_at("r{i}", 90.1 * arms[i].0, 90.1 * arms[i].1, 20))
  var heard = List.filled_by(songs, _ => wren(posts[rng.below(5)], rng.below(1000 * songs)))
  for i in 0..clocks {
    (arm, out_m) = (arms[i % 4], F64(rng.between(30, 50)))
    stuck = recorder_at("s{i}", out_m * arm.0, out_m * arm.1, 86_400_000)
    (start_ms, spread_ms) = (rng.between(-5000, 5000), [1, 1, 1900][rng.below(3)])
    heard.append(
      List.filled_by(songs * 3 / 4, _ => wren(stuck, start_ms + rng.below(spread_ms), 0.6))
    )
  }

  heard
}

type StuckClocks = Int where 0 <= it <= 12

test "grouping agrees with a plain version, however many clocks are stuck" (
  clocks: StuckClocks,
  seed: u32,
  habits: Habits,
) {
  settings = crowded_settings(habits)
  calls = tally(survey_with_stuck_clocks(clocks, 90, seed), usual).merged
  expect_plain_birds(calls, settings)
}

// The stuck clocks stay where they are, since merging is slow if a poor clock moves.
fn with_fixes(heard: [Detection], wander: Wander, step_m: F64, seed: u32) -> List<Detection> {
  var rng = random.new(seed)
  List.filled_by(heard.size, i => {
    if heard[i].recorder.clock_error_ms > 1000 { return heard[i] }
    with_fix(heard[i], wander, F64(i) / F64(heard.size), step_m, edit rng)
  })
}

type FewStuckClocks = Int where 0 <= it <= 3

// The posts are 90.1 m from the middle one, so their fixes are on both sides of the width.
type WidthMetres = Int where 88 <= it <= 91

test "grouping agrees with a plain version, with stuck clocks and GPS" (
  clocks: FewStuckClocks,
  wander: Wander,
  width_m: WidthMetres,
  seed: u32,
) {
  settings = BirdSettings { ..usual_birds, territory_width_m: Metres.units(1000 * width_m) }
  heard = with_fixes(survey_with_stuck_clocks(clocks, 400, seed), wander, 0.001, seed)
  calls = tally(heard, usual).merged
  expect_plain_birds(calls, settings)
}

// The rest of these tests run out of time if each call is tried against the birds one by one.

const rows = 150_000

test "a clock that sticks, or nearly does, doesn't stall the census" {
  a = in_oak("a", 0.0)
  spread_ms = each(1, 2000)
  birds = census_of([wren(a, -1)] + List.filled_by(rows, i => wren(a, i % spread_ms)))
  expect birds.counted.size + birds.doubtful.size == rows + if spread_ms == 1 { 1 } else { 0 }
}

test "a stuck clock doesn't slow the birds that are younger than its own" {
  // Two birds share b, and one of them was heard before the clock stuck.
  b = in_oak("b", 500.0)
  heard = [wren(b, -5000)]
    + List.filled(rows, wren(in_oak("a", 0.0), 0))
    + List.filled_by(rows, i => wren(b, 1000 * (i + 1)))
  birds = census_of(heard)
  expect birds.counted.map(bird => bird.calls.size) == [rows / 2 + 1, rows / 2]
  expect birds.doubtful.size == rows
}

test "a stuck clock doesn't stall the census if its birds alternate with distant ones" {
  // The stuck clock is so poor that it joins each of b's calls, which keep b's times.
  stuck = wren(in_oak("a", 0.0, 10_000_000_000), 1_000_000_000, 0.6)
  b = in_oak("b", 50.0)
  heard = List.filled(rows, stuck)
    + List.filled_by(rows, i => wren(b, 3000 * i))
    + List.filled_by(3000, i => wren(in_oak("far{i}", 500.0 * F64(i + 1)), 3000 * i + 1))
  expect census_of(heard).doubtful.size == rows + 3000
}

test "a stuck clock doesn't stall the census if it joins the calls of many posts" {
  stuck = wren(in_oak("a", 0.0, 10_000_000_000), 0, 0.6)
  posts = List.filled_by(10_000, i => in_oak("r{i}", F64(i) / 200.0))
  heard =
    List.filled(rows, stuck) + List.filled_by(rows, i => wren(posts[i % posts.size], 3000 * i))
  expect census_of(heard).doubtful.size == rows
}

test "two stuck clocks don't stall the census if their birds alternate" {
  var rng = random.new(1), heard = List<Detection>()
  is_regular = each(true, false)
  for turn, post in [in_oak("w", 0.0, 20), in_oak("m", 90.0, 20), in_oak("e", 180.0, 20)] {
    heard.append(List.filled_by(14_400, i => {
      wren(post, if is_regular { 3000 * i + 1000 * turn } else { rng.below(43_200_000) })
    }))
  }

  for stuck in [in_oak("a", 60.0, 86_400_000), in_oak("b", 120.0, 86_400_000)] {
    heard.append(List.filled(28_800, wren(stuck, 0, 0.6)))
  }

  tallied = tally(heard, usual)
  birds = census(tallied, usual_birds)
  if is_regular {
    expect tallied.merged.size == 43_200
    expect birds.doubtful.size == 43_200 and birds.counted.is_empty()
  } else {
    expect birds.doubtful.size + birds.counted.size >= 28_800
  }
}

test "stuck clocks don't stall the census, however many there are and wherever they stand" {
  birds = census_of(survey_with_stuck_clocks(each(2, 3, 4, 8), 80_000, u32(each(0..3))))
  expect birds.counted.size + birds.doubtful.size >= 60_000
}

test "a distant stuck clock doesn't stall the census of a recorder with GPS" {
  var rng = random.new(1)
  b = in_oak("b", 500.0)
  heard = List.filled(rows, wren(in_oak("a", 0.0), -1))
    + List.filled_by(rows, i => with_fix(wren(b, 3000 * i), :scatter, 0.0, 1e-9, edit rng))
  birds = census_of(heard)
  expect birds.counted.map(bird => bird.calls.size) == [rows] and birds.doubtful.size == rows
}

test "stuck clocks and GPS don't stall the census together, however the fixes wander" {
  heard = with_fixes(survey_with_stuck_clocks(each(1, 3), 40_000, 1), each(Wander.all), 1e-9, 1)
  birds = census_of(heard)
  expect birds.counted.size + birds.doubtful.size >= 30_000
}
