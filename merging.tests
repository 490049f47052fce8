import random
import ./tests/helpers/builders { in_oak, recorder_at, usual, with_clock_error, wren }
import ./tests/helpers/descriptions { described_calls }
import ./tests/helpers/generators { Layout, Station, Ticks }
import ./tests/helpers/models { plainly_merged, plainly_merged_in_order, whole_mm }

test "a call that three recorders heard is one merged detection" {
  heard = [
    wren(recorder_at("c", 0.0, 50.0), 1000),
    wren(recorder_at("a", 0.0), 1100),
    wren(recorder_at("b", 50.0), 1180),
  ]

  [call] = merge(heard, usual) else panic("there should be one call")
  expect call.species() == "WREN" and call.time_ms() == 1000
  expect call.recorders() == ["a", "b", "c"]
}

test "nothing heard is no calls" { expect merge([], usual).is_empty() }

test "a chain of neighbours doesn't join recorders that are out of range" {
  heard = [
    wren(recorder_at("a", 0.0), 0),
    wren(recorder_at("b", 80.0), 10),
    wren(recorder_at("c", 160.0), 20),
  ]

  expect described_calls(merge(heard, usual)) == ["a@0 b@10", "c@20"]
}

test "a detection has to be within the window of every member, and not just the first" {
  // b and c stand together, so they can't hear one call 150 ms apart.
  heard = [
    wren(recorder_at("a", 0.0), 0),
    wren(recorder_at("b", 80.0), 50),
    wren(recorder_at("c", 81.0), 200),
  ]

  expect described_calls(merge(heard, usual)) == ["a@0 b@50", "c@200"]
}

test "the notes of a quick song are paired in order" {
  // b@190 is nearer to a@150, but taking that would leave a@0 and b@340 as two more calls.
  a = recorder_at("a", 0.0)
  b = recorder_at("b", 68.6)
  heard = [wren(a, 0), wren(a, 150), wren(b, 190), wren(b, 340)]
  expect described_calls(merge(heard, usual)) == ["a@0 b@190", "a@150 b@340"]
}

test "perfect clocks need an error of 1, since times are rounded to the millisecond" {
  // Sound takes 174.9 ms to cross 60 m.
  (error_ms, calls) = each((0, 2), (1, 1))
  heard = [wren(in_oak("a", 0.0, error_ms), 1000), wren(in_oak("b", 60.0, error_ms), 1175)]
  expect tally(heard, usual).merged.size == calls
}

test "a row that's repeated is two calls" {
  twice = wren(recorder_at("a", 0.0), 7)
  expect described_calls(merge([twice, twice], usual)) == ["a@7", "a@7"]
}

test "of a recorder's two rows at one time, the more confident joins the call" {
  a = recorder_at("a", 0.0, site: "oak")
  b = recorder_at("b", 50.0, site: "ash")
  (first, second) = each((0.6, 0.9), (0.9, 0.6))
  calls = merge([wren(a, 0, 0.7), wren(b, 90, first), wren(b, 90, second)], usual)
  expect calls.map(call => call.detections)
    == [[wren(a, 0, 0.7), wren(b, 90, 0.9)], [wren(b, 90, 0.6)]]

  // The other way round, the first call would count at oak.
  expect calls.map(call => call.site()) == ["ash", "ash"]
}

test "of two recorders at one time, the first by name joins the call" {
  // b and c are out of range of each other, so only one of them can.
  heard = [
    wren(recorder_at("a", 0.0), 0),
    wren(recorder_at("c", -80.0), 90, 0.9),
    wren(recorder_at("b", 80.0), 90, 0.6),
  ]

  expect described_calls(merge(heard, usual)) == ["a@0 b@90", "c@90"]
}

test "a poor clock's detection still finds its call after many others have passed" {
  poor = recorder_at("poor", 0.0, clock_error_ms: 60_000)
  far = recorder_at("far", 5000.0)
  var heard = List.filled_by(50, i => wren(far, 1000 * (i + 1)))
  heard.append([wren(poor, 0), wren(recorder_at("near", 10.0), 59_000)])
  calls = described_calls(merge(heard, usual))
  expect calls.size == 51 and calls[0] == "near@59000 poor@0"
}

test "a poor clock doesn't split two calls that the good clocks agree on" {
  heard = [
    wren(recorder_at("a", 120.0, clock_error_ms: 10), 100_000),
    wren(recorder_at("b", 180.0, clock_error_ms: 10), 100_100),
    wren(recorder_at("q", 0.0, clock_error_ms: 10), 101_000),
    wren(recorder_at("p", 60.0, clock_error_ms: 2000), 101_050),
  ]

  expect described_calls(merge(heard, usual)) == ["a@100000 b@100100", "p@101050 q@101000"]
}

test "a poor clock's detection joins a call from either end of its window, and no further" {
  a = wren(recorder_at("a", 0.0, clock_error_ms: 10), 100_000)
  b = wren(recorder_at("b", 60.0, clock_error_ms: 10), 100_100)
  p = recorder_at("p", 30.0, clock_error_ms: 60_000)
  expect described_calls(merge([a, b, wren(p, 160_097)], usual)) == ["a@100000 b@100100 p@160097"]
  expect described_calls(merge([a, b, wren(p, 40_003)], usual)) == ["a@100000 b@100100 p@40003"]
  expect described_calls(merge([a, b, wren(p, 160_098)], usual))
    == ["a@100000 b@100100", "p@160098"]
}

test "a poor clock's detection joins the oldest call, even if another is nearer in time" {
  a = recorder_at("a", 0.0, clock_error_ms: 10)
  p = recorder_at("p", 30.0, clock_error_ms: 60_000)
  expect described_calls(merge([wren(a, 1000), wren(a, 5000), wren(p, 4900)], usual))
    == ["a@1000 p@4900", "a@5000"]
}

test "of two detections that could have happened equally late, the first by name joins the call" {
  // a and c are out of range of each other, and a could have happened as late as 1050.
  a = wren(recorder_at("a", 0.0, clock_error_ms: 10), 1040)
  b = wren(recorder_at("b", 60.0), 1000)
  c = recorder_at("c", 120.0, clock_error_ms: 50)
  expect described_calls(merge([a, b, wren(c, 1000)], usual)) == ["a@1040 b@1000", "c@1000"]
  expect described_calls(merge([a, b, wren(c, 999)], usual)) == ["b@1000 c@999", "a@1040"]
}

test "calls come in order of time, and then of species" {
  a = recorder_at("a", 0.0)
  heard = [wren(a, 9), wren(a, -5), Detection { ..wren(a, 9), species: "ROBIN" }]
  expect merge(heard, usual).map(call => "{call.species()}@{call.time_ms()}")
    == ["WREN@-5", "ROBIN@9", "WREN@9"]
}

test "merging agrees with a plain version, in any layout" (layout: Layout) {
  (heard, settings) = (layout.detections(), layout.settings())
  expect detections_in(merge(heard, settings)) == plainly_merged(heard, settings)
}

test "clocks whose error is over twice the survey's length never regroup the others" (
  layout: Layout,
  poor_stations: Set<Station>,
) {
  (heard, settings) = (layout.detections(), layout.settings())
  poor_error_ms = 2 * layout.ms_of(12) + 3
  var good = List<Detection>(), all = List<Detection>()
  for at, hearing in layout.hearings {
    if poor_stations.has(hearing.station) {
      all.push(with_clock_error(heard[at], poor_error_ms))
    } else {
      good.push(heard[at])
      all.push(heard[at])
    }
  }

  good_parts = merge(all, settings).filter_map(call => {
    detections = call.detections.filter(d => good.has(d))
    if detections.is_empty() { none } else { MergedDetection { detections } }
  })

  expect described_calls(good_parts).sorted() == described_calls(merge(good, settings)).sorted()
}

// Birds sing every two seconds or so, in a 5 by 5 grid of recorders that are 60 m apart, and a song
// carries 50 m. Each clock is good to 20 ms, apart from the poor ones, and is wrong by up to that.
fn simulated_grid(
  songs: Size,
  poor_clocks: Size,
  poor_error_ms: Size,
  seed: u32,
) -> List<Detection> {
  var rng = random.new(seed), heard = List<Detection>()
  poor = rng.sample(List.filled_by(25, i => i), poor_clocks)
  recorders = List.filled_by(25, i => {
    error_ms = if poor.has(i) { poor_error_ms } else { 20 }
    recorder_at("r{i}", F64(i % 5 * 60), F64(i / 5 * 60), error_ms)
  })

  offsets_ms = recorders.map(r => rng.between(-r.clock_error_ms, r.clock_error_ms))
  for song in 0..songs {
    (x, y, sung_ms) = (240.0 * rng.float(), 240.0 * rng.float(), 2000 * song + rng.below(1000))
    for i, recorder in recorders {
      metres = (recorder.position.x - x).hypot(recorder.position.y - y)
      if metres <= 50.0 {
        heard.push(wren(recorder, sung_ms + whole_mm(metres) / 343 + offsets_ms[i]))
      }
    }
  }

  heard
}

test "poor clocks add no more than 1% to the count in a simulated grid" {
  (poor_clocks, poor_error_ms) = each((1, 2000), (8, 2000), (1, 60_000), (8, 60_000))
  seed = u32(each(0..5))
  expect merge(simulated_grid(2000, 0, 0, seed), usual).size == 2000
  expect merge(simulated_grid(2000, poor_clocks, poor_error_ms, seed), usual).size <= 2020
}

test "if every clock has the same error, detections are taken in order of time" (
  layout: Layout,
  error: Ticks,
) {
  heard = layout.detections().map(d => with_clock_error(d, layout.ms_of(error)))
  by_time = heard.sorted_by(d => (d.time_ms, d.recorder.name[..], 1.0 - d.confidence))
  expect detections_in(merge(heard, layout.settings()))
    == plainly_merged_in_order(by_time, layout.settings())
}

test "the order of the input makes no difference, in any layout" (layout: Layout, seed: u32) {
  (heard, settings) = (layout.detections(), layout.settings())
  var shuffled = copy heard, rng = random.new(seed)
  rng.shuffle(edit shuffled)
  expect merge(shuffled, settings) == merge(heard, settings)
}

test "the order of the input makes no difference if two recorders share a name" {
  // A caller may join two surveys that each have a recorder b.
  first = wren(recorder_at("b", 10.0), 5)
  second = each(
    wren(recorder_at("b", 10.0, site: "fen"), 5),
    wren(recorder_at("b", 20.0), 5),
    wren(recorder_at("b", 10.0, 20.0), 5),
    wren(recorder_at("b", 10.0, clock_error_ms: 3), 8),
  )

  other = wren(recorder_at("a", 0.0), 0, 0.6)
  calls = merge([other, first, second], usual)
  expect calls.map(call => call.detections.size) == [2, 1]
  expect merge([other, second, first], usual) == calls
}

test "a call that's out of one recorder's range is still open to another of the same name" {
  heard = [
    wren(recorder_at("a", 0.0), 0),
    wren(recorder_at("b", each(500.0, 0.0), 500.0), 10),
    wren(recorder_at("b", 0.0, 50.0), 20),
  ]

  expect described_calls(merge(heard, usual)) == ["a@0 b@20", "b@10"]
}

test "a call that's too early for one recorder is still open to a poorer clock of the same name" {
  heard = [
    wren(recorder_at("a", 0.0), 0),
    wren(recorder_at("b", 0.0), 1000),
    wren(recorder_at("b", 0.0, clock_error_ms: 2000), 1500),
  ]

  expect described_calls(merge(heard, usual)) == ["a@0 b@1500", "b@1000"]
}

// If each row were tried against every call before it, this would run out of time.
test "a recorder whose clock has stuck doesn't stall the merge" {
  stuck = wren(recorder_at("a", 0.0), 0)
  expect merge(List.filled(100_000, stuck), usual).size == 100_000
}

// These run out of time if the work grows with the number of rows that share a window.
test "a long survey is merged in good time, whatever its clocks and its recorders" {
  day_ms = 86_400_000
  (a_error_ms, b_error_ms, gap_ms) =
    each((0, 0, 0), (day_ms, 0, 250), (0, day_ms, 250), (day_ms, day_ms, 250))
  (b_name, b_x, calls_per_song) = each(("b", 50.0, 1), ("b", 500.0, 2), ("a", 50.0, 2))
  a = recorder_at("a", 0.0, clock_error_ms: a_error_ms)
  b = recorder_at(b_name, b_x, clock_error_ms: b_error_ms)

  songs = 50_000
  heard = List.filled_by(2 * songs, i => wren(if i % 2 == 0 { a } else { b }, i / 2 * gap_ms))
  expect merge(heard, usual).size == songs * calls_per_song
}

// This runs out of time if the good clocks try all the calls that the poor one could still join.
test "one poor clock doesn't slow the merge of many good ones" {
  good = List.filled_by(5000, i => recorder_at("r{i}", 500.0 * F64(i)))
  var heard = List.filled_by(200_000, i => wren(good[i % good.size], 100 * i))
  heard.push(wren(recorder_at("poor", 10.0, clock_error_ms: 86_400_000), 0))
  expect merge(heard, usual).size == 200_000
}
