import random
import ./tests/helpers/builders {
  census_of, every_bird, in_ash, in_oak, recorder_at, usual, usual_birds, wren, wrens,
}
import ./tests/helpers/descriptions { call_times }
import ./tests/helpers/generators { Wander, with_fix }

test "a bird's posts are at most the territory width apart" {
  heard = wrens(in_oak("b", 100.0), [1000, 31_000])
    + wrens(in_oak("a", 0.0), [11_000])
    + wrens(in_ash("c", 200.0), [21_000, 41_000])

  exact = census_of(heard)
  expect call_times(exact.counted) == ["1000 11000 31000", "21000 41000"]
  expect exact.counted.map(bird => copy bird.site()) == ["oak", "ash"] and exact.doubtful.is_empty()

  narrow = census_of(heard, BirdSettings { ..usual_birds, territory_width_m: 99.999 })
  expect call_times(narrow.counted) == ["1000 31000", "21000 41000"]
  expect call_times(narrow.doubtful) == ["11000"]

  wide = census_of(heard, BirdSettings { ..usual_birds, territory_width_m: 200 })
  expect call_times(wide.counted) == ["1000 11000 21000 31000 41000"] and wide.doubtful.is_empty()
  expect wide.counted[0].site() == "oak" and wide.counted[0].posts() == ["a", "b", "c"]
}

test "posts exactly the width apart aren't further, wherever the origin is" {
  (west, east) = each((28.3, 128.3), (-50.0, 50.0), (524_200.3, 524_300.3))
  first = wren(in_oak("a", west), 0)
  expect census_of([first, wren(in_oak("b", east), 9000)], every_bird).counted.size == 1
  expect census_of([first, wren(in_oak("b", east + 0.001), 9000)], every_bird).counted.size == 2
}

test "calls less than the song gap apart are two birds, whatever the clock's error" {
  heard = wrens(in_oak("a", 0.0, 60_000), [1000, 2999, 11_000, 12_000, 13_000])
  expect call_times(census_of(heard).counted) == ["1000 11000 13000", "2999 12000"]
  expect call_times(census_of(heard, BirdSettings { ..usual_birds, song_gap_ms: 0 }).counted)
    == ["1000 2999 11000 12000 13000"]
}

test "a recorder that's neither call's post can part them, unless its detection was set aside" {
  b = in_oak("b", 50.0)
  heard = [wren(in_oak("a", 0.0), 1000), wren(in_oak("c", 100.0), 2000), wren(b, 1100, 0.6)]
  parted = census_of(heard + [wren(b, 2100, 0.6)], every_bird).counted
  expect call_times(parted) == ["1000", "2000"]
    and parted.map(bird => bird.posts()) == [["a"], ["c"]]

  joined = census_of(heard + [wren(b, 2100, 0.4)], every_bird).counted
  expect call_times(joined) == ["1000 2000"] and joined[0].posts() == ["a", "c"]
}

test "the song gap goes by each recorder's own times, and not by the calls'" {
  p = in_oak("p", 30.0, 60_000)
  heard = wrens(in_oak("a", 0.0), [1000, 5000]) + [wren(p, 4900, 0.6)]
  expect call_times(census_of(heard + [wren(p, 5500, 0.6)], every_bird).counted) == ["1000", "5000"]
  expect call_times(census_of(heard + [wren(p, 6900, 0.6)], every_bird).counted) == ["1000 5000"]
}

test "two recorders that share a name are one clock, but each has its own position" {
  first = wren(in_oak("a", 0.0), 0)
  (x, time_ms, birds) = each((50.0, 1999, 2), (50.0, 2000, 1), (101.0, 2000, 2))
  counted = census_of([first, wren(in_oak("a", x), time_ms)], every_bird).counted
  expect counted.size == birds and counted.all(bird => bird.posts() == ["a"])
}

test "extreme times, places and settings don't overflow" {
  (least, most) = (Int.min_value(), Int.max_value())
  heard = wrens(in_oak("a", 0.0), [least, least, -1, most - 1, most])
  (song_gap_ms, sizes) = each((0, "5"), (1, "4 1"), (2, "3 2"), (most, "3 2"))
  birds = census_of(heard, BirdSettings { ..every_bird, song_gap_ms }).counted
  expect birds.map(bird => "{bird.calls.size}").join(" ") == sizes

  widest = BirdSettings { ..every_bird, territory_width_m: Metres.units(most) }
  far = in_oak("far", each(1e17, F64.max_value()))
  expect call_times(
    census_of([wren(in_oak("a", 0.0), 0)] + wrens(far, [5000, 9000]), widest).counted
  ) == ["0", "5000 9000"]
}

// If each call were tried against all of a bird's calls, this would run out of time.
test "a bird that sang every call doesn't stall the census" {
  recorders = List.filled_by(each(1, 100), i => in_oak("r{i}", F64(i)))
  heard = List.filled_by(50_000, i => wren(recorders[i % recorders.size], 2000 * i))
  expect census_of(heard).counted.map(bird => bird.calls.size) == [50_000]
}

test "a GPS fix in each detection doesn't stall the census, and every fix counts" {
  var heard = List.filled_by(200_000, i => {
    wren(recorder_at("a", F64(i % 400) / 100.0, F64(i / 400 % 400) / 100.0, 10, "oak"), 6000 * i)
  })

  // (-96.1, 2) is 100.11 m from (3.99, 0).
  (last_x, calls, doubtful): (F64?, Int, Int) =
    each((none, 200_000, 0), (-95.9, 200_001, 0), (-96.1, 200_000, 1))
  if last_x is some(x) {
    heard.push(wren(recorder_at("a", x, 2.0, 10, "oak"), 1_200_000_000))
  }

  birds = census_of(heard)
  expect birds.counted.map(bird => bird.calls.size) == [calls] and birds.doubtful.size == doubtful
}

// Three recorders with GPS stand in a triangle, and take turns to hear a song.
fn wandering_triangle(
  side_m: F64,
  songs: Size,
  wander: Wander,
  step_m: F64,
  seed: u32,
) -> List<Detection> {
  var rng = random.new(seed)
  corners = [
    recorder_at("a", 0.0),
    recorder_at("b", side_m),
    recorder_at("c", side_m / 2.0, (side_m * 0.866).round()),
  ]
  List.filled_by(songs, i => {
    with_fix(wren(corners[i % 3], 6000 * i), wander, F64(i) / F64(songs), step_m, edit rng)
  })
}

// The territory width is 100 m.
type SideMetres = Int where 93 <= it <= 105

test "grouping agrees with a plain version, if GPS fixes wander across the territory's edge" (
  wander: Wander,
  side_m: SideMetres,
  is_coarse: Bool,
  seed: u32,
) {
  heard = wandering_triangle(F64(side_m), 150, wander, if is_coarse { 0.5 } else { 0.001 }, seed)
  calls = tally(heard, usual).merged
  expect_plain_birds(calls, usual_birds)
}

test "GPS fixes don't stall the census, however they wander and however near the territory's edge" {
  heard = wandering_triangle(each(10.0, 95.0, 100.0), 100_000, each(Wander.all), 1e-9, 1)
  birds = census_of(heard, every_bird).counted
  expect birds.sum(bird => bird.calls.size) == 100_000
}
