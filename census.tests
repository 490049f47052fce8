import random
import ./tests/helpers/builders {
  as_species, census_of, every_bird, in_ash, in_oak, recorder_at, usual, usual_birds, wren, wrens,
}
import ./tests/helpers/descriptions { call_times, described_counts }
import ./tests/helpers/generators { Habits, Layout }
import ./tests/helpers/models { whole_mm }

fn species_of(birds: [Bird]) -> List<Text> { birds.map(bird => copy bird.species()) }

test "a bird counts at the site with the most of its calls, or else at the first by name" {
  (a, b) = (in_oak("a", 0.0), in_ash("b", 60.0))
  later = [wren(a, 11_000), wren(b, 11_100, 0.6), wren(a, 21_000, 0.6), wren(b, 21_100)]
  most = census_of([wren(a, 1000), wren(b, 1100, 0.6)] + later)
  expect call_times(most.counted) == ["1000 11000 21000"] and most.doubtful.is_empty()
  expect most.counted[0].posts() == ["a", "b"] and most.counted[0].site() == "oak"
  expect most.count("oak", "WREN") == 1 and most.count("ash", "WREN") == 0
  expect described_counts(most.counts) == ["oak WREN 1"]

  tied = census_of(later)
  expect tied.count("ash", "WREN") == 1 and tied.count("oak", "WREN") == 0
}

test "a species can have a territory width of its own" {
  (a, b, c) = (in_oak("a", 0.0), in_oak("b", 80.0), in_oak("c", 160.0))
  cuckoos = [wren(a, 1000, 0.9), wren(b, 1200, 0.8), wren(c, 1430, 0.6)]
  heard = cuckoos.map(d => as_species(d, "CUCKOO")) + [wren(a, 50_000), wren(c, 60_000)]
  tallied = tally(heard, usual)
  expect species_of(census(tallied, every_bird).counted) == ["CUCKOO", "CUCKOO", "WREN", "WREN"]
  expect described_counts(census(tallied, every_bird).counts) == ["oak CUCKOO 2", "oak WREN 2"]

  wide = BirdSettings { ..every_bird, territory_width_m: 500 }
  birds = census(tallied, every_bird, Map.of_pairs([("CUCKOO", wide)]))
  expect species_of(birds.counted) == ["CUCKOO", "WREN", "WREN"]
  expect described_counts(birds.counts) == ["oak CUCKOO 1", "oak WREN 2"]
}

test "a bird with too few calls for its species is doubtful" {
  a = in_oak("a", 0.0)
  tallied = tally(wrens(a, [1000, 11_000]) + [as_species(wren(a, 1500), "ROBIN")], usual)
  strict = census(tallied, usual_birds)
  expect species_of(strict.counted) == ["WREN"] and species_of(strict.doubtful) == ["ROBIN"]
  expect described_counts(strict.counts) == ["oak WREN 1"] and strict.count("oak", "ROBIN") == 0

  lenient = census(tallied, usual_birds, Map.of_pairs([("ROBIN", every_bird), ("OWL", every_bird)]))
  expect species_of(lenient.counted) == ["WREN", "ROBIN"] and lenient.doubtful.is_empty()
  expect described_counts(lenient.counts) == ["oak ROBIN 1", "oak WREN 1"]
}

test "a stray detection splits a bird if it comes first, and is doubtful if it comes last" {
  a = in_oak("a", 0.0)
  heard = wrens(in_oak("b", 60.0), [10_000, 30_000]) + wrens(in_oak("c", 120.0), [20_000, 40_000])
  alone = census_of(heard)
  expect call_times(alone.counted) == ["10000 20000 30000 40000"] and alone.doubtful.is_empty()

  early = census_of(heard + [wren(a, 0, 0.5)])
  expect call_times(early.counted) == ["0 10000 30000", "20000 40000"] and early.doubtful.is_empty()

  late = census_of(heard + [wren(a, 50_000, 0.5)])
  expect call_times(late.counted) == ["10000 20000 30000 40000"]
  expect call_times(late.doubtful) == ["50000"]
}

test "a species' code has to match exactly for its own settings to apply" {
  tallied = tally([wren(in_oak("a", 0.0), 0)], usual)
  expect census(tallied, usual_birds, Map.of_pairs([("Wren", every_bird)])).counted.is_empty()
}

test "a tally with no calls has no birds and no counts" {
  birds = census_of([wren(in_oak("a", 0.0), 0, 0.1)], every_bird)
  expect birds.counted.is_empty() and birds.doubtful.is_empty() and birds.counts.is_empty()
  expect birds.count("oak", "WREN") == 0
}

test "a setting has to be within its limits" {
  expect TerritoryWidth.of(-1) is none and TerritoryWidth.of(-0.001) is none
  expect SongGapMs.of(-1) is none and LeastCalls.of(0) is none
  expect TerritoryWidth.of(0) is not none and SongGapMs.of(0) == 0 and LeastCalls.of(1) == 1
}

test "a census agrees with a plain version, in any layout" (
  layout: Layout,
  wren_habits: Habits,
  robin_habits: Habits,
) {
  tallied = tally(layout.detections(), layout.settings())
  expect_plain_census(
    tallied,
    layout.bird_settings(wren_habits),
    layout.bird_settings(robin_habits),
  )
}

// Birds live on a grid, 400 m apart, and each has nine recorders of its own that are 60 m apart.
// One or two share a home, and a pair sing in turn. They sing from anywhere within 30 m of it each
// way, and a song carries 50 m.
fn simulated_wood(homes: Size, birds_per_home: Size, seed: u32) -> List<Detection> {
  var rng = random.new(seed), heard = List<Detection>()
  for home in 0..homes {
    (home_x, home_y) = (F64(home % 4 * 400), F64(home / 4 * 400))
    recorders = List.filled_by(9, i => {
      recorder_at("r{home}-{i}", home_x + F64(i % 3 * 60 - 60), home_y + F64(i / 3 * 60 - 60), 20)
    })

    for song in 0..40 {
      for bird in 0..birds_per_home {
        (x, y) = (home_x + 60.0 * rng.float() - 30.0, home_y + 60.0 * rng.float() - 30.0)
        sung_ms = 10_000 * song + 1000 * bird + rng.below(300)
        for recorder in recorders {
          metres = (recorder.position.x - x).hypot(recorder.position.y - y)
          if metres <= 50.0 {
            heard.push(wren(recorder, sung_ms + whole_mm(metres) / 343, 1.0 - metres / 100.0))
          }
        }
      }
    }

    // A false detection, between the homes.
    heard.push(wren(recorder_at("stray{home}", home_x + 200.0, home_y + 200.0), rng.below(400_000)))
  }

  heard
}

test "the birds in a simulated wood are counted, and its stray detections aren't" {
  (homes, birds_per_home) = (each(1, 16), each(1, 2))
  heard = simulated_wood(homes, birds_per_home, u32(each(0..3)))
  birds =
    census_of(heard, BirdSettings { territory_width_m: 140, song_gap_ms: 2000, least_calls: 15 })
  expect birds.count("wood", "WREN") == homes * birds_per_home and birds.doubtful.size == homes
}
