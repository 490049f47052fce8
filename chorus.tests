// Compares the package with its plain versions, for the tests of any part. The other helpers need
// only public names, and are in tests/helpers.

import ./tests/helpers/descriptions { described_counts }
import ./tests/helpers/models { PlainBird, PlainCall, plain_birds }

fn detections_in(calls: [MergedDetection]) -> List<PlainCall> { calls.map(call => call.detections) }

fn Bird.plain(self) -> PlainBird {
  PlainBird { species: @species(), calls: @calls, posts: @posts(), site: @site() }
}

fn expect_plain_birds(calls: [MergedDetection], settings: BirdSettings) {
  expect group(calls, settings, Map()).map(bird => bird.plain())
    == plain_birds(calls, _ => settings)
}

fn expect_plain_census(tallied: Tally, for_wrens: BirdSettings, for_robins: BirdSettings) {
  birds =
    plain_birds(tallied.merged, species => if species == "robin" { for_robins } else { for_wrens })
  var counted = List<PlainBird>(), doubtful = List<PlainBird>()
  for bird in birds {
    least = if bird.species == "robin" { for_robins.least_calls } else { for_wrens.least_calls }
    if bird.calls.size < least { doubtful.push(bird) } else { counted.push(bird) }
  }

  var counts = List<Text>()
  for site in ["east", "north", "west"] {
    for species in ["robin", "wren"] {
      count = counted.count(bird => bird.site == site and bird.species == species)
      if count > 0 { counts.push("{site} {species} {count}") }
    }
  }

  actual = census(tallied, for_wrens, Map.of_pairs([("robin", for_robins)]))
  expect actual.counted.map(bird => bird.plain()) == counted
  expect actual.doubtful.map(bird => bird.plain()) == doubtful
  expect described_counts(actual.counts) == counts
}
