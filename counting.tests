import ./tests/helpers/builders { recorder_at, usual, wren }
import ./tests/helpers/descriptions { described_calls, described_counts }
import ./tests/helpers/generators { Layout, Species, Station }
import ./tests/helpers/models { plain_post, plainly_merged }

test "a detection below the floor is set aside, and one exactly at it is kept" {
  a = recorder_at("a", 0.0)
  b = recorder_at("b", 10.0)
  tallied = tally([wren(a, 9000, 0.499), wren(a, 0, 0.5), wren(b, 0, 0.1)], usual)
  expect described_calls(tallied.merged) == ["a@0"]
  expect tallied.set_aside == [wren(a, 9000, 0.499), wren(b, 0, 0.1)]
  expect tallied.count("wood", "WREN") == 1
}

test "an empty survey has no counts" {
  tallied = tally([], usual)
  expect tallied.merged.is_empty() and tallied.counts.is_empty() and tallied.set_aside.is_empty()
  expect tallied.count("wood", "WREN") == 0
}

test "counts are in order of site, and then of species" {
  oak = recorder_at("a", 0.0, site: "oak")
  ash = recorder_at("b", 500.0, site: "ash")
  robin = Detection { ..wren(oak, 5000), species: "ROBIN" }
  counts = tally([wren(oak, 0), wren(oak, 2000), robin, wren(ash, 7000)], usual).counts
  expect described_counts(counts) == ["ash WREN 1", "oak ROBIN 1", "oak WREN 2"]
}

test "a call that two sites heard counts at just one" {
  a = recorder_at("a", 0.0, site: "oak")
  b = recorder_at("b", 50.0, clock_error_ms: 100, site: "ash")
  (at_a, at_b, site) = each(
    (wren(a, 0, 0.7), wren(b, 90, 0.8), "ash"),  // the more confident
    (wren(a, 0, 0.8), wren(b, 90, 0.8), "oak"),  // then the earlier
    (wren(a, 90, 0.8), wren(b, 0, 0.8), "ash"),
    (wren(a, 0, 0.8), wren(b, 0, 0.8), "oak"),  // then the first by name
  )

  tallied = tally([at_a, at_b], usual)
  expect tallied.counts.size == 1 and tallied.count(site, "WREN") == 1
}

// However the detections are grouped, these bounds follow from what the recorders heard.
test "a species' total is between its busiest recorder's and the plain sum" (layout: Layout) {
  tallied = tally(layout.detections(), layout.settings())
  for bird in Species.all {
    kept = layout.hearings.filter(heard => heard.bird == bird and heard.quarters >= layout.floor)
    total = ["east", "west", "north"].sum(site => tallied.count(site, bird.name))
    expect total <= kept.size
    expect Station.all.all(station => total >= kept.count(heard => heard.station == station))
  }
}

test "a tally agrees with a plain version, in any layout" (layout: Layout) {
  (heard, settings) = (layout.detections(), layout.settings())
  var kept = List<Detection>(), set_aside = List<Detection>()
  for at, hearing in layout.hearings {
    if hearing.quarters >= layout.floor { kept.push(heard[at]) } else { set_aside.push(heard[at]) }
  }

  calls = plainly_merged(kept, settings)
  var counts = List<(Text, Text, Int)>()
  for site in ["east", "north", "west"] {
    for species in ["robin", "wren"] {
      count = calls.count(call => plain_post(call).site == site and call[0].species == species)
      if count > 0 { counts.push((site, species, count)) }
    }
  }

  tallied = tally(heard, settings)
  expect detections_in(tallied.merged) == calls and tallied.set_aside == set_aside
  expect tallied.counts.map(((site, species), count) => (site, species, count)) == counts
}
