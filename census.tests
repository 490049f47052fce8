fn species_of(birds: [Bird]) -> List<Text> { birds.map(bird => copy bird.species()) }

test "a species can have a territory width of its own" {
  (a, b, c) = (in_oak("a", 0.0), in_oak("b", 80.0), in_oak("c", 160.0))
  cuckoos = [wren(a, 1000, 0.9), wren(b, 1200, 0.8), wren(c, 1430, 0.6)]
  heard = cuckoos.map(d => d.as_species("CUCKOO")) + [wren(a, 50_000), wren(c, 60_000)]
  tallied = tally(heard, usual)
  expect species_of(census(tallied, every_bird).counted) == ["CUCKOO", "CUCKOO", "WREN", "WREN"]

  wide = BirdSettings { ..every_bird, territory_width_m: 500 }
  birds = census(tallied, every_bird, Map.of_pairs([("CUCKOO", wide)]))
  expect species_of(birds.counted) == ["CUCKOO", "WREN", "WREN"]
}

test "a bird with too few calls for its species is doubtful" {
  a = in_oak("a", 0.0)
  tallied = tally(wrens(a, [1000, 11_000]) + [wren(a, 1500).as_species("ROBIN")], usual)
  strict = census(tallied, usual_birds)
  expect species_of(strict.counted) == ["WREN"] and species_of(strict.doubtful) == ["ROBIN"]

  lenient = census(tallied, usual_birds, Map.of_pairs([("ROBIN", every_bird), ("OWL", every_bird)]))
  expect species_of(lenient.counted) == ["WREN", "ROBIN"] and lenient.doubtful.is_empty()
}

test "a species' code has to match exactly for its own settings to apply" {
  tallied = tally([wren(in_oak("a", 0.0), 0)], usual)
  expect census(tallied, usual_birds, Map.of_pairs([("Wren", every_bird)])).counted.is_empty()
}

test "a tally with no calls has no birds" {
  birds = census_of([wren(in_oak("a", 0.0), 0, 0.1)], every_bird)
  expect birds.counted.is_empty() and birds.doubtful.is_empty()
}

test "a setting has to be within its limits" {
  expect TerritoryWidth.of(-1) is none and TerritoryWidth.of(-0.001) is none
  expect SongGapMs.of(-1) is none and LeastCalls.of(0) is none
  expect TerritoryWidth.of(0) is not none and SongGapMs.of(0) == 0 and LeastCalls.of(1) == 1
}
