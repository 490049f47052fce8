// Groups a tally's calls into birds, and counts those that aren't doubtful.

part of chorus

pub type Census {
  // The birds that have at least their least calls, oldest first.
  pub readonly counted: List<Bird>,
  // The others, oldest first.
  pub readonly doubtful: List<Bird>,
  // The number of counted birds for each (site, species) that has any, in order of site and then
  // species.
  pub readonly counts: Map<(Text, Text), Int>,
}

// Estimates which birds made the calls. A species that's in `by_species` has the settings given
// there, and any other has the usual ones.
pub fn census(
  tally: Tally,
  usual: BirdSettings,
  by_species: Map<Name, BirdSettings> = Map(),
) -> Census {
  spec all = result.counted + result.doubtful

  // No call is lost, made up or given to two birds.
  claim every call: MergedDetection { times_given(all, call) == tally.merged.count_of(call) }

  // Two birds aren't passed off as one, and one bird isn't counted twice.
  claim every bird in all {
    is_one_bird(bird, settings_for(bird.species(), usual, by_species))
  }

  claim has_no_split_bird(all, usual, by_species)

  claim every bird in result.counted {
    bird.calls.size >= settings_for(bird.species(), usual, by_species).least_calls
  }

  claim every bird in result.doubtful {
    bird.calls.size < settings_for(bird.species(), usual, by_species).least_calls
  }

  // The counts are of the counted birds, so adding up the sites counts none of them twice.
  claim every site: Text {
    every species: Text {
      result.count(site, species)
        == result.counted.count(bird => bird.site() == site and bird.species() == species)
    }
  }

  claim result.counts.values().sum() == result.counted.size
  claim result.counts.keys().strictly_sorted((a, b) => a < b)
  claim every _, birds in result.counts { birds >= 1 }
  claim every key in result.counts.keys() { is_all_visible(key) }

  // However calls are grouped, there are never more birds than calls, and a species that called is
  // never missing from both lists.
  claim all.size <= tally.merged.size
  claim every call in tally.merged {
    any bird in all { bird.species() == call.species() }
  }

  birds = group(tally.merged, usual, by_species)
  var counted = List<Bird>(), doubtful = List<Bird>()
  spec grouped = birds
  for done, bird in take birds {
    invariant identical(
      counted,
      grouped[..done].filter(b => has_enough_calls(b, usual, by_species)),
    )
    invariant identical(
      doubtful,
      grouped[..done].filter(b => not has_enough_calls(b, usual, by_species)),
    )
    invariant is_permutation(counted + doubtful, grouped[..done])

    if has_enough_calls(bird, usual, by_species) { counted.push(bird) } else { doubtful.push(bird) }
  }

  prove every call in tally.merged {
    any bird in counted + doubtful { bird.species() == call.species() }
  } by {
    given_call_has_a_bird(counted + doubtful, call)
  }

  counts = count_in_order(counted.map(bird => count_key(bird.site(), bird.species())))
  Census { counts, counted, doubtful }
}

fn has_enough_calls(bird: Bird, usual: BirdSettings, by_species: Map<Name, BirdSettings>) -> Bool {
  bird.calls.size >= settings_for(bird.species(), usual, by_species).least_calls
}

// Returns the number of counted birds of a species at a site, which is 0 if there are none.
pub fn Census.count(self, site: Str, species: Str) -> Int {
  @counts.get(count_key(site, species)) else 0
}
