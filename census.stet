// Groups a tally's calls into birds, and counts those that aren't doubtful.

part of chorus

pub type Census {
  // The birds that have at least their least calls, oldest first.
  pub readonly counted: List<Bird>,
  // The others, oldest first.
  pub readonly doubtful: List<Bird>,
  // The number of counted birds for each (site, species) that has any, in order of site and then
  // species.
  pub readonly counts: Map<(Text, Text), Int>,
}

// Estimates which birds made the calls. A species that's in `by_species` has the settings given
// there, and any other has the usual ones.
pub fn census(
  tally: Tally,
  usual: BirdSettings,
  by_species: Map<Name, BirdSettings> = Map(),
) -> Census {
  birds = group(tally.merged, usual, by_species)
  var counted = List<Bird>(), doubtful = List<Bird>()
  for bird in take birds {
    if bird.calls.size >= settings_for(bird.species(), usual, by_species).least_calls {
      counted.push(bird)
    } else {
      doubtful.push(bird)
    }
  }

  counts = count_in_order(counted.map(bird => (copy bird.site(), copy bird.species())))
  Census { counted, doubtful, counts }
}

// Returns the number of counted birds of a species at a site, which is 0 if there are none.
pub fn Census.count(self, site: Str, species: Str) -> Int {
  @counts.get((copy site, copy species)) else 0
}
