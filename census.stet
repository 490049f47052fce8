// Groups a tally's calls into birds, and keeps the doubtful ones apart.

part of chorus

pub type Census {
  // The birds that have at least their least calls, oldest first.
  pub readonly counted: List<Bird>,
  // The others, oldest first.
  pub readonly doubtful: List<Bird>,
}

// Estimates which birds made the calls. A species that's in `by_species` has the settings given
// there, and any other has the usual ones.
pub fn census(
  tally: Tally,
  usual: BirdSettings,
  by_species: Map<Name, BirdSettings> = Map(),
) -> Census {
  birds = group(tally.merged, usual, by_species)
  var counted = List<Bird>(), doubtful = List<Bird>()
  for bird in take birds {
    if bird.calls.size >= settings_for(bird.species(), usual, by_species).least_calls {
      counted.push(bird)
    } else {
      doubtful.push(bird)
    }
  }

  Census { counted, doubtful }
}
