// Gathers the calls of each bird.

part of chorus

pub type Bird {
  // Its calls, in the tally's order.
  pub readonly calls: List<MergedDetection>,
  // The position of its first call in the tally.
  started_at: Size,
} where calls.size > 0

pub fn Bird.species(self) -> Str {
  claim any call in @calls { call.species() == result }

  @calls[0].species()
}

// Returns the names of its calls' posts, each once and in order of name.
pub fn Bird.posts(self) -> List<Name> {
  claim every name in result {
    any call in @calls { call.post().name == name }
  }

  claim every call in @calls { result.has(call.post().name) }
  claim result.strictly_sorted((a, b) => a < b)

  var names = @calls.map(call => call.post().name)
  names.sort()
  names.dedup()
  names
}

// Returns the site that has the most of its calls. A tie goes to the one whose name sorts first.
pub fn Bird.site(self) -> Str {
  claim any call in @calls { call.site() == result }
  claim every other in @calls {
    calls_at(self, other.site()) < calls_at(self, result)
      or (calls_at(self, other.site()) == calls_at(self, result) and result <= other.site())
  }

  var by_site = Map<Text, Int>()
  for done, call in @calls {
    invariant every site: Text {
      (by_site.get(site) else 0) == @calls[..done].count(own => own.site() == site)
    }

    by_site.increment(call.site())
  }

  // This keeps the proof of the next line short.
  prove every site: Text { (by_site.get(site) else 0) >= 0 }
  best = @calls.min_by(call => (-(by_site.get(call.site()) else 0), call.site()))
    else panic("a bird has a call")
  best.site()
}

// Returns the birds, oldest first.
fn group(
  calls: [MergedDetection],
  usual: BirdSettings,
  by_species: Map<Name, BirdSettings>,
) -> List<Bird> {
  proved require every call in calls { has_distinct_recorders(call) }
  claim every call: MergedDetection { times_given(result, call) == calls.count_of(call) }
  claim every bird in result {
    is_one_bird(bird, settings_for(bird.species(), usual, by_species))
  }

  claim has_no_split_bird(result, usual, by_species)
  claim result.size <= calls.size

  var groupings = Map<Text, Grouping>()
  for at, next in calls {
    invariant every call: MergedDetection {
      groupings.values().sum(grouping => times_given(grouping.flock.birds, call))
        == calls[..at].count_of(call)
    }

    invariant groupings.values().sum(grouping => grouping.flock.birds.size) <= at
    invariant every species, grouping in groupings {
      grouping.flock.settings == settings_for(species, usual, by_species)
        and are_all_of(grouping.flock.birds, species)
    }

    species = next.species()
    edit grouping = groupings.get_or_insert_by(
      species,
      () => Grouping.new(settings_for(species, usual, by_species)),
    )
    grouping.add(next, at)
  }

  var birds = List<Bird>()
  finished = groupings.into_list()
  for done, (_, grouping) in finished {
    invariant every call: MergedDetection {
      times_given(birds, call)
        == finished[..done].sum(((_, earlier)) => times_given(earlier.flock.birds, call))
    }

    invariant every bird in birds {
      is_one_bird(bird, settings_for(bird.species(), usual, by_species))
    }

    invariant birds.size == finished[..done].sum(((_, earlier)) => earlier.flock.birds.size)

    // Adding a flock splits no bird, since none of the earlier birds is of its species.
    invariant has_no_split_bird(birds, usual, by_species)
    invariant every bird in birds {
      every (later_species, _) in finished[done..] { bird.species() != later_species }
    }

    birds.append(grouping.flock.birds)
  }

  birds.sort_by_int(bird => bird.started_at)
  birds
}

// The work so far on one species.
type Grouping { flock: Flock, store: RunStore, first_positions: FirstPositions }
  claim @flock.is_valid() and @store.is_true_of(@flock)
  claim every bird in @flock.birds { has_no_rivals(bird, @flock.settings) }
  claim are_all_apart(@flock.birds, @flock.settings)

fn Grouping.new(settings: BirdSettings) -> Grouping {
  Grouping { flock: Flock { settings }, store: RunStore {}, first_positions: Map() }
}

fn Grouping.add(edit self, next: MergedDetection, index_in_tally: Size) {
  proved require has_distinct_recorders(next)
  claim @flock.settings == old @flock.settings
  claim @flock.birds.size <= old @flock.birds.size + 1
  claim every call: MergedDetection {
    times_given(@flock.birds, call) == times_given(old @flock.birds, call) + [next].count_of(call)
  }

  claim every species: Text {
    if are_all_of(old @flock.birds, species) and next.species() == species {
      are_all_of(@flock.birds, species)
    }
  }

  at = @flock.oldest_without_rival(next, edit @store, edit @first_positions)
  spec before = @flock
  @flock.put(at, next, index_in_tally)
  proof putting_keeps_runs(before, @flock, at, next, @store)
  proof putting_keeps_rules(before.birds, @flock.birds, at, next, @flock.settings)
  proof putting_uses_call_once(before.birds, @flock.birds, at, next)
}

pub spec fn times_given(birds: [Bird], call: MergedDetection) -> Int {
  birds.sum(bird => bird.calls.count_of(call))
}

pub spec fn calls_at(bird: Bird, site: Str) -> Int { bird.calls.count(call => call.site() == site) }

pub spec fn is_one_bird(bird: Bird, settings: BirdSettings) -> Bool {
  (every call in bird.calls { call.species() == bird.species() }) and has_no_rivals(bird, settings)
}

pub spec fn has_no_rivals(bird: Bird, settings: BirdSettings) -> Bool {
  every i, a in bird.calls {
    every j, b in bird.calls { i == j or not are_rivals(a, b, settings) }
  }
}

// No two of the birds could be one.
pub spec fn has_no_split_bird(
  birds: [Bird],
  usual: BirdSettings,
  by_species: Map<Name, BirdSettings>,
) -> Bool {
  every i, a in birds {
    every j, b in birds {
      i == j
        or a.species() != b.species()
        or are_kept_apart(a, b, settings_for(a.species(), usual, by_species))
    }
  }
}

pub spec fn are_kept_apart(first: Bird, second: Bird, settings: BirdSettings) -> Bool {
  opaque

  any a in first.calls {
    any b in second.calls { are_rivals(a, b, settings) }
  }
}
