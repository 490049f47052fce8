// Gathers the calls of each bird.

part of chorus

pub type Bird {
  // Its calls, in the tally's order.
  pub readonly calls: List<MergedDetection>,
  // The position of its first call in the tally.
  started_at: Size,
} where calls.size > 0

pub fn Bird.species(self) -> Str { @calls[0].species() }

// Returns the names of its calls' posts, each once and in order of name.
pub fn Bird.posts(self) -> List<Name> {
  var names = @calls.map(call => call.post().name)
  names.sort()
  names.dedup()
  names
}

// Returns the site that has the most of its calls. A tie goes to the one whose name sorts first.
pub fn Bird.site(self) -> Str {
  var calls_at = Map<Text, Int>()
  for call in @calls { calls_at.increment(call.site()) }
  best = @calls.min_by(
    call => (-(calls_at.get(call.site()) else panic("it was counted")), call.site())
  ) else panic("a bird has a call")
  best.site()
}

// Returns the birds, oldest first.
fn group(
  calls: [MergedDetection],
  usual: BirdSettings,
  by_species: Map<Name, BirdSettings>,
) -> List<Bird> {
  var flocks = Map<Text, Flock>()
  for at, call in calls {
    species = call.species()
    edit flock = flocks.get_or_insert_by(species, () => Flock {
      settings: settings_for(species, usual, by_species),
    })

    flock.add(call, at)
  }

  var birds = List<Bird>()
  for (_, flock) in flocks.into_list() { birds.append(flock.birds) }
  birds.sort_by_int(bird => bird.started_at)
  birds
}

// The birds of one species, oldest first.
type Flock { settings: BirdSettings, birds: List<Bird> = [] }

fn Flock.add(edit self, call: MergedDetection, place_in_tally: Size) {
  match @birds.find_where(bird => not bird.has_rival(call, @settings)) {
    some(at) => @birds[at].calls.push(call)
    none => @birds.push(Bird { calls: [call], started_at: place_in_tally })
  }
}

fn Bird.has_rival(self, next: MergedDetection, settings: BirdSettings) -> Bool {
  @calls.any(call => {
    are_too_far_apart(call.post().position, next.post().position, settings)
      or call.detections.any(a => next.detections.any(b => {
        a.recorder.name == b.recorder.name and are_too_close(a.time_ms, b.time_ms, settings)
      }))
  })
}
