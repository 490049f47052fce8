// Gathers the calls of each bird.

part of chorus

pub type Bird {
  // Its calls, in the tally's order.
  pub readonly calls: List<MergedDetection>,
  // The position of its first call in the tally.
  started_at: Size,
  // Where its posts stand, each once.
  territory: List<Position>,
} where calls.size > 0

pub fn Bird.species(self) -> Str { @calls[0].species() }

// Returns the names of its calls' posts, each once and in order of name.
pub fn Bird.posts(self) -> List<Name> {
  var names = @calls.map(call => call.post().name)
  names.sort()
  names.dedup()
  names
}

// Returns the site that has the most of its calls. A tie goes to the one whose name sorts first.
pub fn Bird.site(self) -> Str {
  var calls_at = Map<Text, Int>()
  for call in @calls { calls_at.increment(call.site()) }
  best = @calls.min_by(
    call => (-(calls_at.get(call.site()) else panic("it was counted")), call.site())
  ) else panic("a bird has a call")
  best.site()
}

// Returns the birds, oldest first.
fn group(
  calls: [MergedDetection],
  usual: BirdSettings,
  by_species: Map<Name, BirdSettings>,
) -> List<Bird> {
  var groupings = Map<Text, Grouping>()
  for at, call in calls {
    species = call.species()
    edit grouping = groupings.get_or_insert_by(species, () => Grouping {
      flock: Flock { settings: settings_for(species, usual, by_species) },
    })

    grouping.add(call, at)
  }

  var birds = List<Bird>()
  for (_, grouping) in groupings.into_list() { birds.append(grouping.flock.birds) }
  birds.sort_by_int(bird => bird.started_at)
  birds
}

// The work so far on one species.
type Grouping { flock: Flock, known: KnownRuns = KnownRuns {} }

fn Grouping.add(edit self, call: MergedDetection, place_in_tally: Size) {
  at = @flock.oldest_without_rival(call, edit @known)
  @flock.put(at, call, place_in_tally)
}

type Flock {
  settings: BirdSettings,
  // The birds of one species, oldest first.
  birds: List<Bird> = [],
  // Where each was first heard. This rules most birds out, and is much quicker to scan than they
  // are.
  first_posts: List<Position> = [],
  // The time of each of their detections, by bird, recorder and slot.
  times_ms: Map<(Size, Text, i128), Int> = Map(),
}

// Gives the call to a bird, which is a new one if `at` is the number of birds.
fn Flock.put(edit self, at: Size, call: MergedDetection, place_in_tally: Size) {
  post = call.post().position
  if at == @birds.size {
    @birds.push(Bird { calls: [call], started_at: place_in_tally, territory: [post] })
    @first_posts.push(post)
  } else {
    @birds[at].calls.push(call)
    @birds[at].territory.push_unique(post)
  }

  if @settings.song_gap_ms == 0 { return }
  for heard in call.detections {
    @times_ms[(at, heard.recorder.name, slot_of(heard.time_ms, @settings))] = heard.time_ms
  }
}

fn Flock.is_too_far(self, bird: Size, post: Position) -> Bool {
  if are_too_far_apart(@first_posts[bird], post, @settings) { return true }

  // Its own posts were measured against each other when they joined.
  territory = @birds[bird].territory
  not territory.has(post) and territory.any(own => are_too_far_apart(own, post, @settings))
}

// Returns a time less than the song gap from the detection's, if its recorder heard the bird then.
fn Flock.too_close_ms(self, bird: Size, heard: Detection) -> Int? {
  if @settings.song_gap_ms == 0 { return none }
  slot = slot_of(heard.time_ms, @settings)
  for nearby in [slot, slot - 1, slot + 1] {
    time_ms = @times_ms.get((bird, heard.recorder.name, nearby)) else continue
    if are_too_close(time_ms, heard.time_ms, @settings) { return time_ms }
  }

  none
}

// Time is cut into slots that are one song gap long, so a recorder hears a bird at most once in
// each.
fn slot_of(time_ms: Int, settings: BirdSettings) -> i128 {
  require settings.song_gap_ms > 0

  time_ms.floor_div(settings.song_gap_ms)
}
