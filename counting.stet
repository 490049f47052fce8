// Sets doubtful detections aside, merges the rest and counts the calls.

part of chorus

pub type Tally {
  // The calls, in order of time and then of species.
  pub readonly merged: List<MergedDetection>,
  // The number of calls for each (site, species) that has any, in order of site and then species.
  pub readonly counts: Map<(Text, Text), Int>,
  // The detections below the confidence floor, in the order in which they were given.
  pub readonly set_aside: List<Detection>,
}
  claim every call in @merged { has_distinct_recorders(call) }

pub fn tally(detections: [Detection], settings: Settings) -> Tally {
  // No detection is lost, made up or used twice.
  claim identical(
    result.set_aside,
    detections.filter(d => d.confidence < settings.confidence_floor),
  )
  claim every detection: Detection {
    times_used(result.merged, detection)
      == if detection.confidence < settings.confidence_floor {
        0
      } else {
        detections.count_of(detection)
      }
  }

  // Two birds aren't passed off as one, and one call isn't counted twice.
  claim every call in result.merged { is_one_call(call, settings) }
  claim every call in result.merged { is_true_to_its_detections(call) }
  claim has_no_split_call(result.merged, settings)

  // Where there's a choice of calls, it's made as README.md says.
  claim joins_oldest_calls(result.merged, settings)

  // The counts are of those calls, so adding up the sites counts none of them twice.
  claim every site: Text {
    every species: Text {
      result.count(site, species)
        == result.merged.count(call => call.site() == site and call.species() == species)
    }
  }

  claim result.counts.values().sum() == result.merged.size

  // The results are in order, and a site has no entry for a species that it didn't hear.
  claim is_in_time_order(result.merged)
  claim result.counts.keys().strictly_sorted((a, b) => a < b)
  claim every _, calls in result.counts { calls >= 1 }

  // An invisible character never splits a count.
  claim every key in result.counts.keys() {
    not has_invisible_char(key.0) and not has_invisible_char(key.1)
  }

  // However calls are grouped, the total is never more than adding up the files would give, and a
  // species that was clearly heard is never missing from the counts.
  claim result.counts.values().sum()
    <= detections.count(d => d.confidence >= settings.confidence_floor)
  claim every heard in detections {
    if heard.confidence >= settings.confidence_floor {
      any call in result.merged { result.count(call.site(), heard.species) >= 1 }
    }
  }

  merged = merge(detections.filter(d => d.confidence >= settings.confidence_floor), settings)
  prove every heard in detections {
    if heard.confidence >= settings.confidence_floor {
      any call in merged { call.species() == heard.species }
    }
  } by {
    used_species_has_a_call(merged, heard, settings)
  }

  prove every call in merged {
    is_true_to_its_detections(call) and has_distinct_recorders(call)
  } by {
    one_call_is_true_to_its_detections(call, settings)
  }

  set_aside = detections.filter(d => d.confidence < settings.confidence_floor)
  Tally { counts: count_calls(merged), merged, set_aside }
}

// Returns the number of calls of a species at a site, which is 0 if there were none.
pub fn Tally.count(self, site: Str, species: Str) -> Int {
  @counts.get((copy site, copy species)) else 0
}

// Returns the site that the call counts for, which is that of its most confident detection. A tie
// goes to the earlier one, and then to the recorder whose name sorts first.
pub fn MergedDetection.site(self) -> Str {
  claim any best in @detections {
    result == best.recorder.site and is_most_confident(best, self)
  }

  @post().site
}

// Returns the recorder that gives the call its site.
fn MergedDetection.post(self) -> read Recorder {
  claim any best in @detections { result == best.recorder and is_most_confident(best, self) }

  best = @detections.min_by(d => (-d.confidence, d.time_ms, d.recorder.name[..]))
    else panic("a call has a detection")
  best.recorder
}

fn count_calls(calls: [MergedDetection]) -> Map<(Text, Text), Int> {
  claim every key: (Text, Text) {
    (result.get(key) else 0)
      == calls.count(call => call.site() == key.0 and call.species() == key.1)
  }

  claim result.values().sum() == calls.size
  claim result.keys().strictly_sorted((a, b) => a < b)
  claim every _, count in result { count >= 1 }
  claim every key in result.keys() {
    not has_invisible_char(key.0) and not has_invisible_char(key.1)
  }

  keys: List<(Text, Text)> = calls.map(call => (copy call.site(), copy call.species()))

  prove every call in calls {
    not has_invisible_char(call.site()) and not has_invisible_char(call.species())
  }

  count_in_order(keys)
}

// Returns how often each (site, species) occurs, in order of site and then of species.
fn count_in_order(take keys: List<(Text, Text)>) -> Map<(Text, Text), Int> {
  claim every key: (Text, Text) { (result.get(key) else 0) == (old keys).count(k => k == key) }
  claim result.values().sum() == old keys.size
  claim result.keys().strictly_sorted((a, b) => a < b)
  claim every _, count in result { count >= 1 }
  claim every key in result.keys() { (old keys).has(key) }

  keys.sort()
  var counts = Map<(Text, Text), Int>()
  for done, next in keys {
    invariant every key: (Text, Text) {
      (counts.get(key) else 0) == keys[..done].count(k => k == key)
    }

    invariant counts.keys().strictly_sorted((a, b) => a < b)
    invariant every key in counts.keys() {
      every later in keys[done..] { key <= later }
    }

    counts.increment(next)
  }

  counts
}

pub spec fn is_most_confident(best: Detection, call: MergedDetection) -> Bool {
  every other in call.detections {
    other.confidence < best.confidence
      or (other.confidence == best.confidence
        and (best.time_ms, best.recorder.name) <= (other.time_ms, other.recorder.name))
  }
}
