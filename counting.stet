// Sets aside the detections below the confidence floor, merges the rest and counts the calls.

part of chorus

pub type Tally {
  // The calls, in order of time and then of species.
  pub readonly merged: List<MergedDetection>,
  // The number of calls for each (site, species) that has any, in order of site and then species.
  pub readonly counts: Map<(Text, Text), Int>,
  // The detections below the confidence floor, in the order in which they were given.
  pub readonly set_aside: List<Detection>,
}
  claim every call in @merged { has_distinct_recorders(call) }

pub fn tally(detections: [Detection], settings: Settings) -> Tally {
  // No detection is lost, made up or used twice.
  claim identical(
    result.set_aside,
    detections.filter(d => d.confidence < settings.confidence_floor),
  )
  claim every detection: Detection {
    times_used(result.merged, detection)
      == if detection.confidence < settings.confidence_floor {
        0
      } else {
        detections.count_of(detection)
      }
  }

  // Two birds aren't passed off as one, and one call isn't counted twice.
  claim every call in result.merged { is_one_call(call, settings) }
  claim every call in result.merged { is_true_to_its_detections(call) }
  claim has_no_split_call(result.merged, settings)

  // Where there's a choice of calls, it's made as README.md says.
  claim joins_oldest_calls(result.merged, settings)

  // The counts are of those calls, so adding up the sites counts none of them twice.
  claim every site: Text {
    every species: Text {
      result.count(site, species)
        == result.merged.count(call => call.site() == site and call.species() == species)
    }
  }

  claim result.counts.values().sum() == result.merged.size

  // The results are in order, and a site has no entry for a species that it didn't hear.
  claim is_in_time_order(result.merged)
  claim result.counts.keys().strictly_sorted((a, b) => a < b)
  claim every _, calls in result.counts { calls >= 1 }

  // An invisible character never splits a count.
  claim every key in result.counts.keys() { is_all_visible(key) }

  // However calls are grouped, the total is never more than adding up the files would give, and a
  // species that was clearly heard is never missing from the counts.
  claim result.counts.values().sum()
    <= detections.count(d => d.confidence >= settings.confidence_floor)
  claim every heard in detections {
    if heard.confidence >= settings.confidence_floor {
      any call in result.merged { result.count(call.site(), heard.species) >= 1 }
    }
  }

  merged = merge(detections.filter(d => d.confidence >= settings.confidence_floor), settings)
  prove every heard in detections {
    if heard.confidence >= settings.confidence_floor {
      any call in merged { call.species() == heard.species }
    }
  } by {
    used_species_has_a_call(merged, heard, settings)
  }

  prove every call in merged {
    is_true_to_its_detections(call) and has_distinct_recorders(call)
  } by {
    one_call_is_true_to_its_detections(call, settings)
  }

  set_aside = detections.filter(d => d.confidence < settings.confidence_floor)
  counts = count_in_order(merged.map(call => count_key(call.site(), call.species())))
  Tally { counts, merged, set_aside }
}

// Returns the number of calls of a species at a site, which is 0 if there were none.
pub fn Tally.count(self, site: Str, species: Str) -> Int {
  @counts.get(count_key(site, species)) else 0
}

// What calls and birds are counted by. The public fields spell it out, as callers see it.
type SiteAndSpecies = (Text, Text)

fn count_key(site: Str, species: Str) -> SiteAndSpecies { (copy site, copy species) }

// Returns how often each key occurs, in order of site and then of species.
fn count_in_order(take keys: List<SiteAndSpecies>) -> Map<SiteAndSpecies, Int> {
  proved require every key in keys { is_all_visible(key) }
  claim every key: SiteAndSpecies { (result.get(key) else 0) == (old keys).count(k => k == key) }
  claim result.values().sum() == old keys.size
  claim result.keys().strictly_sorted((a, b) => a < b)
  claim every _, count in result { count >= 1 }
  claim every key in result.keys() { (old keys).has(key) and is_all_visible(key) }

  keys.sort()
  var counts = Map<SiteAndSpecies, Int>()
  for done, next in keys {
    invariant every key: SiteAndSpecies {
      (counts.get(key) else 0) == keys[..done].count(k => k == key)
    }

    invariant counts.keys().strictly_sorted((a, b) => a < b)
    invariant every key in counts.keys() {
      every later in keys[done..] { key <= later }
    }

    counts.increment(next)
  }

  counts
}

spec fn is_all_visible(key: SiteAndSpecies) -> Bool {
  (site, species) = key
  not has_invisible_char(site) and not has_invisible_char(species)
}
