// Turns calls, birds and counts into short texts, which are easy to compare.

import chorus { Bird, MergedDetection }

// Describes each call by its detections, as in "a@0 b@40".
pub fn described_calls(calls: [MergedDetection]) -> List<Text> {
  calls.map(call => call.detections.map(d => "{d.recorder.name}@{d.time_ms}").sorted().join(" "))
}

// Describes each bird by the times of its calls, as in "1000 11000".
pub fn call_times(birds: [Bird]) -> List<Text> {
  birds.map(bird => bird.calls.map(call => "{call.time_ms()}").join(" "))
}

// Describes each count, as in "oak WREN 2".
pub fn described_counts(counts: Map<(Text, Text), Int>) -> List<Text> {
  counts.map(((site, species), count) => "{site} {species} {count}")
}
