// Prints the calls, the birds and their counts for a survey folder, such as demo/survey.

import chorus
import grants

fn main() -> u8 {
  [folder] = Env.args() else {
    Log.line("usage: demo SURVEY_FOLDER")
    return 2
  }

  survey = chorus.load(grants.readable("{folder}"))
  settings = chorus.Settings { hearing_range_m: 100, confidence_floor: 0.5 }
  tally = chorus.tally(survey.detections, settings)

  for call in tally.merged {
    Console.print("{call.time_ms()} ms: {call.species()}, heard by {call.recorders().join(", ")}")
  }

  for (site, species), calls in tally.counts { Console.print("{site}: {calls} {species}") }
  Console.print(
    "{survey.detections.size.with_noun("detection", "detections")}, {tally.set_aside.size} set aside"
  )

  usual = chorus.BirdSettings { territory_width_m: 100, song_gap_ms: 2000, least_calls: 2 }
  census = chorus.census(tally, usual)
  for bird in census.counted { Console.print("Bird: {described(bird)}") }
  for bird in census.doubtful { Console.print("Doubtful: {described(bird)}") }
  for (site, species), birds in census.counts {
    Console.print("{site}: {birds.with_noun("bird", "birds")} of {species}")
  }

  0
}

fn described(bird: chorus.Bird) -> Text {
  calls = bird.calls.size.with_noun("call", "calls")
  "{bird.species()} in {bird.site()}, {calls} from {bird.posts().join(", ")}"
}
