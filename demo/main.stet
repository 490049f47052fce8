// Prints the calls and the counts of a survey folder, such as demo/survey.

import chorus
import grants

fn main() -> u8 {
  [folder] = Env.args() else {
    Log.line("usage: demo SURVEY_FOLDER")
    return 2
  }

  survey = chorus.load(grants.readable("{folder}"))
  settings = chorus.Settings { hearing_range_m: 100, confidence_floor: 0.5 }
  tally = chorus.tally(survey.detections, settings)

  for call in tally.merged {
    Console.print("{call.time_ms()} ms: {call.species()}, heard by {call.recorders().join(", ")}")
  }

  for (site, species), calls in tally.counts { Console.print("{site}: {calls} {species}") }
  Console.print(
    "{survey.detections.size.with_noun("detection", "detections")}, {tally.set_aside.size} set aside"
  )
  0
}
