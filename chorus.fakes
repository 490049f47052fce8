// Fake survey folders, for the tests of programs that use this package. A test that says
// `with chorus` gets a disk in memory that has them:
//
//     test "the wren is counted once" with chorus {
//       survey = chorus.load(grants.readable("surveys/pair"))
//       expect chorus.tally(survey.detections, chorus.fake_settings).count("copse", "WREN") == 1
//     }

import system { FakeDisk }

with Fs, Disk, FileInfo, FileControl = replaceable(fake_surveys())

// The counts in the comments below are for these settings.
pub const fake_settings = Settings { hearing_range_m: 100, confidence_floor: 0.5 }

pub const fake_bird_settings = BirdSettings {
  territory_width_m: 100,
  song_gap_ms: 2000,
  least_calls: 2,
}

// Returns a disk that has surveys/pair, surveys/line, surveys/two_sites and surveys/two_wrens.
pub fn fake_surveys() -> FakeDisk {
  var disk = FakeDisk.new()

  // Two recorders hear the same wren, and one is unsure of a robin. The copse has 1 WREN.
  write_fake_survey(edit disk, "surveys/pair", [
    ("a,copse,0,0,10", ["WREN,1000,0.9", "ROBIN,4000,0.2"]),
    ("b,copse,60,0,10", ["WREN,1120,0.7"]),
  ])

  // Each recorder overlaps the next, but the ends are out of range of each other. So a cuckoo that
  // all three hear is two calls, and the ride has 2 CUCKOO.
  write_fake_survey(edit disk, "surveys/line", [
    ("a,ride,0,0,10", ["CUCKOO,1000,0.9"]),
    ("b,ride,80,0,10", ["CUCKOO,1200,0.8"]),
    ("c,ride,160,0,10", ["CUCKOO,1430,0.6"]),
  ])

  // Both sites hear the first wren, which counts for oak, and d hears nothing. Ash has 1 ROBIN and
  // 1 WREN, and oak has 2 WREN. One detection is set aside.
  write_fake_survey(edit disk, "surveys/two_sites", [
    ("a,oak,0,0,5", ["WREN,1000,0.8", "WREN,6000,0.9"]),
    ("b,oak,50,0,5", ["WREN,950,0.95", "WREN,6100,0.6", "ROBIN,3100,0.3"]),
    ("c,ash,50,70,40", ["WREN,1150,0.55", "ROBIN,3000,0.9", "WREN,9000,0.85"]),
    ("d,ash,50,150,5", []),
  ])

  // Two wrens share the post a, and one answers the other within the song gap. The hedge has 6
  // calls of WREN by 2 birds, and a robin that's heard once is doubtful.
  write_fake_survey(edit disk, "surveys/two_wrens", [
    (
      "a,hedge,0,0,10",
      [
        "WREN,1000,0.9", "WREN,1800,0.8", "WREN,11000,0.9", "WREN,11900,0.8", "WREN,21000,0.9",
        "WREN,21700,0.8",
      ],
    ),
    ("b,hedge,60,0,10", ["WREN,1100,0.6", "WREN,11100,0.6", "ROBIN,15000,0.7"]),
  ])

  disk
}

// Adds a survey of your own to a fake disk. Each recorder is given as its row of recorders.csv,
// which is "recorder,site,x_m,y_m,clock_error_ms", and its rows of "species,time_ms,confidence".
pub fn write_fake_survey(edit disk: FakeDisk, folder: Str, recorders: [(Text, List<Text>)]) {
  var listing = "recorder,site,x_m,y_m,clock_error_ms\n"
  for (recorder, rows) in recorders {
    listing.add("{recorder}\n")

    // A test may give a bad row on purpose, and `load` then fails before it looks for this file.
    listed = csv.rows(csv.repair(recorder, ',', spaced_quotes), ',') catch _ { continue }
    name = (listed.first() else continue)[0].trim()
    disk.write_file("{folder}/{name}.csv", "species,time_ms,confidence\n{rows.join("\n")}\n")
  }

  disk.write_file("{folder}/recorders.csv", listing)
}
