// These see only what a user's tests would.

import chorus
import grants
import system { FakeDisk }

with chorus

fn tally_of(folder: Path) -> chorus.Tally {
  chorus.tally(chorus.load(grants.readable(folder)).detections, chorus.fake_settings)
}

fn counts_in(folder: Path) -> List<Text> {
  tally_of(folder).counts.map(((site, species), calls) => "{site} {species} {calls}")
}

test "the pair hears one wren" {
  expect counts_in("surveys/pair") == ["copse WREN 1"]
  expect tally_of("surveys/pair").merged[0].recorders() == ["a", "b"]
  expect tally_of("surveys/pair").set_aside.map(detection => detection.species) == ["ROBIN"]
}

test "the ends of the line don't merge" {
  expect counts_in("surveys/line") == ["ride CUCKOO 2"]
  expect tally_of("surveys/line").merged.map(call => call.recorders().join("+")) == ["a+b", "c"]
}

test "one song along the line is two doubtful birds, or a counted one in a wide territory" {
  tally = tally_of("surveys/line")
  narrow = chorus.census(tally, chorus.fake_bird_settings)
  expect narrow.counted.is_empty() and narrow.doubtful.size == 2

  roaming = chorus.BirdSettings { ..chorus.fake_bird_settings, territory_width_m: 500 }
  wide = chorus.census(tally, roaming)
  expect wide.counted.map(bird => bird.posts()) == [["a", "c"]] and wide.doubtful.is_empty()
}

test "two sites share a wren, and count it once" {
  expect counts_in("surveys/two_sites") == ["ash ROBIN 1", "ash WREN 1", "oak WREN 2"]
  expect tally_of("surveys/two_sites").merged[0].recorders() == ["a", "b", "c"]
  expect tally_of("surveys/two_sites").set_aside.size == 1
}

test "two wrens share a post, and are told apart by the song gap" {
  tally = tally_of("surveys/two_wrens")
  census = chorus.census(tally, chorus.fake_bird_settings)
  expect tally.count("hedge", "WREN") == 6 and census.count("hedge", "WREN") == 2
  expect census.counted.map(bird => bird.posts()) == [["a"], ["a"]]
  expect census.counted.map(bird => bird.calls.map(call => call.time_ms()))
    == [[1000, 11_000, 21_000], [1800, 11_900, 21_700]]
  expect census.doubtful.map(bird => copy bird.species()) == ["ROBIN"]
}

fn own_disk(recorder: Text) -> FakeDisk {
  var disk = FakeDisk.new()
  chorus.write_fake_survey(edit disk, "mine", [(recorder, ["BITTERN,5,1"])])
  disk
}

test "a test can have a survey of its own"
    with Fs, Disk, FileInfo, FileControl = own_disk("n,fen,0,0,0") {
  expect counts_in("mine") == ["fen BITTERN 1"]
}

test "a fake recorder's name may be spaced or quoted, as in a real file"
    with Fs, Disk, FileInfo, FileControl =
      own_disk(each("n ,fen,0,0,0", "\"n\",fen,0,0,0", " \"n, 2\" ,fen,0,0,0")) {
  expect counts_in("mine") == ["fen BITTERN 1"]
}

test "a fake survey can have a bad row"
    with Fs, Disk, FileInfo, FileControl =
      own_disk(each("\"n,fen,0,0,0", ",fen,0,0,0", "n\u{0},fen,0,0,0")) {
  expect counts_in("mine") fails chorus.SurveyError { file: "recorders.csv", .. }
}
