// The tests of links are in tests/links.tests.

import ./tests/helpers/builders { usual }
import ./tests/helpers/folders {
  all_rows, detections_header, disk_with_survey, faint, give_files, is_one_wren_in, loaded, loud,
  may_be_damaged, recorders_header, refusal, rows_loaded, unreadable,
}
import ./tests/helpers/generators { Habits, Layout }

with Fs, Disk, FileInfo, FileControl = disk_with_survey()

// Files that are named after their recorders.

test "the files have to match the recorders, one for one" {
  Fs.write_file("survey/c.csv", detections_header)
  expect refusal() == "c.csv: recorders.csv has no recorder named c"

  io.rename("survey/c.csv", "survey/b.CSV")
  expect refusal() == "b.csv: recorder b already has a detection file"

  io.remove("survey/b.CSV")
  io.remove("survey/b.csv")
  expect refusal() == "recorders.csv: recorder b has no detection file, which would be b.csv"
}

test "an extension may be in capitals" {
  io.rename("survey/b.csv", "survey/b.CSV")
  expect rows_loaded() == all_rows
}

test "other files, hidden files and subfolders are left alone" {
  name = each("notes.txt", "csv", "a.wav", "._a.csv", "results/counts.csv")
  Fs.write_file("survey/{name}", [0xff, 0])
  expect rows_loaded() == all_rows
}

test "a subfolder that's named like a detection file is refused, since it may hold detections" {
  Fs.write_file("survey/c.csv/part1.csv", "{detections_header}WREN,1,1\n")
  expect refusal() == "c.csv: recorders.csv has no recorder named c"
}

test "a recorder whose file would be hidden, or would be the list itself, is refused" {
  name = each(".c", "recorders")
  Fs.write_file("survey/.c.csv", detections_header)
  Fs.write_file("survey/recorders.csv", "{recorders_header}a,x,0,0,0\nb,x,0,0,0\n{name},x,0,0,0\n")
  expect loaded() fails SurveyError { problem: :no_file(missing), .. } and missing == name
}

test "a recorder's name can't lead out of the folder" {
  Fs.write_file(
    "survey/recorders.csv",
    "{recorders_header}a,x,0,0,0\nb,x,0,0,0\n../outside,x,0,0,0\n",
  )
  expect loaded() fails SurveyError { problem: :no_file("../outside"), .. }
}

// Files that the column `file` gives.

test "a recorder that's given a file needs none named after it" {
  give_files("SMM0412.csv", each("", " \t", "\"\""), [("SMM0412.csv", loud), ("b.csv", faint)])
  expect is_one_wren_in("oak")
}

test "each card can have its own folder, whose other files are left alone" {
  give_files("card1/data.csv", "card2/data.csv", [
    ("card1/data.csv", loud),
    ("card1/summary.csv", "battery,low\n"),
    ("card2/data.csv", faint),
  ])
  expect is_one_wren_in("oak")
}

test "two recorders can be given each other's files" {
  give_files("b.csv", "a.csv", [("a.csv", loud), ("b.csv", faint)])
  expect is_one_wren_in("ash")
}

test "a given file can be called anything, and so can its folder" {
  path = each(
    "a.csv",
    "b.CSV",
    "LOG",
    ".hidden.csv",
    ".card/a",
    "card/recorders.csv",
    "card/b.csv",
    "card.csv/data.csv",
    "a.csv/data.csv",
    "..a/b..",
    "Forêt/5\u{202f}am",
    "card\\1.csv",
  )

  give_files(path, "", [(path, loud), ("b.csv", faint)])
  expect is_one_wren_in("oak")
}

test "a recorder that's given a file can have a name that no file could be named after" {
  name = each("recorders", ".c", "../outside")
  give_files("", "", [("log", loud)])
  Fs.write_file("survey/recorders.csv", "file,{recorders_header}log,{name},oak,0,0,0\n")
  expect rows_loaded() == ["{name} WREN 1000 0.9"]
}

test "spaces around a path are ignored, and the error for a bad row gives the path" {
  path = "may 1/card1/log.txt"
  cell = each(" {path} ", "\t{path}\t", " \"{path}\" ")
  give_files(cell, "", [(path, loud), ("b.csv", faint)])
  expect is_one_wren_in("oak")

  Fs.write_file("survey/{path}", "{loud}WREN,soon,0.9\n")
  expect refusal() == "may 1/card1/log.txt: time_ms: must be a whole number, on line 3"
}

test "only the list's column that's headed exactly `file` gives a file" {
  heading = each("File", "files", "file name")
  Fs.write_file(
    "survey/recorders.csv",
    "{heading},{recorders_header}b.csv,a,ash,0,0,0\na.csv,b,oak,1,1,0\n",
  )
  Fs.write_file("survey/b.csv", "file,{detections_header}dawn.wav,WREN,1000,1\n")
  expect rows_loaded() == all_rows
}

test "a column `recorder` in a detection file is ignored" {
  both = "recorder,{detections_header}a,WREN,1000,0.9\nb,WREN,1100,0.6\n"
  give_files("", "", [("a.csv", both), ("b.csv", detections_header)])
  expect tally(loaded().detections, usual).merged.map(call => call.recorders()) == [["a"], ["a"]]
}

// Given files that are refused.

test "a .csv file at the top that no recorder uses is still refused" {
  own = each("SMM0412.csv", "z/a.csv")
  (extra, message) = each(
    ("a.csv", "a.csv: recorder a already has a detection file"),
    ("SMM0413.csv", "SMM0413.csv: recorders.csv has no recorder named SMM0413"),
    ("old.csv/a.csv", "old.csv: recorders.csv has no recorder named old"),
  )

  give_files(own, "", [(own, loud), ("b.csv", faint), (extra, detections_header)])
  expect refusal() == message
}

test "two recorders can't share a file, since its rows would be counted twice" {
  (a_cell, b_cell) = each(("log", "log"), ("card/x.csv", " card/x.csv"), ("b.csv", ""))
  give_files(a_cell, b_cell, [(a_cell, loud)])
  expect refusal() == "{a_cell}: recorders a and b can't share a file"
}

test "a given file isn't also taken for the recorder that it's named after" {
  give_files("b.CSV", "", [("b.CSV", loud)])
  expect loaded() fails SurveyError { problem: :no_file("b"), .. }
}

test "the list itself isn't a detection file" {
  give_files("recorders.csv", "", [("b.csv", faint)])
  expect loaded() fails SurveyError { file: "recorders.csv", problem: :bad_cell(_) }
}

test "a given file that isn't there is refused, with its recorder and its path" {
  // There's no card1, or it's a folder or a file, or the path is a folder's. A file that's named
  // after the recorder doesn't stand in for it.
  other = each("notes.txt", "card1/data.csv", "card1", "card1/gone.csv/data.csv", "a.csv")
  give_files("card1/gone.csv", "", [("b.csv", faint), (other, loud)])
  expect refusal() == "card1/gone.csv: recorder a is given this file, but it isn't there"
}

test "a path can't lead out of the folder, or be a second way to write another" {
  path = each(
    "../outside.csv",
    "card/../../outside.csv",
    "/here/outside.csv",
    "./b.csv",
    "card/../b.csv",
    "card//x",
    "card/x/",
    ".",
  )

  give_files(path, "", [("b.csv", faint), ("card/x", loud)])
  expect refusal()
    == "{path}: recorder a needs a path from the survey folder, with no part that's empty, . or .."
}

test "a path can't have a zero byte, which would cut it short" {
  give_files("card/x\u{0}", "", [("b.csv", faint), ("card/x", loud)])
  expect refusal() == "recorders.csv: {may_be_damaged}, on line 2"
}

// Which error comes first.

test "a misspelled path is reported ahead of the file that it leaves unused" {
  give_files("SMM0421.csv", "", [("SMM0412.csv", loud), ("b.csv", faint)])
  expect loaded() fails SurveyError { file: "SMM0421.csv", problem: :missing_file("a") }
}

test "a file that can't be used is reported ahead of a bad row only if its path comes first" {
  give_files("", "", [("a.csv", unreadable), ("b.csv", faint), ("c.csv", faint)])
  expect refusal() == "a.csv: time_ms: must be a whole number, on line 2"

  Fs.write_file("survey/A.csv", faint)
  expect refusal() == "A.csv: recorders.csv has no recorder named A"
}

test "a shared file is reported ahead of a bad row only if it's given to both recorders" {
  give_files("b.csv", "b.csv", [("b.csv", unreadable)])
  expect refusal() == "b.csv: recorders a and b can't share a file"

  give_files("b.csv", "", [("b.csv", unreadable)])
  expect refusal() == "b.csv: time_ms: must be a whole number, on line 2"
}

// What a file is called makes no difference.

table Place | prefix: Str | suffix: Str {
  top       | ""          | ".csv"
  capitals  | ""          | ".CSV"
  hidden    | "."         | ""
  one_card  | "card/"     | ".csv"
  own_card  | ""          | ".csv/may 1/data"
}

// Returns the cell for each recorder that's given a file. Each file takes its name from one of
// those recorders, which is often not its own.
fn drawn_cells(names: [Name], places: [Place?], turn: u8) -> Map<Text, Text> {
  moved = List.filled_by(names.size, i => i).filter(i => places[i] is not none)
  var cells = Map<Text, Text>()
  for at, i in moved {
    place = places[i] else panic("it was moved")
    cells[names[i]] = "{place.prefix}{names[moved[(at + turn) % moved.size]]}{place.suffix}"
  }

  cells
}

test "detections give the same calls and birds, whatever their files are called" (
  layout: Layout,
  habits: Habits,
  places: [Place?; 8],
  turn: u8,
) {
  heard = layout.detections()
  recorders = Map.of(heard, d => (d.recorder.name, d.recorder))
  cells = drawn_cells(recorders.keys(), places, turn)
  var listing = "file,{recorders_header}", paths = Map<Text, Text>()
  for name, Recorder { site, position, clock_error_ms, .. } in recorders {
    listing.add(
      "{cells.get(name) else ""},{name},{site},{position.x},{position.y},{clock_error_ms}\n"
    )
    path = cells.get(name) else "{name}.csv"
    own = heard.filter(d => d.recorder.name == name)
    rows = own.map(d => "{d.species},{d.time_ms},{d.confidence}\n")
    Fs.write_file("drawn/{path}", detections_header + rows.join(""))
    paths[name] = path
  }

  Fs.write_file("drawn/recorders.csv", listing)
  survey = load(grants.readable("drawn"))
  expect survey.recorders == recorders.values()
  expect survey.detections == heard.sorted_by(d => copy (paths.get(d.recorder.name) else ""))

  actual = tally(survey.detections, layout.settings())
  expected = tally(heard, layout.settings())
  expect actual.merged == expected.merged and actual.counts == expected.counts
  birds = layout.bird_settings(habits)
  expect census(actual, birds) == census(expected, birds)
}
