import ./tests/helpers/builders { recorder_at, usual, usual_birds, wren }
import ./tests/helpers/descriptions { call_times }
import ./tests/helpers/folders {
  all_rows, detections_header, disk_with_survey, faint, give_files, keep_only_a, loaded, loud,
  recorders_header, refusal, rows_loaded,
}

with Fs, Disk, FileInfo, FileControl = disk_with_survey()

// What a survey holds.

test "every row of every file is loaded, with its recorder, and nothing is written" {
  changes_before = Fs.changes_tried
  survey = loaded()
  expect survey.recorders
    == [recorder_at("b", 68.6, -2.0, 25, "oak"), recorder_at("a", 0.0, 0.0, 10, "ash")]
  expect survey.detections[2] == wren(survey.recorders[0], 1000, 1.0)
  expect rows_loaded() == all_rows
  expect Fs.changes_tried == changes_before
}

test "no row is dropped or changed for being repeated, early, doubtful or oddly named" {
  rows: List<Text> = [
    "WREN,7,0.5",
    "WREN,7,0.5",
    "WREN,-7,0.5",
    "WREN,0,0",
    "wren,-9223372036854775808,1",
    "#WREN,9223372036854775807,0.30000000000000004",
    "species,9007199254740993,0.001",
  ]

  // The same rows in another file are another recorder's.
  for name in ["a", "b"] {
    Fs.write_file("survey/{name}.csv", "{detections_header}{rows.join("\n")}")
  }

  expect rows_loaded()
    == ["a", "b"].flat_map(name => rows.map(row => "{name} {row.replace(",", " ")}"))
}

test "rows that are in a file twice double the calls and the birds" {
  rows = "WREN,1000,0.9\nWREN,9000,0.9\n"
  keep_only_a(detections_header + rows + rows)
  tallied = tally(loaded().detections, usual)
  expect tallied.merged.size == 4
  expect call_times(census(tallied, usual_birds).counted) == ["1000 9000", "1000 9000"]
}

test "a long file is loaded to its end" {
  rows = List.filled_by(5000, i => "WREN,{i},1\n")
  Fs.write_file("survey/b.csv", "{detections_header}{rows.join("")}")
  expect loaded().detections[2..].map(d => d.time_ms) == List.filled_by(5000, i => i)
}

test "a recorder that heard nothing has just a header" {
  Fs.write_file("survey/b.csv", detections_header)
  expect loaded().recorders.size == 2 and rows_loaded() == all_rows[..2]
}

test "detections are in order of their file's path, and recorders in the order of the list" {
  (later, earlier) =
    each(("z.csv", "card2/data.csv"), ("card1/a.csv", "card1.csv"), ("card2/a.csv", "card10/a.csv"))

  give_files(later, earlier, [(later, loud), (earlier, faint)])
  expect loaded().recorders.map(recorder => recorder.name) == ["a", "b"]
  expect rows_loaded() == ["b WREN 1100 0.6", "a WREN 1000 0.9"]
}

// Any survey, written in any style.

// Names that differ only in case, that sort differently with .csv after them, or that look like
// something else.
table Label | text: Name {
  plain     | "r1"
  capital   | "R1"
  dashed    | "r1-b"
  dotted    | "r1.csv"
  number    | "007"
  heading   | "species"
  comment   | "#1"
  quoted    | "say \"hi\", twice"
  accented  | "Grünfink  2"
}

type Repeats = Int where 1 <= it <= 3
type DrawnRow { species: Label, time_ms: Int, confidence: Confidence, repeats: Repeats }
type DrawnRows = List<DrawnRow> where it.size <= 12

type DrawnFile {
  site: Label,
  x: Coordinate,
  y: Coordinate,
  clock_error_ms: ClockErrorMs,
  rows: DrawnRows,
}

table Padding | text: Str {
  bare        | ""
  space       | " "
  mixed       | " \t "
}

// The ways of writing a file that README.md says make no difference.
type Style {
  before_cell: Padding,
  after_cell: Padding,
  quotes_every_cell: Bool,
  has_extra_column: Bool,
  first_column: u8,
  is_crlf: Bool,
}

fn Style.cell(self, text: Str) -> Text {
  is_quoted = @quotes_every_cell or text.has('"') or text.has(',')
  cell = if is_quoted { "\"{text.replace("\"", "\"\"")}\"" } else { copy text }
  "{@before_cell.text}{cell}{@after_cell.text}"
}

fn Style.line(self, take cells: List<Text>) -> Text {
  if @has_extra_column { cells.push("a note, on one line") }
  line = List.filled_by(cells.size, i => @cell(cells[(i + @first_column) % cells.size])).join(",")
  line + if @is_crlf { "\r\n" } else { "\n" }
}

test "any survey loads just as it was written" (files: Map<Label, DrawnFile>, style: Style) {
  var listing = style.line(["recorder", "site", "x_m", "y_m", "clock_error_ms"])
  var written = Survey { recorders: [], detections: [] }
  for name, file in files {
    listing.add(style.line([
      name.text,
      file.site.text,
      "{file.x}",
      "{file.y}",
      "{file.clock_error_ms}",
    ]))
    recorder = recorder_at(name.text, file.x, file.y, file.clock_error_ms, file.site.text)
    written.recorders.push(recorder)

    var text = style.line(["species", "time_ms", "confidence"])
    for DrawnRow { species, time_ms, confidence, repeats } in file.rows {
      for _ in 0..repeats {
        text.add(style.line([species.text, "{time_ms}", "{confidence}"]))
        written.detections.push(Detection { recorder, species: species.text, time_ms, confidence })
      }
    }

    Fs.write_file("drawn/{name.text}.csv", text)
  }

  Fs.write_file("drawn/recorders.csv", listing)
  written.detections.sort_by(d => "{d.recorder.name}.csv")
  expect load(grants.readable("drawn")) == written
}

// Bad rows.

test "a recorder can't be listed twice" {
  Fs.write_file("survey/recorders.csv", "{recorders_header}a,ash,0,0,0\nb,oak,1,1,0\na,elm,5,5,0\n")
  expect refusal() == "recorders.csv: recorder a is listed twice"
}

test "a bad detection is refused, with its line and column" {
  (row, column) = each(
    (" ,5,0.5", "species"),
    ("\u{a0},5,0.5", "species"),
    ("WREN,5.5,0.5", "time_ms"),
    ("WREN,,0.5", "time_ms"),
    ("WREN,9223372036854775808,0.5", "time_ms"),
    ("WREN,5,85", "confidence"),
    ("WREN,5,-0.1", "confidence"),
    ("WREN,5,NaN", "confidence"),
  )

  Fs.write_file("survey/b.csv", "{detections_header}WREN,1,1\n{row}\n")
  expect loaded() fails SurveyError { file: "b.csv", problem: :bad_cell(error) }
    and error.line == 3
    and error.column == column
}

test "a bad recorder is refused, with its line and column" {
  (row, column) = each(
    (",oak,0,0,0", "recorder"),
    ("b,,0,0,0", "site"),
    ("b,\u{a0},0,0,0", "site"),
    ("b,oak,inf,0,0", "x_m"),
    ("b,oak,1e999,0,0", "x_m"),
    ("b,oak,0,NaN,0", "y_m"),
    ("b,oak,0,0,-40", "clock_error_ms"),
  )

  Fs.write_file("survey/recorders.csv", "{recorders_header}a,ash,0,0,0\n{row}\n")
  expect loaded() fails SurveyError { file: "recorders.csv", problem: :bad_cell(error) }
    and error.line == 3
    and error.column == column
}

// The folder and its disk.

test "a handle for just the survey's files is enough" {
  give_files("card/x", "", [("card/x", loud), ("b.csv", faint)])
  folder = grants.readable_files("survey", ["recorders.csv", "b.csv", "card/x"], 1000)
  expect load(folder) == loaded()
}

test "a folder with no recorders.csv isn't taken for an empty survey" {
  Fs.write_file("other/notes.txt", "")
  expect load(grants.readable("other")) fails io.Error { reason: :missing, .. }
}

test "a file that can't be read fails the whole survey" {
  Fs.denied = [each("survey/recorders.csv", "survey/b.csv")]
  expect loaded() fails io.Error { reason: :denied, .. }
}

test "a given file that can't be read isn't said to be missing" {
  give_files("card/x", "", [("card/x", loud), ("b.csv", faint)])
  Fs.denied = ["survey/card/x"]
  expect loaded() fails io.Error { reason: :denied, .. }
}

test "a failing disk gives the whole survey or an error" {
  simulate(() => {
    rows = rows_loaded() catch io.Error(_) { return }
    expect rows == all_rows
  })
}

test "a failing disk gives all of the given files or an error" {
  give_files("card/x", "", [("card/x", loud), ("b.csv", faint)])
  simulate(() => {
    rows = rows_loaded() catch io.Error(_) { return }
    expect rows == ["b WREN 1100 0.6", "a WREN 1000 0.9"]
  })
}
