import file_details
import system { FakeDisk }
import ./tests/helpers/builders { recorder_at, usual, usual_birds, wren }
import ./tests/helpers/descriptions { call_times }
import ./tests/helpers/generators { Habits, Layout }

const recorders_header = "recorder,site,x_m,y_m,clock_error_ms\n"
const detections_header = "species,time_ms,confidence\n"

fn disk_with_survey() -> FakeDisk {
  var disk = FakeDisk.new()
  disk.write_file("survey/recorders.csv", "{recorders_header}b,oak,68.6,-2,25\na,ash,0,0,10\n")
  disk.write_file("survey/a.csv", "{detections_header}WREN,900,0.9\nROBIN,100,0.25\n")
  disk.write_file("survey/b.csv", "{detections_header}WREN,1000,1\n")
  disk.write_file("outside.csv", "{detections_header}DODO,0,1\n")
  disk
}

with Fs, Disk, FileInfo, FileControl = disk_with_survey()

fn loaded() -> Survey { load(grants.readable("survey")) }

fn rows_loaded() -> List<Text> {
  loaded().detections.map(d => "{d.recorder.name} {d.species} {d.time_ms} {d.confidence}")
}

fn refusal() -> Text {
  _ = loaded() catch error { return "{error}" }
  "it loaded"
}

const all_rows: List<Text> = ["a WREN 900 0.9", "a ROBIN 100 0.25", "b WREN 1000 1"]

test "every row of every file is loaded, with its recorder, and nothing is written" {
  changes_before = Fs.changes_tried
  survey = loaded()
  expect survey.recorders
    == [recorder_at("b", 68.6, -2.0, 25, "oak"), recorder_at("a", 0.0, 0.0, 10, "ash")]
  expect survey.detections[2] == wren(survey.recorders[0], 1000, 1.0)
  expect rows_loaded() == all_rows
  expect Fs.changes_tried == changes_before
}

test "no row is dropped or changed for being repeated, early, doubtful or oddly named" {
  rows: List<Text> = [
    "WREN,7,0.5",
    "WREN,7,0.5",
    "WREN,-7,0.5",
    "WREN,0,0",
    "wren,-9223372036854775808,1",
    "#WREN,9223372036854775807,0.30000000000000004",
    "species,9007199254740993,0.001",
  ]

  // The same rows in another file are another recorder's.
  for name in ["a", "b"] {
    Fs.write_file("survey/{name}.csv", "{detections_header}{rows.join("\n")}")
  }

  expect rows_loaded()
    == ["a", "b"].flat_map(name => rows.map(row => "{name} {row.replace(",", " ")}"))
}

test "rows that are in a file twice double the calls and the birds" {
  rows = "WREN,1000,0.9\nWREN,9000,0.9\n"
  give_files("", "", [("a.csv", detections_header + rows + rows), ("b.csv", detections_header)])
  tallied = tally(loaded().detections, usual)
  expect tallied.merged.size == 4
  expect call_times(census(tallied, usual_birds).counted) == ["1000 9000", "1000 9000"]
}

test "a long file is loaded to its end" {
  rows = List.filled_by(5000, i => "WREN,{i},1\n")
  Fs.write_file("survey/b.csv", "{detections_header}{rows.join("")}")
  expect loaded().detections[2..].map(d => d.time_ms) == List.filled_by(5000, i => i)
}

// Names that differ only in case, that sort differently with .csv after them, or that look like
// something else.
table Label | text: Name {
  plain     | "r1"
  capital   | "R1"
  dashed    | "r1-b"
  dotted    | "r1.csv"
  number    | "007"
  heading   | "species"
  comment   | "#1"
  quoted    | "say \"hi\", twice"
  accented  | "Grünfink  2"
}

type Repeats = Int where 1 <= it <= 3
type DrawnRow { species: Label, time_ms: Int, confidence: Confidence, repeats: Repeats }
type DrawnRows = List<DrawnRow> where it.size <= 12

type DrawnFile {
  site: Label,
  x: Coordinate,
  y: Coordinate,
  clock_error_ms: ClockErrorMs,
  rows: DrawnRows,
}

table Padding | text: Str {
  bare        | ""
  space       | " "
  mixed       | " \t "
}

// The ways of writing a file that README.md says make no difference.
type Style {
  before_cell: Padding,
  after_cell: Padding,
  quotes_every_cell: Bool,
  has_extra_column: Bool,
  first_column: u8,
  is_crlf: Bool,
}

fn Style.cell(self, text: Str) -> Text {
  is_quoted = @quotes_every_cell or text.has('"') or text.has(',')
  cell = if is_quoted { "\"{text.replace("\"", "\"\"")}\"" } else { copy text }
  "{@before_cell.text}{cell}{@after_cell.text}"
}

fn Style.line(self, take cells: List<Text>) -> Text {
  if @has_extra_column { cells.push("a note, on one line") }
  line = List.filled_by(cells.size, i => @cell(cells[(i + @first_column) % cells.size])).join(",")
  line + if @is_crlf { "\r\n" } else { "\n" }
}

test "any survey loads just as it was written" (files: Map<Label, DrawnFile>, style: Style) {
  var listing = style.line(["recorder", "site", "x_m", "y_m", "clock_error_ms"])
  var written = Survey { recorders: [], detections: [] }
  for name, file in files {
    listing.add(style.line([
      name.text,
      file.site.text,
      "{file.x}",
      "{file.y}",
      "{file.clock_error_ms}",
    ]))
    recorder = recorder_at(name.text, file.x, file.y, file.clock_error_ms, file.site.text)
    written.recorders.push(recorder)

    var text = style.line(["species", "time_ms", "confidence"])
    for DrawnRow { species, time_ms, confidence, repeats } in file.rows {
      for _ in 0..repeats {
        text.add(style.line([species.text, "{time_ms}", "{confidence}"]))
        written.detections.push(Detection { recorder, species: species.text, time_ms, confidence })
      }
    }

    Fs.write_file("drawn/{name.text}.csv", text)
  }

  Fs.write_file("drawn/recorders.csv", listing)
  written.detections.sort_by(d => "{d.recorder.name}.csv")
  expect load(grants.readable("drawn")) == written
}

test "a spreadsheet's file loads, whatever its columns' order" {
  Fs.write_file(
    "survey/b.csv",
    "\u{feff}confidence, note, species, time_ms\r\n1,\"loud, close\", WREN , 1000\r\n,,,\r\n\r\n",
  )
  expect rows_loaded() == all_rows
}

test "spaces around a quoted cell are ignored" {
  Fs.write_file(
    "survey/recorders.csv",
    "{recorders_header}a,ash,0,0,0\nb, \"Oak, north\" , 1, 1, 0\n",
  )
  expect loaded().recorders[1].site == "Oak, north"
}

test "a recorder that heard nothing has just a header" {
  Fs.write_file("survey/b.csv", detections_header)
  expect loaded().recorders.size == 2 and rows_loaded() == all_rows[..2]
}

test "other files, hidden files and subfolders are left alone" {
  name = each("notes.txt", "csv", "a.wav", "._a.csv", "results/counts.csv")
  Fs.write_file("survey/{name}", [0xff, 0])
  expect rows_loaded() == all_rows
}

test "a subfolder that's named like a detection file is refused, since it may hold detections" {
  Fs.write_file("survey/c.csv/part1.csv", "{detections_header}WREN,1,1\n")
  expect refusal() == "c.csv: recorders.csv has no recorder named c"
}

test "an extension may be in capitals" {
  io.rename("survey/b.csv", "survey/b.CSV")
  expect rows_loaded() == all_rows
}

test "the files have to match the recorders, one for one" {
  Fs.write_file("survey/c.csv", detections_header)
  expect refusal() == "c.csv: recorders.csv has no recorder named c"

  io.rename("survey/c.csv", "survey/b.CSV")
  expect refusal() == "b.csv: recorder b already has a detection file"

  io.remove("survey/b.CSV")
  io.remove("survey/b.csv")
  expect refusal() == "recorders.csv: recorder b has no detection file, which would be b.csv"
}

test "a recorder whose file would be hidden, or would be the list itself, is refused" {
  name = each(".c", "recorders")
  Fs.write_file("survey/.c.csv", detections_header)
  Fs.write_file("survey/recorders.csv", "{recorders_header}a,x,0,0,0\nb,x,0,0,0\n{name},x,0,0,0\n")
  expect loaded() fails SurveyError { problem: :no_file(missing), .. } and missing == name
}

test "a recorder can't be listed twice" {
  Fs.write_file("survey/recorders.csv", "{recorders_header}a,ash,0,0,0\nb,oak,1,1,0\na,elm,5,5,0\n")
  expect refusal() == "recorders.csv: recorder a is listed twice"
}

test "a bad detection is refused, with its line and column" {
  (row, column) = each(
    (" ,5,0.5", "species"),
    ("\u{a0},5,0.5", "species"),
    ("WREN,5.5,0.5", "time_ms"),
    ("WREN,,0.5", "time_ms"),
    ("WREN,9223372036854775808,0.5", "time_ms"),
    ("WREN,5,85", "confidence"),
    ("WREN,5,-0.1", "confidence"),
    ("WREN,5,NaN", "confidence"),
  )

  Fs.write_file("survey/b.csv", "{detections_header}WREN,1,1\n{row}\n")
  expect loaded() fails SurveyError { file: "b.csv", problem: :bad_cell(error) }
    and error.line == 3
    and error.column == column
}

test "a bad recorder is refused, with its line and column" {
  (row, column) = each(
    (",oak,0,0,0", "recorder"),
    ("b,,0,0,0", "site"),
    ("b,\u{a0},0,0,0", "site"),
    ("b,oak,inf,0,0", "x_m"),
    ("b,oak,1e999,0,0", "x_m"),
    ("b,oak,0,NaN,0", "y_m"),
    ("b,oak,0,0,-40", "clock_error_ms"),
  )

  Fs.write_file("survey/recorders.csv", "{recorders_header}a,ash,0,0,0\n{row}\n")
  expect loaded() fails SurveyError { file: "recorders.csv", problem: :bad_cell(error) }
    and error.line == 3
    and error.column == column
}

test "a caller can't make a blank name either" {
  expect Name.of(each("", " ", "\t\n", "\u{a0}", "\u{feff}", " \u{200c}")) is none
}

test "a species with an invisible character is refused, even below the floor" {
  species = each("WREN\u{a0}", "\u{1}WREN", "\u{feff}WREN")
  Fs.write_file("survey/b.csv", "{detections_header}{species},1000,0.2\n")
  expect refusal() == "b.csv: species: has an invisible character, on line 2"
}

test "a site with an invisible character is refused" {
  site = each("Oak\u{a0}Wood", "\"Oak\tWood\"")
  Fs.write_file("survey/recorders.csv", "{recorders_header}a,ash,0,0,0\nb,{site},1,1,0\n")
  expect refusal() == "recorders.csv: site: has an invisible character, on line 3"
}

// The characters that a name can't have, by their first and last code points.
const invisible_ranges: List<(u32, u32)> = [
  (0x0000, 0x001f),
  (0x007f, 0x00a0),
  (0x00ad, 0x00ad),
  (0x1680, 0x1680),
  (0x2000, 0x200b),
  (0x2028, 0x2029),
  (0x202f, 0x202f),
  (0x205f, 0x2060),
  (0x3000, 0x3000),
  (0xfeff, 0xfeff),
]

test "a caller can make a name with any character but the invisible ones" {
  for code in u32(0)..=0x10_ffff {
    c = Char.of(code) else continue
    is_refused = invisible_ranges.any(((first, last)) => first <= code <= last)
    for name in ["{c}ab", "é{c}b", "ab{c}"] { expect (Name.of(name) is none) == is_refused }
  }
}

test "no name in any file can have an invisible character" {
  (first, last) = invisible_ranges[each(0..invisible_ranges.size)]
  c = Char.of(each(first..=last)) else panic("none is a surrogate")
  (file, text, column) = each(
    ("b.csv", "{detections_header}\"W{c}REN\",1,1\n", "species"),
    ("recorders.csv", "{recorders_header}a,\"a{c}sh\",0,0,0\n", "site"),
    ("recorders.csv", "{recorders_header}\"a{c}1\",ash,0,0,0\n", "recorder"),
  )

  reason = match c {
    '\n' | '\r' => runs_past
    '\0' => may_be_damaged
    else => "{column}: has an invisible character"
  }

  Fs.write_file("survey/{file}", text)
  expect refusal() == "{file}: {reason}, on line 2"
}

test "a site may have a space, an accent or a non-joiner" {
  site = each("Oak Wood", "Forêt d'Écouves", "\u{647}\u{200c}\u{647}")
  Fs.write_file("survey/recorders.csv", "{recorders_header}a,ash,0,0,0\nb,{site},1,1,0\n")
  expect loaded().recorders[1].site == site
}

test "invisible characters that aren't in a name are ignored" {
  Fs.write_file(
    "survey/b.csv",
    "\u{feff}species,time_ms,confidence,notes\n\tWREN,1000,1,so\u{a0}loud",
  )
  expect rows_loaded() == all_rows
}

test "a file with no header isn't taken for a silent recorder" {
  Fs.write_file("survey/b.csv", each("", "WREN,1000,1\n"))
  expect loaded() fails SurveyError { file: "b.csv", problem: :bad_cell(_) }
}

test "a row that's cut short is refused" {
  Fs.write_file("survey/b.csv", "{detections_header}WREN,10")
  expect loaded() fails SurveyError {
    file: "b.csv",
    problem: :bad_csv(csv.ParseError { line: 2, kind: :wrong_cell_count }),
  }
}

test "a file that's cut short in its last cell still loads" {
  give_files("", "", [("a.csv", "{detections_header}WREN,1000,0."), ("b.csv", detections_header)])
  tallied = tally(loaded().detections, usual)
  expect tallied.merged.is_empty() and tallied.set_aside.map(d => d.confidence) == [0.0]
}

test "a file that could be misread as fewer rows is refused, and the message says where" {
  (text, message) = each(
    ("{detections_header}\"WREN,1,1\nWREN,2,1\n", "b.csv: a quote isn't closed, on line 2"),
    (
      "{noted_header}WREN,1,1,5\" pipe\nWREN,2,1,5\" pipe\n",
      "b.csv: an unquoted cell contains a quote, on line 2"
        + " (put the whole cell in quotes, and double any quote inside it)",
    ),
    (
      "{detections_header}WREN,1,1,WREN,2,1\n",
      "b.csv: a row has a different number of cells than the header, on line 2",
    ),
    (
      "species,time_ms,confidence,note\rWREN,1,1,loud\r",
      "b.csv: a CR isn't followed by an LF, on line 1 (a line has to end in LF or CRLF)",
    ),
    (
      "{detections_header}WREN,1,1\n{detections_header}WREN,2,1\n",
      "b.csv: time_ms: must be a whole number, on line 3",
    ),
  )

  Fs.write_file("survey/b.csv", text)
  expect refusal() == message
}

test "a heading can't be repeated, since either column might be the right one" {
  heading = each("confidence", "note")
  Fs.write_file("survey/b.csv", "species,time_ms,confidence,note,{heading}\nWREN,1,1,0,0\n")
  expect refusal() == "b.csv: two columns have the same name, on line 1"
}

table Scrap | text: Str {
  nothing   | ""
  comma     | ","
  space     | " "
  newline   | "\n"
  carriage  | "\r"
  zero      | "\u{0}"
  minus     | "-"
  digit     | "7"
}

type LostBytes = Int where 0 <= it <= 2
type Damage { at: u8, lost_bytes: LostBytes, scrap: Scrap }

test "a damaged file is refused, or has a detection for each line" (damages: List<Damage>) {
  var rows = "ROBIN,12040,0.94\r\nWREN, 15310, 0.71\n,,\n\nBLACKBIRD,-31200,1\n"
  for Damage { at, lost_bytes, scrap } in damages {
    from = at % (rows.size + 1)
    rows = "{rows[..from]}{scrap.text}{rows[min(from + lost_bytes, rows.size)..]}"
  }

  Fs.write_file("survey/b.csv", detections_header + rows)
  survey = loaded() catch SurveyError(_) { return }
  expect survey.detections.count(d => d.recorder.name == "b")
    == rows.lines().count(line => not line.replace(",", "").is_blank())
}

const noted_header = "species,time_ms,confidence,note\n"
const runs_past = "a quote runs past the end of the line"

test "ditto marks or a note of two lines are refused, with the line where the cell starts" {
  (text, line) = each(
    ("{noted_header}WREN,1000,0.9,by the gate\nWREN,5000,0.9,\"\nROBIN,9000,0.9,\"\n", 3),
    ("{noted_header}WREN,1000,0.9,\"by the\ngate\"\nWREN,5000,0.9,\nROBIN,9000,0.9,\n", 2),
    ("{noted_header}\nWREN,1000,0.9,\"by the\rgate\"\n", 3),
    ("{noted_header}WREN,\"1000\n\",0.9,\n", 2),
    ("species,time_ms,confidence,\"my\nnote\"\nWREN,1000,0.9,\n", 1),
    ("\u{feff}\"my\nnote\",species,time_ms,confidence\n,WREN,1000,0.9\n", 1),
  )

  Fs.write_file("survey/a.csv", text)
  expect refusal() == "a.csv: {runs_past}, on line {line}"
}

test "ditto marks don't lose a recorder" {
  give_files("", "", [("c1/d.csv", loud), ("c2/d.csv", loud)])
  Fs.write_file(
    "survey/recorders.csv",
    "recorder,site,x_m,y_m,clock_error_ms,file,note\n"
      + "a,oak,0,0,10,c1/d.csv,\"\nb,ash,600,0,10,c2/d.csv,\"\n",
  )
  expect refusal() == "recorders.csv: {runs_past}, on line 2"
}

test "quoted cells on one line load, even at the very end of a file" {
  Fs.write_file(
    "survey/a.csv",
    "species,time_ms,confidence,note\r\nWREN,1000,0.9,\"faint, far\"\r\nROBIN,9000,0.9,\"\"\"\"",
  )
  expect rows_loaded() == ["a WREN 1000 0.9", "a ROBIN 9000 0.9", "b WREN 1000 1"]
}

// What a volunteer might type in an extra column. Each is a whole cell, or leaves a quote open.
table Note | text: Str         | is_whole: Bool {
  empty    | ""                | true
  plain    | `by the gate`     | true
  accented | `près du chêne`   | true
  quoted   | ` "faint, far" `  | true
  doubled  | `"said ""hi"""`   | true
  ditto    | `"`               | false
  spaced   | ` " `             | false
  opened   | `"faint, ""far""` | false
}

type Column = Int where 0 <= it <= 3

type NotedFile {
  is_the_list: Bool,
  heading: Note,
  notes: List<Note>,
  column: Column,
  is_crlf: Bool,
}

fn NotedFile.name(self) -> Str {
  if @is_the_list { "recorders.csv" } else { "a.csv" }
}

// Writes the file, with a row for each note. The recorders' files are in a subfolder, where one
// that's unused isn't noticed.
fn NotedFile.write(self) {
  var text = ""
  for i, note in [@heading] + @notes {
    Fs.write_file("survey/card/{i}", loud)
    row = match (@is_the_list, i) {
      (true, 0) => "recorder,site,x_m,y_m,clock_error_ms,file"
      (true, _) => "r{i},oak,0,0,10,card/{i}"
      (false, 0) => "species,time_ms,confidence"
      (false, _) => "WREN,{i},0.9"
    }

    var cells: List<Text> = row.split(',').map(cell => copy cell)
    cells.insert(@column, note.text)
    text.add(cells.join(",") + if @is_crlf { "\r\n" } else { "\n" })
  }

  io.remove("survey/b.csv")
  Fs.write_file("survey/recorders.csv", "{recorders_header}a,oak,0,0,10\n")
  if @is_the_list { io.remove("survey/a.csv") }
  Fs.write_file("survey/{@name()}", text)
}

test "whatever its notes say, a file has a row for each line, or is refused at the first bad one" (
  file: NotedFile,
) {
  file.write()
  match ([file.heading] + file.notes).find_where(note => not note.is_whole) {
    none => expect loaded().detections.size == file.notes.size
    some(at) => {
      message = refusal()
      expect message.starts_with("{file.name()}: a quote ")
      expect message.ends_with(", on line {at + 1}")
    }
  }
}

const may_be_damaged = "there's a zero byte, so the file may be damaged"

test "a file with a zeroed block is refused, with the line of the first zero" {
  rows = List.filled_by(2000, i => "WREN,{4000 * i},0.9,clips/SMM0412_20270501_040000.wav\n")
  var bytes = concat(["species,time_ms,confidence,clip\n", rows.join("")])
  Fs.write_file("survey/a.csv", bytes)
  expect tally(loaded().detections, usual).count("ash", "WREN") == 2000

  for at in 4096..8192 { bytes[at] = 0 }
  Fs.write_file("survey/a.csv", bytes)
  expect refusal() == "a.csv: {may_be_damaged}, on line 83"
}

test "a list of recorders that ends in zeros is refused" {
  io.remove("survey/b.csv")
  Fs.write_file(
    "survey/recorders.csv",
    "recorder,site,x_m,y_m,clock_error_ms,note\na,oak,0,0,10,{"\u{0}".repeat(60)}",
  )
  expect refusal() == "recorders.csv: {may_be_damaged}, on line 2"
}

// The zeros may cut a character in two, or take one of a pair of quotes.
test "a file is refused at its first zero, wherever zeros replace part of it" (
  file: NotedFile,
  start: u16,
  more: u8,
) {
  file.write()
  var bytes = io.read("survey/{file.name()}")
  from = start % bytes.size
  for at in from..min(from + 1 + more, bytes.size) { bytes[at] = 0 }
  Fs.write_file("survey/{file.name()}", bytes)
  line = bytes[..from].split('\n').count()
  expect refusal() == "{file.name()}: {may_be_damaged}, on line {line}"
}

test "a file that was saved as UTF-16 is refused for its zeros" {
  var bytes: List<u8> = [0xff, 0xfe]
  for byte in loud.bytes { bytes.put_le16(byte) }
  Fs.write_file("survey/a.csv", bytes)
  expect refusal() == "a.csv: {may_be_damaged}, on line 1"
}

test "a file that isn't UTF-8 is refused, since two species could be read as one" {
  Fs.write_file("survey/b.csv", concat([detections_header, "GR", [0xdc], "NFINK,1,1\n"]))
  expect loaded() fails io.Error { path: "b.csv", reason: :not_utf8, .. }
}

test "a folder with no recorders.csv isn't taken for an empty survey" {
  Fs.write_file("other/notes.txt", "")
  expect load(grants.readable("other")) fails io.Error { reason: :missing, .. }
}

test "a file that can't be read fails the whole survey" {
  Fs.denied = [each("survey/recorders.csv", "survey/b.csv")]
  expect loaded() fails io.Error { reason: :denied, .. }
}

const is_a_link = "file is a symbolic link, so give its real path in the column `file`"

test "a link can't lead out of the folder" {
  io.remove("survey/b.csv")
  file_details.make_symlink(each("../outside.csv", "/here/outside.csv"), "survey/b.csv")
  expect refusal() == "b.csv: recorder b's {is_a_link}"

  io.rename("survey/b.csv", "survey/recorders.csv")
  expect loaded() fails io.Error { reason: :denied, .. }
}

test "the list of recorders may be a link that stays inside the folder" {
  io.rename("survey/recorders.csv", "survey/list.txt")
  file_details.make_symlink("list.txt", "survey/recorders.csv")
  expect rows_loaded() == all_rows
}

test "a recorder's name can't lead out of the folder" {
  Fs.write_file(
    "survey/recorders.csv",
    "{recorders_header}a,x,0,0,0\nb,x,0,0,0\n../outside,x,0,0,0\n",
  )
  expect loaded() fails SurveyError { problem: :no_file("../outside"), .. }
}

test "a failing disk gives the whole survey or an error" {
  simulate(() => {
    rows = rows_loaded() catch io.Error(_) { return }
    expect rows == all_rows
  })
}

// The rest of this file is about the column `file`.

const loud = "{detections_header}WREN,1000,0.9\n"
const faint = "{detections_header}WREN,1100,0.6\n"

// Replaces the survey with one in which a and b have these cells.
fn give_files(a_cell: Str, b_cell: Str, files: [(Str, Str)]) {
  io.remove_tree("survey")
  Fs.write_file(
    "survey/recorders.csv",
    "recorder,site,x_m,y_m,clock_error_ms,file\na,oak,0,0,10,{a_cell}\nb,ash,60,0,10,{b_cell}\n",
  )
  for (path, text) in files { Fs.write_file("survey/{path}", text) }
}

fn is_one_wren_in(site: Str) -> Bool {
  counted = tally(loaded().detections, usual)
  counted.merged.map(call => call.recorders().join("+")) == ["a+b"]
    and counted.counts.keys() == [(copy site, "WREN")]
    and counted.count(site, "WREN") == 1
}

test "a recorder that's given a file needs none named after it" {
  give_files("SMM0412.csv", each("", " \t", "\"\""), [("SMM0412.csv", loud), ("b.csv", faint)])
  expect is_one_wren_in("oak")
}

test "each card can have its own folder, whose other files are left alone" {
  give_files("card1/data.csv", "card2/data.csv", [
    ("card1/data.csv", loud),
    ("card1/summary.csv", "battery,low\n"),
    ("card2/data.csv", faint),
  ])
  expect is_one_wren_in("oak")
}

test "two recorders can be given each other's files" {
  give_files("b.csv", "a.csv", [("a.csv", loud), ("b.csv", faint)])
  expect is_one_wren_in("ash")
}

test "a .csv file at the top that no recorder uses is still refused" {
  own = each("SMM0412.csv", "z/a.csv")
  (extra, message) = each(
    ("a.csv", "a.csv: recorder a already has a detection file"),
    ("SMM0413.csv", "SMM0413.csv: recorders.csv has no recorder named SMM0413"),
    ("old.csv/a.csv", "old.csv: recorders.csv has no recorder named old"),
  )

  give_files(own, "", [(own, loud), ("b.csv", faint), (extra, detections_header)])
  expect refusal() == message
}

test "spaces around a path are ignored, and the error for a bad row gives the path" {
  path = "may 1/card1/log.txt"
  cell = each(" {path} ", "\t{path}\t", " \"{path}\" ")
  give_files(cell, "", [(path, loud), ("b.csv", faint)])
  expect is_one_wren_in("oak")

  Fs.write_file("survey/{path}", "{loud}WREN,soon,0.9\n")
  expect refusal() == "may 1/card1/log.txt: time_ms: must be a whole number, on line 3"
}

test "detections are in order of their file's path, and recorders in the order of the list" {
  (later, earlier) =
    each(("z.csv", "card2/data.csv"), ("card1/a.csv", "card1.csv"), ("card2/a.csv", "card10/a.csv"))

  give_files(later, earlier, [(later, loud), (earlier, faint)])
  expect loaded().recorders.map(recorder => recorder.name) == ["a", "b"]
  expect rows_loaded() == ["b WREN 1100 0.6", "a WREN 1000 0.9"]
}

test "a given file can be called anything, and so can its folder" {
  path = each(
    "a.csv",
    "b.CSV",
    "LOG",
    ".hidden.csv",
    ".card/a",
    "card/recorders.csv",
    "card/b.csv",
    "card.csv/data.csv",
    "a.csv/data.csv",
    "..a/b..",
    "Forêt/5\u{202f}am",
    "card\\1.csv",
  )

  give_files(path, "", [(path, loud), ("b.csv", faint)])
  expect is_one_wren_in("oak")
}

test "a recorder that's given a file can have a name that no file could be named after" {
  name = each("recorders", ".c", "../outside")
  give_files("", "", [("log", loud)])
  Fs.write_file("survey/recorders.csv", "file,{recorders_header}log,{name},oak,0,0,0\n")
  expect rows_loaded() == ["{name} WREN 1000 0.9"]
}

test "two recorders can't share a file, since its rows would be counted twice" {
  (a_cell, b_cell) = each(("log", "log"), ("card/x.csv", " card/x.csv"), ("b.csv", ""))
  give_files(a_cell, b_cell, [(a_cell, loud)])
  expect refusal() == "{a_cell}: recorders a and b can't share a file"
}

test "a given file isn't also taken for the recorder that it's named after" {
  give_files("b.CSV", "", [("b.CSV", loud)])
  expect loaded() fails SurveyError { problem: :no_file("b"), .. }
}

test "the list itself isn't a detection file" {
  give_files("recorders.csv", "", [("b.csv", faint)])
  expect loaded() fails SurveyError { file: "recorders.csv", problem: :bad_cell(_) }
}

test "only the list's column that's headed exactly `file` gives a file" {
  heading = each("File", "files", "file name")
  Fs.write_file(
    "survey/recorders.csv",
    "{heading},{recorders_header}b.csv,a,ash,0,0,0\na.csv,b,oak,1,1,0\n",
  )
  Fs.write_file("survey/b.csv", "file,{detections_header}dawn.wav,WREN,1000,1\n")
  expect rows_loaded() == all_rows
}

test "a column `recorder` in a detection file is ignored" {
  both = "recorder,{detections_header}a,WREN,1000,0.9\nb,WREN,1100,0.6\n"
  give_files("", "", [("a.csv", both), ("b.csv", detections_header)])
  expect tally(loaded().detections, usual).merged.map(call => call.recorders()) == [["a"], ["a"]]
}

test "a given file that isn't there is refused, with its recorder and its path" {
  // There's no card1, or it's a folder or a file, or the path is a folder's. A file that's named
  // after the recorder doesn't stand in for it.
  other = each("notes.txt", "card1/data.csv", "card1", "card1/gone.csv/data.csv", "a.csv")
  give_files("card1/gone.csv", "", [("b.csv", faint), (other, loud)])
  expect refusal() == "card1/gone.csv: recorder a is given this file, but it isn't there"
}

test "a given link that leads nowhere is refused as a link" {
  give_files("link", "", [("b.csv", faint)])
  file_details.make_symlink("gone.csv", "survey/link")
  expect loaded() fails SurveyError { file: "link", problem: :linked_file("a") }
}

test "a misspelled path is reported ahead of the file that it leaves unused" {
  give_files("SMM0421.csv", "", [("SMM0412.csv", loud), ("b.csv", faint)])
  expect loaded() fails SurveyError { file: "SMM0421.csv", problem: :missing_file("a") }
}

const unreadable = "{detections_header}WREN,soon,0.9\n"

test "a bad row is reported ahead of a recorder with no file, or a later symbolic link" {
  give_files("", "", [("a.csv", unreadable)])
  expect refusal() == "a.csv: time_ms: must be a whole number, on line 2"

  file_details.make_symlink("a.csv", "survey/b.csv")
  expect refusal() == "a.csv: time_ms: must be a whole number, on line 2"
}

test "a hard link or a given file that isn't there is reported ahead of any bad row" {
  give_files("", "", [("a.csv", unreadable)])
  file_details.make_hard_link("survey/a.csv", "survey/b.csv")
  expect refusal() == "b.csv: this is the same file as a.csv, so its rows would be counted twice"

  give_files("", "gone.csv", [("a.csv", unreadable)])
  expect refusal() == "gone.csv: recorder b is given this file, but it isn't there"
}

test "a file that can't be used is reported ahead of a bad row only if its path comes first" {
  give_files("", "", [("a.csv", unreadable), ("b.csv", faint), ("c.csv", faint)])
  expect refusal() == "a.csv: time_ms: must be a whole number, on line 2"

  Fs.write_file("survey/A.csv", faint)
  expect refusal() == "A.csv: recorders.csv has no recorder named A"
}

test "a shared file is reported ahead of a bad row only if it's given to both recorders" {
  give_files("b.csv", "b.csv", [("b.csv", unreadable)])
  expect refusal() == "b.csv: recorders a and b can't share a file"

  give_files("b.csv", "", [("b.csv", unreadable)])
  expect refusal() == "b.csv: time_ms: must be a whole number, on line 2"
}

test "a path can't lead out of the folder, or be a second way to write another" {
  path = each(
    "../outside.csv",
    "card/../../outside.csv",
    "/here/outside.csv",
    "./b.csv",
    "card/../b.csv",
    "card//x",
    "card/x/",
    ".",
  )

  give_files(path, "", [("b.csv", faint), ("card/x", loud)])
  expect refusal()
    == "{path}: recorder a needs a path from the survey folder, with no part that's empty, . or .."
}

test "a path can't have a zero byte, which would cut it short" {
  give_files("card/x\u{0}", "", [("b.csv", faint), ("card/x", loud)])
  expect refusal() == "recorders.csv: {may_be_damaged}, on line 2"
}

test "a given path can't follow a link out of the folder" {
  give_files("link", "", [("b.csv", faint)])
  file_details.make_symlink("../outside.csv", "survey/link")
  expect refusal() == "link: recorder a's {is_a_link}"

  give_files("up/outside.csv", "", [("b.csv", faint)])
  file_details.make_symlink("..", "survey/up")
  expect loaded() fails io.Error { reason: :denied, .. }
}

test "a given file that can't be read isn't said to be missing" {
  give_files("card/x", "", [("card/x", loud), ("b.csv", faint)])
  Fs.denied = ["survey/card/x"]
  expect loaded() fails io.Error { reason: :denied, .. }
}

test "a handle for just the survey's files is enough" {
  give_files("card/x", "", [("card/x", loud), ("b.csv", faint)])
  folder = grants.readable_files("survey", ["recorders.csv", "b.csv", "card/x"], 1000)
  expect load(folder) == loaded()
}

test "a failing disk gives all of the given files or an error" {
  give_files("card/x", "", [("card/x", loud), ("b.csv", faint)])
  simulate(() => {
    rows = rows_loaded() catch io.Error(_) { return }
    expect rows == ["b WREN 1100 0.6", "a WREN 1000 0.9"]
  })
}

test "on a disk that ignores case, one file can't be read under two spellings" {
  Fs.ignores_case = true
  (first, b_cell, second) = each(
    ("Card/x", "card/x", "card/x"),
    ("B.csv", "", "b.csv"),
    ("fore\u{302}t/x", "for\u{ea}t/x", "for\u{ea}t/x"),
  )

  give_files(first, b_cell, [(second, loud)])
  expect refusal()
    == "{second}: this is the same file as {first}, so its rows would be counted twice"
}

test "on any other disk, paths that differ in case are two files" {
  give_files("B.csv", "", [("B.csv", loud), ("b.csv", faint)])
  expect is_one_wren_in("oak")
}

test "one file can't be read twice through a linked folder or a hard link" {
  path = each("latest/x", "linked")
  give_files("card/x", path, [("card/x", loud)])
  file_details.make_symlink("card", "survey/latest")
  file_details.make_hard_link("survey/card/x", "survey/linked")
  expect loaded() fails SurveyError { file, problem: :same_file("card/x") } and file == path
}

test "a survey that gives no files can't have two names for one, but can have a copy" {
  Fs.write_file("survey/recorders.csv", "{recorders_header}a,oak,0,0,10\nb,ash,600,0,10\n")
  for name in ["a", "b"] { Fs.write_file("survey/{name}.csv", loud) }
  counted = tally(loaded().detections, usual)
  expect counted.count("oak", "WREN") == 1 and counted.count("ash", "WREN") == 1

  io.remove("survey/b.csv")
  file_details.make_hard_link("survey/a.csv", "survey/b.csv")
  expect refusal() == "b.csv: this is the same file as a.csv, so its rows would be counted twice"
}

test "a given file can't be a symbolic link to another recorder's" {
  give_files("c/d.csv", "latest.csv", [("c/d.csv", loud)])
  file_details.make_symlink("c/d.csv", "survey/latest.csv")
  expect refusal() == "latest.csv: recorder b's {is_a_link}"
}

test "a file that's named after its recorder can't be a link, but a path can pass through one" {
  give_files("", "", [("c/d.csv", loud)])
  Fs.write_file("survey/recorders.csv", "{recorders_header}a,oak,0,0,10\n")
  file_details.make_symlink("c/d.csv", "survey/a.csv")
  expect refusal() == "a.csv: recorder a's {is_a_link}"

  io.remove("survey/a.csv")
  Fs.write_file("survey/recorders.csv", "file,{recorders_header}latest/d.csv,a,oak,0,0,10\n")
  file_details.make_symlink("c", "survey/latest")
  expect tally(loaded().detections, usual).count("oak", "WREN") == 1
}

// The ways in which a recorder can come by the rows on a card.
type Route = own_path | linked_folder | hard_link | symbolic_link | duplicate
type Card = Int where 0 <= it <= 3
type Source { card: Card, route: Route, is_given: Bool }
type Sources = List<Source> where it.size <= 4

// Makes the recorder's file, and returns its cell in the column `file`.
fn Source.make(self, recorder: Str) -> Text {
  path = if @is_given { "{recorder}.log" } else { "{recorder}.csv" }
  match @route {
    :own_path => return "cards/{@card}"
    :linked_folder => return "latest/{@card}"
    :hard_link => file_details.make_hard_link("survey/cards/{@card}", "survey/{path}")
    :symbolic_link =>
      file_details.make_symlink_below(io.Folder.open_to_edit("survey"), path, "cards/{@card}")
    :duplicate => Fs.write_file("survey/{path}", io.read("survey/cards/{@card}"))
  }

  if @is_given { path } else { "" }
}

test "a survey loads just if no file is a link or counts for two recorders" (sources: Sources) {
  io.remove_tree("survey")
  for card in 0..=3 {
    Fs.write_file("survey/cards/{card}", "{detections_header}WREN,{card},1\n")
  }

  file_details.make_symlink("cards", "survey/latest")
  var listing = "file,{recorders_header}", rows = List<Text>()
  for i, source in sources {
    listing.add("{source.make("r{i}")},r{i},oak,0,0,10\n")
    rows.push("r{i} WREN {source.card} 1")
  }

  Fs.write_file("survey/recorders.csv", listing)
  cards = sources.filter(source => source.route != :duplicate).map(source => source.card)
  if Set.of(cards).size < cards.size or sources.any(source => source.route == :symbolic_link) {
    expect loaded() fails SurveyError { .. }
  } else {
    expect rows_loaded().sorted() == rows
  }
}

table Place | prefix: Str | suffix: Str {
  top       | ""          | ".csv"
  capitals  | ""          | ".CSV"
  hidden    | "."         | ""
  one_card  | "card/"     | ".csv"
  own_card  | ""          | ".csv/may 1/data"
}

// Returns the cell for each recorder that's given a file. Each file takes its name from one of
// those recorders, which is often not its own.
fn drawn_cells(names: [Name], places: [Place?], turn: u8) -> Map<Text, Text> {
  moved = List.filled_by(names.size, i => i).filter(i => places[i] is not none)
  var cells = Map<Text, Text>()
  for at, i in moved {
    place = places[i] else panic("it was moved")
    cells[names[i]] = "{place.prefix}{names[moved[(at + turn) % moved.size]]}{place.suffix}"
  }

  cells
}

test "detections give the same calls and birds, whatever their files are called" (
  layout: Layout,
  habits: Habits,
  places: [Place?; 8],
  turn: u8,
) {
  heard = layout.detections()
  recorders = Map.of(heard, d => (d.recorder.name, d.recorder))
  cells = drawn_cells(recorders.keys(), places, turn)
  var listing = "file,{recorders_header}", paths = Map<Text, Text>()
  for name, Recorder { site, position, clock_error_ms, .. } in recorders {
    listing.add(
      "{cells.get(name) else ""},{name},{site},{position.x},{position.y},{clock_error_ms}\n"
    )
    path = cells.get(name) else "{name}.csv"
    own = heard.filter(d => d.recorder.name == name)
    rows = own.map(d => "{d.species},{d.time_ms},{d.confidence}\n")
    Fs.write_file("drawn/{path}", detections_header + rows.join(""))
    paths[name] = path
  }

  Fs.write_file("drawn/recorders.csv", listing)
  survey = load(grants.readable("drawn"))
  expect survey.recorders == recorders.values()
  expect survey.detections == heard.sorted_by(d => copy (paths.get(d.recorder.name) else ""))

  actual = tally(survey.detections, layout.settings())
  expected = tally(heard, layout.settings())
  expect actual.merged == expected.merged and actual.counts == expected.counts
  birds = layout.bird_settings(habits)
  expect census(actual, birds) == census(expected, birds)
}
