import ./tests/helpers/builders { usual }
import ./tests/helpers/folders {
  all_rows, detections_header, disk_with_survey, give_files, keep_only_a, loaded, loud,
  may_be_damaged, recorders_header, refusal, rows_loaded, runs_past,
}

with Fs, Disk, FileInfo, FileControl = disk_with_survey()

const noted_header = "species,time_ms,confidence,note\n"

// The forms that a good file can take.

test "a spreadsheet's file loads, whatever its columns' order" {
  Fs.write_file(
    "survey/b.csv",
    "\u{feff}confidence, note, species, time_ms\r\n1,\"loud, close\", WREN , 1000\r\n,,,\r\n\r\n",
  )
  expect rows_loaded() == all_rows
}

test "spaces around a quoted cell are ignored" {
  Fs.write_file(
    "survey/recorders.csv",
    "{recorders_header}a,ash,0,0,0\nb, \"Oak, north\" , 1, 1, 0\n",
  )
  expect loaded().recorders[1].site == "Oak, north"
}

test "quoted cells on one line load, even at the very end of a file" {
  Fs.write_file(
    "survey/a.csv",
    "species,time_ms,confidence,note\r\nWREN,1000,0.9,\"faint, far\"\r\nROBIN,9000,0.9,\"\"\"\"",
  )
  expect rows_loaded() == ["a WREN 1000 0.9", "a ROBIN 9000 0.9", "b WREN 1000 1"]
}

// Headings.

test "a file with no header isn't taken for a silent recorder" {
  Fs.write_file("survey/b.csv", each("", "WREN,1000,1\n"))
  expect loaded() fails SurveyError { file: "b.csv", problem: :bad_cell(_) }
}

test "a heading can't be repeated, since either column might be the right one" {
  heading = each("confidence", "note")
  Fs.write_file("survey/b.csv", "species,time_ms,confidence,note,{heading}\nWREN,1,1,0,0\n")
  expect refusal() == "b.csv: two columns have the same name, on line 1"
}

// Rows that could be misread.

test "a file that could be misread as fewer rows is refused, and the message says where" {
  (text, message) = each(
    ("{detections_header}\"WREN,1,1\nWREN,2,1\n", "b.csv: a quote isn't closed, on line 2"),
    (
      "{noted_header}WREN,1,1,5\" pipe\nWREN,2,1,5\" pipe\n",
      "b.csv: an unquoted cell contains a quote, on line 2"
        + " (put the whole cell in quotes, and double any quote inside it)",
    ),
    (
      "{detections_header}WREN,1,1,WREN,2,1\n",
      "b.csv: a row has a different number of cells than the header, on line 2",
    ),
    (
      "species,time_ms,confidence,note\rWREN,1,1,loud\r",
      "b.csv: a CR isn't followed by an LF, on line 1 (a line has to end in LF or CRLF)",
    ),
    (
      "{detections_header}WREN,1,1\n{detections_header}WREN,2,1\n",
      "b.csv: time_ms: must be a whole number, on line 3",
    ),
  )

  Fs.write_file("survey/b.csv", text)
  expect refusal() == message
}

test "ditto marks or a note of two lines are refused, with the line where the cell starts" {
  (text, line) = each(
    ("{noted_header}WREN,1000,0.9,by the gate\nWREN,5000,0.9,\"\nROBIN,9000,0.9,\"\n", 3),
    ("{noted_header}WREN,1000,0.9,\"by the\ngate\"\nWREN,5000,0.9,\nROBIN,9000,0.9,\n", 2),
    ("{noted_header}\nWREN,1000,0.9,\"by the\rgate\"\n", 3),
    ("{noted_header}WREN,\"1000\n\",0.9,\n", 2),
    ("species,time_ms,confidence,\"my\nnote\"\nWREN,1000,0.9,\n", 1),
    ("\u{feff}\"my\nnote\",species,time_ms,confidence\n,WREN,1000,0.9\n", 1),
  )

  Fs.write_file("survey/a.csv", text)
  expect refusal() == "a.csv: {runs_past}, on line {line}"
}

test "ditto marks don't lose a recorder" {
  give_files("", "", [("c1/d.csv", loud), ("c2/d.csv", loud)])
  Fs.write_file(
    "survey/recorders.csv",
    "recorder,site,x_m,y_m,clock_error_ms,file,note\n"
      + "a,oak,0,0,10,c1/d.csv,\"\nb,ash,600,0,10,c2/d.csv,\"\n",
  )
  expect refusal() == "recorders.csv: {runs_past}, on line 2"
}

// What a volunteer might type in an extra column. Each is a whole cell, or leaves a quote open.
table Note | text: Str         | is_whole: Bool {
  empty    | ""                | true
  plain    | `by the gate`     | true
  accented | `près du chêne`   | true
  quoted   | ` "faint, far" `  | true
  doubled  | `"said ""hi"""`   | true
  ditto    | `"`               | false
  spaced   | ` " `             | false
  opened   | `"faint, ""far""` | false
}

type Column = Int where 0 <= it <= 3

type NotedFile {
  is_the_list: Bool,
  heading: Note,
  notes: List<Note>,
  column: Column,
  is_crlf: Bool,
}

fn NotedFile.name(self) -> Str {
  if @is_the_list { "recorders.csv" } else { "a.csv" }
}

// Writes the file, with a row for each note. The recorders' files are in a subfolder, where one
// that's unused isn't noticed.
fn NotedFile.write(self) {
  var text = ""
  for i, note in [@heading] + @notes {
    Fs.write_file("survey/card/{i}", loud)
    row = match (@is_the_list, i) {
      (true, 0) => "recorder,site,x_m,y_m,clock_error_ms,file"
      (true, _) => "r{i},oak,0,0,10,card/{i}"
      (false, 0) => "species,time_ms,confidence"
      (false, _) => "WREN,{i},0.9"
    }

    var cells: List<Text> = row.split(',').map(cell => copy cell)
    cells.insert(@column, note.text)
    text.add(cells.join(",") + if @is_crlf { "\r\n" } else { "\n" })
  }

  io.remove("survey/b.csv")
  Fs.write_file("survey/recorders.csv", "{recorders_header}a,oak,0,0,10\n")
  if @is_the_list { io.remove("survey/a.csv") }
  Fs.write_file("survey/{@name()}", text)
}

test "whatever its notes say, a file has a row for each line, or is refused at the first bad one" (
  file: NotedFile,
) {
  file.write()
  match ([file.heading] + file.notes).find_where(note => not note.is_whole) {
    none => expect loaded().detections.size == file.notes.size
    some(at) => {
      message = refusal()
      expect message.starts_with("{file.name()}: a quote ")
      expect message.ends_with(", on line {at + 1}")
    }
  }
}

// Damaged files, and other encodings.

test "a row that's cut short is refused" {
  Fs.write_file("survey/b.csv", "{detections_header}WREN,10")
  expect loaded() fails SurveyError {
    file: "b.csv",
    problem: :bad_csv(csv.ParseError { line: 2, kind: :wrong_cell_count }),
  }
}

test "a file that's cut short in its last cell still loads" {
  keep_only_a("{detections_header}WREN,1000,0.")
  tallied = tally(loaded().detections, usual)
  expect tallied.merged.is_empty() and tallied.set_aside.map(d => d.confidence) == [0.0]
}

table Scrap | text: Str {
  nothing   | ""
  comma     | ","
  space     | " "
  newline   | "\n"
  carriage  | "\r"
  zero      | "\u{0}"
  minus     | "-"
  digit     | "7"
}

type LostBytes = Int where 0 <= it <= 2
type Damage { at: u8, lost_bytes: LostBytes, scrap: Scrap }

test "a damaged file is refused, or has a detection for each line" (damages: List<Damage>) {
  var rows = "ROBIN,12040,0.94\r\nWREN, 15310, 0.71\n,,\n\nBLACKBIRD,-31200,1\n"
  for Damage { at, lost_bytes, scrap } in damages {
    from = at % (rows.size + 1)
    rows = "{rows[..from]}{scrap.text}{rows[min(from + lost_bytes, rows.size)..]}"
  }

  Fs.write_file("survey/b.csv", detections_header + rows)
  survey = loaded() catch SurveyError(_) { return }
  expect survey.detections.count(d => d.recorder.name == "b")
    == rows.lines().count(line => not line.replace(",", "").is_blank())
}

test "a file with a zeroed block is refused, with the line of the first zero" {
  rows = List.filled_by(2000, i => "WREN,{4000 * i},0.9,clips/SMM0412_20270501_040000.wav\n")
  var bytes = concat(["species,time_ms,confidence,clip\n", rows.join("")])
  Fs.write_file("survey/a.csv", bytes)
  expect tally(loaded().detections, usual).count("ash", "WREN") == 2000

  for at in 4096..8192 { bytes[at] = 0 }
  Fs.write_file("survey/a.csv", bytes)
  expect refusal() == "a.csv: {may_be_damaged}, on line 83"
}

test "a list of recorders that ends in zeros is refused" {
  io.remove("survey/b.csv")
  Fs.write_file(
    "survey/recorders.csv",
    "recorder,site,x_m,y_m,clock_error_ms,note\na,oak,0,0,10,{"\u{0}".repeat(60)}",
  )
  expect refusal() == "recorders.csv: {may_be_damaged}, on line 2"
}

// The zeros may cut a character in two, or take one of a pair of quotes.
test "a file is refused at its first zero, wherever zeros replace part of it" (
  file: NotedFile,
  start: u16,
  more: u8,
) {
  file.write()
  var bytes = io.read("survey/{file.name()}")
  from = start % bytes.size
  for at in from..min(from + 1 + more, bytes.size) { bytes[at] = 0 }
  Fs.write_file("survey/{file.name()}", bytes)
  line = bytes[..from].split('\n').count()
  expect refusal() == "{file.name()}: {may_be_damaged}, on line {line}"
}

test "a file that was saved as UTF-16 is refused for its zeros" {
  var bytes: List<u8> = [0xff, 0xfe]
  for byte in loud.bytes { bytes.put_le16(byte) }
  keep_only_a(bytes)
  expect refusal() == "a.csv: {may_be_damaged}, on line 1"
}

test "a file that isn't UTF-8 is refused, since two species could be read as one" {
  Fs.write_file("survey/b.csv", concat([detections_header, "GR", [0xdc], "NFINK,1,1\n"]))
  expect loaded() fails io.Error { path: "b.csv", reason: :not_utf8, .. }
}
