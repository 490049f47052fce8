// Reads a survey folder, which has recorders.csv and a NAME.csv for each recorder.

part of chorus

const recorders_file = "recorders.csv"

pub data Survey {
  // In the order of recorders.csv, including any that heard nothing.
  recorders: List<Frozen<Recorder>>,
  // In order of file name, and then of line.
  detections: List<Detection>,
}

// `file` is a name in the survey folder.
pub data SurveyError { file: Text, problem: Problem }

pub type Problem =
  | bad_csv(csv.ParseError)
  | bad_cell(csv.RecordError)
  | listed_twice(recorder: Text)
  | unknown_recorder(recorder: Text)
  | second_file(recorder: Text)
  | no_file(recorder: Text)

SurveyError is Shown {
  fn text(self) -> Text {
    reason = match @problem {
      :bad_csv(error) => "{error}"
      :bad_cell(error) => "{error}"
      :listed_twice(name) => "recorder {name} is listed twice"
      :unknown_recorder(name) => "{recorders_file} has no recorder named {name}"
      :second_file(name) => "recorder {name} already has a detection file"
      :no_file(name) => "recorder {name} has no detection file, which would be {name}.csv"
    }

    "{@file}: {reason}"
  }
}

type Coordinate = F64 where it.is_finite(), "has to be a finite number"

data RecorderRow {
  recorder: Name,
  site: Name,
  x_m: Coordinate,
  y_m: Coordinate,
  clock_error_ms: ClockErrorMs,
}

data DetectionRow { species: Name, time_ms: Int, confidence: Confidence }

RecorderRow is csv.Csv
DetectionRow is csv.Csv

// Reads the whole survey, or fails. Nothing is skipped, since that would quietly lower the counts.
pub fn load(folder: grants.Readable) -> Survey fails SurveyError | io.Error uses files.read {
  claim never uses files except [grants.Readable.list_names, grants.Readable.read_text]
  claim before grants.Readable.list_names(place, _) { identical(place, folder) }
  claim before grants.Readable.read_text(place, _, _) { identical(place, folder) }

  recorders = read_recorders(folder)
  var detections = List<Detection>(), have_files = Set<Text>()
  for file in folder.list_names(".") {
    name = recorder_name_of(file) else continue
    recorder = recorders.get(name) else fail SurveyError { file, problem: :unknown_recorder(name) }
    if have_files.has(name) { fail SurveyError { file, problem: :second_file(name) } }
    have_files.add(name)

    for row in take read_rows<DetectionRow>(folder, file) {
      DetectionRow { species, time_ms, confidence } = take row
      detections.push(Detection { recorder, species, time_ms, confidence })
    }
  }

  // A card that was never copied mustn't look like a recorder that heard no birds.
  for name, _ in recorders {
    if not have_files.has(name) {
      fail SurveyError { file: recorders_file, problem: :no_file(name) }
    }
  }

  Survey { recorders: recorders.values(), detections }
}

fn read_recorders(folder: grants.Readable) -> Map<Text, Frozen<Recorder>> {
  var recorders = Map<Text, Frozen<Recorder>>()
  for row in read_rows<RecorderRow>(folder, recorders_file) {
    if recorders.has(row.recorder) {
      fail SurveyError { file: recorders_file, problem: :listed_twice(row.recorder) }
    }

    recorders[row.recorder] = Frozen.of(Recorder {
      name: row.recorder,
      site: row.site,
      position: Position { x: row.x_m, y: row.y_m },
      clock_error_ms: row.clock_error_ms,
    })
  }

  recorders
}

// Returns none if the file isn't a detection file. Memory cards often have names in capitals, and
// a Mac leaves a hidden ._NAME.csv beside each file that it copies.
fn recorder_name_of(file: Str) -> Str? {
  if file == recorders_file or file.starts_with(".") { return none }
  (name, extension) = file.cut_last('.')
  if (try extension).equals_no_case_ascii("csv") { name } else { none }
}

fn read_rows<Row: csv.Csv + Owned>(folder: grants.Readable, file: Str) -> List<Row> {
  text = folder.read_text(file)
  csv.decode<Row>(text, ',', csv.RecordOptions { trim_cells: true }) catch error {
    problem: Problem = match error {
      csv.ParseError(parse) => :bad_csv(parse)
      csv.RecordError(record) => :bad_cell(record)
    }

    fail SurveyError { file, problem }
  }
}
