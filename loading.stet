// Reads a survey folder, which has recorders.csv and a file for each recorder. ownership.stet
// settles whose file is whose, and rows.stet turns each file into rows.

part of chorus

const recorders_file = "recorders.csv"

pub data Survey {
  // In the order of recorders.csv, including any that heard nothing.
  recorders: List<Frozen<Recorder>>,
  // In order of their file's path, and then of line.
  detections: List<Detection>,
}

type Coordinate = F64 where it.is_finite(), "has to be a finite number"

data RecorderRow {
  recorder: Name,
  site: Name,
  x_m: Coordinate,
  y_m: Coordinate,
  clock_error_ms: ClockErrorMs,
  file: Text? = none,
}

data DetectionRow { species: Name, time_ms: Int, confidence: Confidence }

RecorderRow is csv.Csv
DetectionRow is csv.Csv

// A recorder, and the file that it's given. That's kept out of Recorder, so that no call or bird
// can depend on it.
data Listed { recorder: Frozen<Recorder>, file: Text? }

// Reads the whole survey, or fails. Nothing is skipped, since that would quietly lower the counts.
pub fn load(folder: grants.Readable) -> Survey fails SurveyError | io.Error uses files.read {
  claim never uses files except [
    grants.Readable.list_names,
    grants.Readable.stat,
    grants.Readable.read,
  ]
  claim before grants.Readable.list_names(place, _) { identical(place, folder) }
  claim before grants.Readable.stat(place, _) { identical(place, folder) }
  claim before grants.Readable.read(place, _, _) { identical(place, folder) }

  // The survey has all that was read from its files, and nothing else.
  claim if succeeds {
    last read_recorders returned listed
      and identical(result.recorders, listed.values().map(entry => entry.recorder))
  }

  claim if succeeds {
    identical(result.detections, read_detections.calls.flat_map(call => call.result else []))
  }

  // A file's rows go to the recorder whose file it is, which never gets a second one.
  claim before read_detections(_, file, recorder) {
    last read_recorders returned listed
      and listed.get(recorder.name) is some(entry)
      and identical(entry.recorder, recorder)
      and is_file_of(entry, file)
  }

  claim before read_detections(_, _, recorder) { not has_been_read(recorder.name) }

  // Files are read in order of path, and no path is read twice, for one recorder or for two.
  claim before read_detections(_, file, _) {
    every read_detections(_, earlier, _) returned _ { earlier < file }
  }

  // No recorder is left unread, and nor is any detection file at the top of the folder.
  claim if succeeds {
    every recorder in result.recorders { has_been_read(recorder.name) }
  }

  claim if succeeds {
    any grants.Readable.list_names(_, subfolder) returned files {
      subfolder == "." and last read_recorders returned listed and are_all_read(files, listed)
    }
  }

  listed = read_recorders(folder)
  plan = plan_reading(folder, listed)
  var detections = List<Detection>()
  for done, file in plan.files {
    invariant every read_detections(_, path, recorder) returned _ {
      any earlier in plan.files[..done] {
        earlier.path == path and earlier.recorder.name == recorder.name
      }
    }

    invariant every earlier in plan.files[..done] {
      read_detections(file: earlier.path) returned _ and has_been_read(earlier.recorder.name)
    }

    invariant identical(detections, read_detections.calls.flat_map(call => call.result else []))

    detections.append(read_detections(folder, file.path, file.recorder))
  }

  if plan.refusal is some(error) { fail error }
  Survey { recorders: listed.values().map(entry => entry.recorder), detections }
}

fn read_recorders(folder: grants.Readable) -> Map<Text, Listed> {
  claim if succeeds {
    every name, entry in result { entry.recorder.name == name }
  }

  claim if succeeds {
    any read_rows<RecorderRow>(_, file) returned rows {
      file == recorders_file and identical(result.values().map(entry => entry.as_row()), rows)
    }
  }

  var listed = Map<Text, Listed>()
  rows = read_rows<RecorderRow>(folder, recorders_file)
  for done, row in rows {
    invariant identical(listed.values().map(entry => entry.as_row()), rows[..done])

    if listed.has(row.recorder) {
      fail SurveyError { file: recorders_file, problem: :listed_twice(row.recorder) }
    }

    recorder = Frozen.of(Recorder {
      name: row.recorder,
      site: row.site,
      position: Position { x: row.x_m, y: row.y_m },
      clock_error_ms: row.clock_error_ms,
    })

    listed[row.recorder] = Listed { recorder, file: row.file }
  }

  listed
}

fn read_detections(
  folder: grants.Readable,
  file: Str,
  recorder: Frozen<Recorder>,
) -> List<Detection> {
  claim if succeeds {
    any read_rows<DetectionRow>(_, name) returned rows {
      name == file and identical(result.map(d => d.as_row()), rows)
    }
  }

  claim if succeeds {
    every detection in result { identical(detection.recorder, recorder) }
  }

  var detections = List<Detection>()
  for row in take read_rows<DetectionRow>(folder, file) {
    DetectionRow { species, time_ms, confidence } = take row
    detections.push(Detection { recorder, species, time_ms, confidence })
  }

  detections
}

// The rest of this file defines the terms that the claims use.

spec fn Detection.as_row(self) -> DetectionRow {
  DetectionRow { species: @species, time_ms: @time_ms, confidence: @confidence }
}

spec fn Listed.as_row(self) -> RecorderRow {
  RecorderRow {
    recorder: @recorder.name,
    site: @recorder.site,
    x_m: @recorder.position.x,
    y_m: @recorder.position.y,
    clock_error_ms: @recorder.clock_error_ms,
    file: @file,
  }
}

spec fn has_been_read(recorder_name: Str) -> Bool {
  any read_detections(_, _, recorder) returned _ { recorder.name == recorder_name }
}

spec fn are_all_read(files: [Text], listed: Map<Text, Listed>) -> Bool {
  every file in files {
    not is_detection_file(file)
      or read_detections(file: file) returned _
      or has_given_file(file, listed)
  }
}
