// Reads a survey folder, which has recorders.csv and a file for each recorder. That's NAME.csv,
// unless recorders.csv gives the recorder another.

part of chorus

const recorders_file = "recorders.csv"

pub data Survey {
  // In the order of recorders.csv, including any that heard nothing.
  recorders: List<Frozen<Recorder>>,
  // In order of their file's path, and then of line.
  detections: List<Detection>,
}

type Coordinate = F64 where it.is_finite(), "has to be a finite number"

data RecorderRow {
  recorder: Name,
  site: Name,
  x_m: Coordinate,
  y_m: Coordinate,
  clock_error_ms: ClockErrorMs,
  file: Text? = none,
}

data DetectionRow { species: Name, time_ms: Int, confidence: Confidence }

RecorderRow is csv.Csv
DetectionRow is csv.Csv

// A recorder, and the file that it's given. That's kept out of Recorder, so that no call or bird
// can depend on it.
data Listed { recorder: Frozen<Recorder>, file: Text? }

// Reads the whole survey, or fails. Nothing is skipped, since that would quietly lower the counts.
pub fn load(folder: grants.Readable) -> Survey fails SurveyError | io.Error uses files.read {
  claim never uses files except [
    grants.Readable.list_names,
    grants.Readable.stat,
    grants.Readable.read,
  ]
  claim before grants.Readable.list_names(place, _) { identical(place, folder) }
  claim before grants.Readable.stat(place, _) { identical(place, folder) }
  claim before grants.Readable.read(place, _, _) { identical(place, folder) }

  // The survey has all that was read from its files, and nothing else.
  claim if succeeds {
    last read_recorders returned listed
      and identical(result.recorders, listed.values().map(entry => entry.recorder))
  }

  claim if succeeds {
    identical(result.detections, read_detections.calls.flat_map(call => call.result else []))
  }

  // A file's rows go to the recorder whose file it is, which never gets a second one.
  claim before read_detections(_, file, recorder) {
    last read_recorders returned listed
      and listed.get(recorder.name) is some(entry)
      and identical(entry.recorder, recorder)
      and is_file_of(entry, file)
  }

  claim before read_detections(_, _, recorder) { not has_been_read(recorder.name) }

  // Files are read in order of path, and no path is read twice, for one recorder or for two.
  claim before read_detections(_, file, _) {
    every read_detections(_, earlier, _) returned _ { earlier < file }
  }

  // No recorder is left unread, and nor is any detection file at the top of the folder.
  claim if succeeds {
    every recorder in result.recorders { has_been_read(recorder.name) }
  }

  claim if succeeds {
    any grants.Readable.list_names(_, subfolder) returned files {
      subfolder == "." and last read_recorders returned listed and are_all_read(files, listed)
    }
  }

  listed = read_recorders(folder)
  given = given_files(listed)
  files = files_to_read(folder.list_names("."), given.keys())
  check_files(folder, files, given)

  var detections = List<Detection>(), have_files = Set<Text>()
  for done, file in files {
    invariant every read_detections(_, earlier, _) returned _ { files[..done].has(earlier) }
    invariant every earlier in files[..done] {
      not is_detection_file(earlier) or read_detections(file: earlier) returned _
    }

    invariant identical(detections, read_detections.calls.flat_map(call => call.result else []))
    invariant every name: Text { have_files.has(name) == has_been_read(name) }

    name = given.get(file) else recorder_name_of(file) else continue
    entry = listed.get(name) else fail SurveyError { file, problem: :unknown_recorder(name) }
    if have_files.has(name) or (entry.file is some(own) and own != file) {
      fail SurveyError { file, problem: :second_file(name) }
    }

    // The handle can't say where a link leads, and it may be to another recorder's file.
    if stat_of_file(folder, file)?.kind == :link {
      fail SurveyError { file, problem: :linked_file(name) }
    }

    have_files.add(name)
    detections.append(read_detections(folder, file, entry.recorder))
  }

  // A card that was never copied mustn't look like a recorder that heard no birds.
  for name, _ in listed {
    if have_files.has(name) { continue }
    file = "{name}.csv"
    if given.get(file) is some(other) {
      fail SurveyError { file, problem: :shared_file(other, name) }
    }

    fail SurveyError { file: recorders_file, problem: :no_file(name) }
  }

  Survey { recorders: listed.values().map(entry => entry.recorder), detections }
}

fn read_recorders(folder: grants.Readable) -> Map<Text, Listed> {
  claim if succeeds {
    every name, entry in result { entry.recorder.name == name }
  }

  claim if succeeds {
    any read_rows<RecorderRow>(_, file) returned rows {
      file == recorders_file and identical(result.values().map(entry => entry.as_row()), rows)
    }
  }

  var listed = Map<Text, Listed>()
  rows = read_rows<RecorderRow>(folder, recorders_file)
  for done, row in rows {
    invariant identical(listed.values().map(entry => entry.as_row()), rows[..done])

    if listed.has(row.recorder) {
      fail SurveyError { file: recorders_file, problem: :listed_twice(row.recorder) }
    }

    recorder = Frozen.of(Recorder {
      name: row.recorder,
      site: row.site,
      position: Position { x: row.x_m, y: row.y_m },
      clock_error_ms: row.clock_error_ms,
    })

    listed[row.recorder] = Listed { recorder, file: row.file }
  }

  listed
}

// Returns each file that a recorder is given, with that recorder's name.
fn given_files(listed: Map<Text, Listed>) -> Map<Text, Text> {
  claim if succeeds {
    every file, name in result { listed.get(name) is some(entry) and entry.file == file }
  }

  var given = Map<Text, Text>()
  for name, entry in listed {
    file = entry.file else continue
    if not is_plain_path(file) { fail SurveyError { file, problem: :bad_path(name) } }
    if given.get(file) is some(other) {
      fail SurveyError { file, problem: :shared_file(other, name) }
    }

    given[file] = name
  }

  given
}

// The folder's handle refuses any other path too, but can't say which recorder it was for.
fn is_plain_path(path: Str) -> Bool {
  path.split('/').all(name => name != "" and name != "." and name != "..")
}

// Returns the given files and the other detection files at the top of the folder, in order of path.
// A subfolder that has a given file isn't one of those, even if its name ends in .csv.
fn files_to_read(top_names: [Text], given: [Text]) -> List<Text> {
  claim result.strictly_sorted((a, b) => a < b)
  claim every name in top_names {
    not is_detection_file(name) or result.has(name) or any file in given { is_below(file, name) }
  }

  used = Set.of(given.map(file => copy file.cut('/').0))
  others = top_names.filter(name => recorder_name_of(name) is not none and not used.has(name))
  Set.of(others + given).keys().sorted()
}

// Fails if a given file isn't there, or if two paths lead to one file, as they can through a hard
// link or a linked folder, or on a disk that ignores case.
fn check_files(folder: grants.Readable, files: [Text], given: Map<Text, Text>) {
  var seen = Map<(Int, Int), Text>()
  for file in files {
    if stat_of_file(folder, file) is some(stat) {
      id = (stat.device, stat.inode)
      if seen.get(id) is some(other) { fail SurveyError { file, problem: :same_file(other) } }
      seen[id] = file
    } else if given.get(file) is some(name) {
      fail SurveyError { file, problem: :missing_file(name) }
    }
  }
}

// Returns none if there's nothing at the path, or only a folder. It doesn't follow a link there.
fn stat_of_file(folder: grants.Readable, path: Str) -> io.Stat? {
  found = folder.stat(path) catch io.Error { reason: :not_folder, .. } { return none }
  if found?.kind == :folder { none } else { found }
}

fn read_detections(
  folder: grants.Readable,
  file: Str,
  recorder: Frozen<Recorder>,
) -> List<Detection> {
  claim if succeeds {
    any read_rows<DetectionRow>(_, name) returned rows {
      name == file and identical(result.map(d => d.as_row()), rows)
    }
  }

  claim if succeeds {
    every detection in result { identical(detection.recorder, recorder) }
  }

  var detections = List<Detection>()
  for row in take read_rows<DetectionRow>(folder, file) {
    DetectionRow { species, time_ms, confidence } = take row
    detections.push(Detection { recorder, species, time_ms, confidence })
  }

  detections
}

// Returns none if the file isn't a detection file. Memory cards often have names in capitals, and
// a Mac leaves a hidden ._NAME.csv beside each file that it copies.
fn recorder_name_of(file: Str) -> Str? {
  claim (result is not none) == is_detection_file(file)
  claim if result is some(name) { name == file.bytes[..file.size - 4] }

  if file == recorders_file or file.starts_with(".") { return none }
  (name, extension) = file.cut_last('.')
  if (try extension).equals_no_case_ascii("csv") { name } else { none }
}

// The rest of this file defines the terms that the claims use.

spec fn Detection.as_row(self) -> DetectionRow {
  DetectionRow { species: @species, time_ms: @time_ms, confidence: @confidence }
}

spec fn Listed.as_row(self) -> RecorderRow {
  RecorderRow {
    recorder: @recorder.name,
    site: @recorder.site,
    x_m: @recorder.position.x,
    y_m: @recorder.position.y,
    clock_error_ms: @recorder.clock_error_ms,
    file: @file,
  }
}

spec fn is_file_of(entry: Listed, file: Str) -> Bool {
  match entry.file {
    some(given) => file == given
    none => recorder_name_of(file) == entry.recorder.name
  }
}

spec fn is_detection_file(file: Str) -> Bool {
  file != "recorders.csv"
    and not file.starts_with(".")
    and file.size > 4
    and file.bytes[file.size - 4..].equals_no_case_ascii(".csv")
}

spec fn has_been_read(recorder_name: Str) -> Bool {
  any read_detections(_, _, recorder) returned _ { recorder.name == recorder_name }
}

spec fn are_all_read(files: [Text], listed: Map<Text, Listed>) -> Bool {
  every file in files {
    not is_detection_file(file)
      or read_detections(file: file) returned _
      or has_given_file(file, listed)
  }
}

spec fn has_given_file(subfolder: Str, listed: Map<Text, Listed>) -> Bool {
  any _, entry in listed { entry.file is some(file) and is_below(file, subfolder) }
}

spec fn is_below(path: Str, subfolder: Str) -> Bool {
  path.size > subfolder.size and path.starts_with(subfolder) and path.bytes[subfolder.size] == '/'
}
