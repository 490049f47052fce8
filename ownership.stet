// Settles which file belongs to which recorder, before any detection is read. A recorder's file is
// the one that recorders.csv gives it, or else NAME.csv.

part of chorus

// Some problems with a file are only reported if the files before it can be read. So a plan may
// stop short, with the error that's due once its own files have been.
data ReadingPlan {
  // In order of path.
  files: List<OwnedFile>,
  refusal: SurveyError? = none,
}

data OwnedFile { path: Text, recorder: Frozen<Recorder> }

// The name of the recorder that each file would count for, by the file's path.
type Owners = Map<Text, Text>

// Pairs the recorders with their files, one for one.
fn plan_reading(folder: grants.Readable, listed: Map<Text, Listed>) -> ReadingPlan {
  proved require every name, entry in listed { entry.recorder.name == name }

  // Each file goes to the recorder whose file it is. They're in order, and nothing is used twice.
  claim if succeeds {
    every file in result.files {
      listed.get(file.recorder.name) is some(entry)
        and identical(entry.recorder, file.recorder)
        and is_file_of(entry, file.path)
    }
  }

  claim if succeeds { are_one_for_one(result.files) }

  // Unless it's refused, no recorder is left out, and nor is a detection file at the top.
  claim if succeeds and result.refusal is none {
    every name, _ in listed { has_recorder(result.files, name) }
  }

  claim if succeeds and result.refusal is none {
    any grants.Readable.list_names(_, subfolder) returned names {
      subfolder == "." and every name in names {
        not is_detection_file(name) or has_path(result.files, name) or has_given_file(name, listed)
      }
    }
  }

  owners = find_owners(folder, listed)
  paths = owners.keys().sorted()
  links = look_up(folder, paths, owners, listed)

  var files = List<OwnedFile>(), have_files = Set<Text>()
  for done, path in paths {
    invariant files.size == done and every i, file in files { file.path == paths[i] }
    invariant every name: Text { have_files.has(name) == has_recorder(files, name) }
    invariant are_one_for_one(files)

    name = owners[path]
    entry = listed.get(name) else return stopped_at(path, :unknown_recorder(name), files)
    if have_files.has(name) or (entry.file is some(given) and given != path) {
      return stopped_at(path, :second_file(name), files)
    }

    // The handle can't say where a link leads, and it may be to another recorder's file.
    if links.has(path) { return stopped_at(path, :linked_file(name), files) }

    have_files.add(name)
    files.push(OwnedFile { path, recorder: entry.recorder })
  }

  // A card that was never copied mustn't look like a recorder that heard no birds.
  for name, _ in listed {
    if have_files.has(name) { continue }
    path = "{name}.csv"
    if sharing_problem(path, name, owners) is some(problem) {
      return stopped_at(path, problem, files)
    }

    return stopped_at(recorders_file, :no_file(name), files)
  }

  ReadingPlan { files }
}

fn stopped_at(file: Str, take problem: Problem, take files: List<OwnedFile>) -> ReadingPlan {
  ReadingPlan { files, refusal: SurveyError { file, problem } }
}

// A given file belongs to the recorder that it's given to, and any other detection file at the top
// of the folder to the one that it's named after, which may not be listed.
fn find_owners(folder: grants.Readable, listed: Map<Text, Listed>) -> Owners {
  claim if succeeds {
    every path, name in result {
      is_given(path, name, listed) or recorder_name_of(path) == name
    }
  }

  claim if succeeds {
    any grants.Readable.list_names(_, subfolder) returned names {
      subfolder == "." and every name in names {
        not is_detection_file(name) or result.has(name) or has_given_file(name, listed)
      }
    }
  }

  var owners: Owners = Map()
  for name, entry in listed {
    invariant every path, owner in owners { is_given(path, owner, listed) }

    path = entry.file else continue
    if not is_plain_path(path) { fail SurveyError { file: path, problem: :bad_path(name) } }
    if sharing_problem(path, name, owners) is some(problem) {
      fail SurveyError { file: path, problem }
    }

    owners[path] = name
  }

  // A subfolder that has a given file isn't a detection file, even if its name ends in .csv.
  used = Set.of(owners.keys().map(path => copy path.cut('/').0))
  prove every top in used { owners.has(top) or has_given_file(top, listed) }
  top_names = folder.list_names(".")
  for done, path in top_names {
    invariant every top in used { owners.has(top) or has_given_file(top, listed) }
    invariant every top in top_names[..done] {
      not is_detection_file(top) or used.has(top) or owners.has(top)
    }

    if not used.has(path) and recorder_name_of(path) is some(name) { owners[path] = name }
  }

  owners
}

fn is_given(path: Str, name: Str, listed: Map<Text, Listed>) -> Bool {
  listed.get(name) is some(entry) and entry.file == path
}

// Returns a problem if the recorder wants a path that another already has.
fn sharing_problem(path: Str, name: Str, owners: Owners) -> Problem? {
  owners.get(path).map(owner => Problem.shared_file(owner, name))
}

// The folder's handle refuses any other path too, but can't say which recorder it was for.
fn is_plain_path(path: Str) -> Bool {
  path.split('/').all(name => name != "" and name != "." and name != "..")
}

// Returns none if the file isn't a detection file. Memory cards often have names in capitals, and
// a Mac leaves a hidden ._NAME.csv beside each file that it copies.
fn recorder_name_of(file: Str) -> Str? {
  claim (result is not none) == is_detection_file(file)
  claim if result is some(name) { name == file.bytes[..file.size - 4] }

  if file == recorders_file or file.starts_with(".") { return none }
  (name, extension) = file.cut_last('.')
  if (try extension).equals_no_case_ascii("csv") { name } else { none }
}

// Looks at each path once, and returns those that are symbolic links. It fails if a given file
// isn't there, or if two paths lead to one file, as they can through a hard link or a linked
// folder, or on a disk that ignores case.
fn look_up(
  folder: grants.Readable,
  paths: [Text],
  owners: Owners,
  listed: Map<Text, Listed>,
) -> Set<Text> {
  proved require every path in paths { owners.has(path) }

  var seen = Map<FileId, Text>(), links = Set<Text>()
  for path in paths {
    if stat_of_file(folder, path) is some(stat) {
      id = FileId { device: stat.device, inode: stat.inode }
      if seen.get(id) is some(other) { fail SurveyError { file: path, problem: :same_file(other) } }
      seen[id] = path
      if stat.kind == :link { links.add(path) }
    } else if is_given(path, owners[path], listed) {
      fail SurveyError { file: path, problem: :missing_file(owners[path]) }
    }
  }

  links
}

data FileId { device: Int, inode: Int }

// Returns none if there's nothing at the path, or only a folder. It doesn't follow a link there.
fn stat_of_file(folder: grants.Readable, path: Str) -> io.Stat? {
  found = folder.stat(path) catch io.Error { reason: :not_folder, .. } { return none }
  if found?.kind == :folder { none } else { found }
}

// The rest of this file defines the terms that the claims use.

spec fn is_file_of(entry: Listed, file: Str) -> Bool {
  match entry.file {
    some(given) => file == given
    none => recorder_name_of(file) == entry.recorder.name
  }
}

spec fn is_detection_file(file: Str) -> Bool {
  file != "recorders.csv"
    and not file.starts_with(".")
    and file.size > 4
    and file.bytes[file.size - 4..].equals_no_case_ascii(".csv")
}

spec fn has_given_file(subfolder: Str, listed: Map<Text, Listed>) -> Bool {
  any _, entry in listed { entry.file is some(file) and is_below(file, subfolder) }
}

spec fn is_below(path: Str, subfolder: Str) -> Bool {
  path.size > subfolder.size and path.starts_with(subfolder) and path.bytes[subfolder.size] == '/'
}

// The paths are in order, and no two files have the same path or the same recorder.
spec fn are_one_for_one(files: [OwnedFile]) -> Bool {
  every j, later in files {
    every i in 0..j {
      files[i].path < later.path and files[i].recorder.name != later.recorder.name
    }
  }
}

spec fn has_recorder(files: [OwnedFile], name: Str) -> Bool {
  any file in files { file.recorder.name == name }
}

spec fn has_path(files: [OwnedFile], path: Str) -> Bool {
  any file in files { file.path == path }
}
