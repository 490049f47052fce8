// A survey folder on a fake disk, and ways to change it and load it.

import chorus { Survey, load, tally }
import grants
import io
import system { FakeDisk }
import ./builders { usual }

pub const recorders_header = "recorder,site,x_m,y_m,clock_error_ms\n"
pub const detections_header = "species,time_ms,confidence\n"

// Whole detection files.
pub const loud = "{detections_header}WREN,1000,0.9\n"
pub const faint = "{detections_header}WREN,1100,0.6\n"
pub const unreadable = "{detections_header}WREN,soon,0.9\n"

// The wording of errors that several files expect.
pub const runs_past = "a quote runs past the end of the line"
pub const may_be_damaged = "there's a zero byte, so the file may be damaged"

pub fn disk_with_survey() -> FakeDisk {
  var disk = FakeDisk.new()
  disk.write_file("survey/recorders.csv", "{recorders_header}b,oak,68.6,-2,25\na,ash,0,0,10\n")
  disk.write_file("survey/a.csv", "{detections_header}WREN,900,0.9\nROBIN,100,0.25\n")
  disk.write_file("survey/b.csv", "{detections_header}WREN,1000,1\n")
  disk.write_file("outside.csv", "{detections_header}DODO,0,1\n")
  disk
}

// What `rows_loaded` returns for that disk.
pub const all_rows: List<Text> = ["a WREN 900 0.9", "a ROBIN 100 0.25", "b WREN 1000 1"]

with Fs, Disk, FileInfo, FileControl = disk_with_survey()

// Replaces the survey with one in which a and b have these cells.
pub fn give_files(a_cell: Str, b_cell: Str, files: [(Str, Str)]) {
  io.remove_tree("survey")
  Fs.write_file(
    "survey/recorders.csv",
    "recorder,site,x_m,y_m,clock_error_ms,file\na,oak,0,0,10,{a_cell}\nb,ash,60,0,10,{b_cell}\n",
  )
  for (path, text) in files { Fs.write_file("survey/{path}", text) }
}

// Replaces the survey with one whose only recorder is a, which has this file.
pub fn keep_only_a(file: [u8]) {
  io.remove_tree("survey")
  Fs.write_file("survey/recorders.csv", "{recorders_header}a,oak,0,0,10\n")
  Fs.write_file("survey/a.csv", file)
}

pub fn loaded() -> Survey { load(grants.readable("survey")) }

pub fn rows_loaded() -> List<Text> {
  loaded().detections.map(d => "{d.recorder.name} {d.species} {d.time_ms} {d.confidence}")
}

pub fn refusal() -> Text {
  _ = loaded() catch error { return "{error}" }
  "it loaded"
}

pub fn is_one_wren_in(site: Str) -> Bool {
  counted = tally(loaded().detections, usual)
  counted.merged.map(call => call.recorders().join("+")) == ["a+b"]
    and counted.counts.keys() == [(copy site, "WREN")]
    and counted.count(site, "WREN") == 1
}
