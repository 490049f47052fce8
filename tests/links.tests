// Symbolic links, hard links and other ways for two paths to lead to one file. test/demo.sh tries
// some of them on a real disk.

import chorus { SurveyError, tally }
import file_details
import grants
import io
import ./helpers/builders { usual }
import ./helpers/folders {
  all_rows, detections_header, disk_with_survey, faint, give_files, is_one_wren_in, loaded, loud,
  recorders_header, refusal, rows_loaded, unreadable,
}

with Fs, Disk, FileInfo, FileControl = disk_with_survey()

const is_a_link = "file is a symbolic link, so give its real path in the column `file`"

// Symbolic links.

test "a link can't lead out of the folder" {
  io.remove("survey/b.csv")
  file_details.make_symlink(each("../outside.csv", "/here/outside.csv"), "survey/b.csv")
  expect refusal() == "b.csv: recorder b's {is_a_link}"

  io.rename("survey/b.csv", "survey/recorders.csv")
  expect loaded() fails io.Error { reason: :denied, .. }
}

test "a given path can't follow a link out of the folder" {
  give_files("link", "", [("b.csv", faint)])
  file_details.make_symlink("../outside.csv", "survey/link")
  expect refusal() == "link: recorder a's {is_a_link}"

  give_files("up/outside.csv", "", [("b.csv", faint)])
  file_details.make_symlink("..", "survey/up")
  expect loaded() fails io.Error { reason: :denied, .. }
}

test "a given link that leads nowhere is refused as a link" {
  give_files("link", "", [("b.csv", faint)])
  file_details.make_symlink("gone.csv", "survey/link")
  expect loaded() fails SurveyError { file: "link", problem: :linked_file("a") }
}

test "a given file can't be a symbolic link to another recorder's" {
  give_files("c/d.csv", "latest.csv", [("c/d.csv", loud)])
  file_details.make_symlink("c/d.csv", "survey/latest.csv")
  expect refusal() == "latest.csv: recorder b's {is_a_link}"
}

test "a file that's named after its recorder can't be a link, but a path can pass through one" {
  give_files("", "", [("c/d.csv", loud)])
  Fs.write_file("survey/recorders.csv", "{recorders_header}a,oak,0,0,10\n")
  file_details.make_symlink("c/d.csv", "survey/a.csv")
  expect refusal() == "a.csv: recorder a's {is_a_link}"

  io.remove("survey/a.csv")
  Fs.write_file("survey/recorders.csv", "file,{recorders_header}latest/d.csv,a,oak,0,0,10\n")
  file_details.make_symlink("c", "survey/latest")
  expect tally(loaded().detections, usual).count("oak", "WREN") == 1
}

test "the list of recorders may be a link that stays inside the folder" {
  io.rename("survey/recorders.csv", "survey/list.txt")
  file_details.make_symlink("list.txt", "survey/recorders.csv")
  expect rows_loaded() == all_rows
}

// Two paths to one file.

test "one file can't be read twice through a linked folder or a hard link" {
  path = each("latest/x", "linked")
  give_files("card/x", path, [("card/x", loud)])
  file_details.make_symlink("card", "survey/latest")
  file_details.make_hard_link("survey/card/x", "survey/linked")
  expect loaded() fails SurveyError { file, problem: :same_file("card/x") } and file == path
}

test "a survey that gives no files can't have two names for one, but can have a copy" {
  Fs.write_file("survey/recorders.csv", "{recorders_header}a,oak,0,0,10\nb,ash,600,0,10\n")
  for name in ["a", "b"] { Fs.write_file("survey/{name}.csv", loud) }
  counted = tally(loaded().detections, usual)
  expect counted.count("oak", "WREN") == 1 and counted.count("ash", "WREN") == 1

  io.remove("survey/b.csv")
  file_details.make_hard_link("survey/a.csv", "survey/b.csv")
  expect refusal() == "b.csv: this is the same file as a.csv, so its rows would be counted twice"
}

test "on a disk that ignores case, one file can't be read under two spellings" {
  Fs.ignores_case = true
  (first, b_cell, second) = each(
    ("Card/x", "card/x", "card/x"),
    ("B.csv", "", "b.csv"),
    ("fore\u{302}t/x", "for\u{ea}t/x", "for\u{ea}t/x"),
  )

  give_files(first, b_cell, [(second, loud)])
  expect refusal()
    == "{second}: this is the same file as {first}, so its rows would be counted twice"
}

test "on any other disk, paths that differ in case are two files" {
  give_files("B.csv", "", [("B.csv", loud), ("b.csv", faint)])
  expect is_one_wren_in("oak")
}

// Which error comes first.

test "a bad row is reported ahead of a recorder with no file, or a later symbolic link" {
  give_files("", "", [("a.csv", unreadable)])
  expect refusal() == "a.csv: time_ms: must be a whole number, on line 2"

  file_details.make_symlink("a.csv", "survey/b.csv")
  expect refusal() == "a.csv: time_ms: must be a whole number, on line 2"
}

test "a hard link or a given file that isn't there is reported ahead of any bad row" {
  give_files("", "", [("a.csv", unreadable)])
  file_details.make_hard_link("survey/a.csv", "survey/b.csv")
  expect refusal() == "b.csv: this is the same file as a.csv, so its rows would be counted twice"

  give_files("", "gone.csv", [("a.csv", unreadable)])
  expect refusal() == "gone.csv: recorder b is given this file, but it isn't there"
}

// Every kind together.

// The ways in which a recorder can come by the rows on a card.
type Route = own_path | linked_folder | hard_link | symbolic_link | duplicate
type Card = Int where 0 <= it <= 3
type Source { card: Card, route: Route, is_given: Bool }
type Sources = List<Source> where it.size <= 4

// Makes the recorder's file, and returns its cell in the column `file`.
fn Source.make(self, recorder: Str) -> Text {
  path = if @is_given { "{recorder}.log" } else { "{recorder}.csv" }
  match @route {
    :own_path => return "cards/{@card}"
    :linked_folder => return "latest/{@card}"
    :hard_link => file_details.make_hard_link("survey/cards/{@card}", "survey/{path}")
    :symbolic_link =>
      file_details.make_symlink_below(io.Folder.open_to_edit("survey"), path, "cards/{@card}")
    :duplicate => Fs.write_file("survey/{path}", io.read("survey/cards/{@card}"))
  }

  if @is_given { path } else { "" }
}

test "a survey loads just if no file is a link or counts for two recorders" (sources: Sources) {
  io.remove_tree("survey")
  for card in 0..=3 {
    Fs.write_file("survey/cards/{card}", "{detections_header}WREN,{card},1\n")
  }

  file_details.make_symlink("cards", "survey/latest")
  var listing = "file,{recorders_header}", rows = List<Text>()
  for i, source in sources {
    listing.add("{source.make("r{i}")},r{i},oak,0,0,10\n")
    rows.push("r{i} WREN {source.card} 1")
  }

  Fs.write_file("survey/recorders.csv", listing)
  cards = sources.filter(source => source.route != :duplicate).map(source => source.card)
  if Set.of(cards).size < cards.size or sources.any(source => source.route == :symbolic_link) {
    expect loaded() fails SurveyError { .. }
  } else {
    expect rows_loaded().sorted() == rows
  }
}
