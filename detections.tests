import ./tests/helpers/folders {
  all_rows, detections_header, disk_with_survey, loaded, loud, may_be_damaged, recorders_header,
  refusal, rows_loaded, runs_past,
}

with Fs, Disk, FileInfo, FileControl = disk_with_survey()

// The characters that a name can't have, by their first and last code points.
const invisible_ranges: List<(u32, u32)> = [
  (0x0000, 0x001f),
  (0x007f, 0x00a0),
  (0x00ad, 0x00ad),
  (0x1680, 0x1680),
  (0x2000, 0x200b),
  (0x2028, 0x2029),
  (0x202f, 0x202f),
  (0x205f, 0x2060),
  (0x3000, 0x3000),
  (0xfeff, 0xfeff),
]

// Names that a caller makes.

test "a caller can't make a blank name either" {
  expect Name.of(each("", " ", "\t\n", "\u{a0}", "\u{feff}", " \u{200c}")) is none
}

test "a caller can make a name with any character but the invisible ones" {
  for code in u32(0)..=0x10_ffff {
    c = Char.of(code) else continue
    is_refused = invisible_ranges.any(((first, last)) => first <= code <= last)
    for name in ["{c}ab", "é{c}b", "ab{c}"] { expect (Name.of(name) is none) == is_refused }
  }
}

// Names in a survey's files.

test "a species with an invisible character is refused, even below the floor" {
  species = each("WREN\u{a0}", "\u{1}WREN", "\u{feff}WREN")
  Fs.write_file("survey/b.csv", "{detections_header}{species},1000,0.2\n")
  expect refusal() == "b.csv: species: has an invisible character, on line 2"
}

test "a site with an invisible character is refused" {
  site = each("Oak\u{a0}Wood", "\"Oak\tWood\"")
  Fs.write_file("survey/recorders.csv", "{recorders_header}a,ash,0,0,0\nb,{site},1,1,0\n")
  expect refusal() == "recorders.csv: site: has an invisible character, on line 3"
}

test "no name in any file can have an invisible character" {
  (first, last) = invisible_ranges[each(0..invisible_ranges.size)]
  c = Char.of(each(first..=last)) else panic("none is a surrogate")
  (file, text, column) = each(
    ("b.csv", "{detections_header}\"W{c}REN\",1,1\n", "species"),
    ("recorders.csv", "{recorders_header}a,\"a{c}sh\",0,0,0\n", "site"),
    ("recorders.csv", "{recorders_header}\"a{c}1\",ash,0,0,0\n", "recorder"),
  )

  reason = match c {
    '\n' | '\r' => runs_past
    '\0' => may_be_damaged
    else => "{column}: has an invisible character"
  }

  Fs.write_file("survey/{file}", text)
  expect refusal() == "{file}: {reason}, on line 2"
}

test "a site may have a space, an accent or a non-joiner" {
  site = each("Oak Wood", "Forêt d'Écouves", "\u{647}\u{200c}\u{647}")
  Fs.write_file("survey/recorders.csv", "{recorders_header}a,ash,0,0,0\nb,{site},1,1,0\n")
  expect loaded().recorders[1].site == site
}

test "invisible characters that aren't in a name are ignored" {
  Fs.write_file(
    "survey/b.csv",
    "\u{feff}species,time_ms,confidence,notes\n\tWREN,1000,1,so\u{a0}loud",
  )
  expect rows_loaded() == all_rows
}
