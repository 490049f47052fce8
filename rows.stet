// Turns a CSV file into rows, and refuses one whose rows could be misread.

part of chorus

// `trim_cells` doesn't allow spaces around a quoted cell. `csv.decode_with` could, but it limits a
// row's size, so the text is repaired first.
const spaced_quotes = csv.Leniency { trim_around_quotes: true }
const row_options = csv.RecordOptions { trim_cells: true, allow_missing: ["file"] }

fn read_rows<Row: csv.Csv + Owned>(folder: grants.Readable, file: Str) -> List<Row> {
  // The claims about a survey's rows stop here, and take the CSV library's answer as given.
  claim if succeeds {
    any grants.Readable.read(_, name, _) returned bytes {
      name == file
        and bytes.utf8() is some(text)
        and csv.decode<Row>(csv.repair(text, ',', spaced_quotes), ',', row_options) returns rows
        and identical(result, rows)
    }
  }

  // Zeros are looked for first, since they may have cut a character in two.
  bytes = folder.read(file)
  if bytes.find(0) is some(at) {
    fail SurveyError { file, problem: :zero_byte(line_after(bytes[..at])) }
  }

  text = bytes.utf8() else fail io.Error { path: file, reason: :not_utf8 }
  if first_overrun(text) is some(line) {
    fail SurveyError { file, problem: :line_break_in_cell(line) }
  }

  csv.decode<Row>(csv.repair(text, ',', spaced_quotes), ',', row_options) catch error {
    problem: Problem = match error {
      csv.ParseError(parse) => :bad_csv(parse)
      csv.RecordError(record) => :bad_cell(record)
    }

    fail SurveyError { file, problem }
  }
}

const line_breaks = ascii_set("\n\r")

// Returns the line on which the first cell starts that holds a line break. Such a cell can't be
// told from two ditto marks, with the rows between them.
//
// Only a quoted cell can hold one, and pairing off the file's quotes is enough to find those. A
// cell's own quotes are a pair, and a doubled quote inside it ends one pair and starts the next. So
// all of the text in quoted cells is between a pair, and no other text is.
//
// A quote that's misplaced or never closed spoils the pairing, and this may then return none. That
// loses no row, since `csv.decode` refuses the file for that quote, with a more exact error.
fn first_overrun(text: Str) -> Int? {
  var from: Size = 0
  loop {
    decreases text.size - from

    inside = from + (try text.bytes[from..].find('"')) + 1
    size = try text.bytes[inside..].find('"')
    if text.bytes[inside..inside + size].find_in(line_breaks) is not none {
      before = text.first_bytes(inside)
      return if ends_in_quoted_cell(before) { line_after(before) } else { none }
    }

    from = inside + size + 1
  }
}

// Whether the quote that ends the text leaves a cell open. One that's misplaced, as in 5" pipe,
// doesn't. No earlier cell has a line break, so only the last line has to be parsed.
fn ends_in_quoted_cell(text: Str) -> Bool {
  (earlier, last_line) = text.cut_last('\n')
  _ = csv.rows(csv.repair(last_line else earlier, ',', spaced_quotes), ',') catch error {
    return error.kind == :unclosed_quote
  }

  false
}

// Returns the number of the line that's reached by the end of these bytes.
fn line_after(bytes: [u8]) -> Int { bytes.count(byte => byte == '\n') + 1 }
