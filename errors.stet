// Why a survey can be refused, and how that's worded.

part of chorus

// `file` is a path from the survey folder.
pub data SurveyError { file: Text, problem: Problem }

pub type Problem =
  | bad_csv(csv.ParseError)
  | bad_cell(csv.RecordError)
  | line_break_in_cell(line: Int)
  | zero_byte(line: Int)
  | listed_twice(recorder: Text)
  | unknown_recorder(recorder: Text)
  | second_file(recorder: Text)
  | no_file(recorder: Text)
  | bad_path(recorder: Text)
  | missing_file(recorder: Text)
  | shared_file(first_recorder: Text, second_recorder: Text)
  | same_file(other_path: Text)
  | linked_file(recorder: Text)

SurveyError is Shown {
  fn text(self) -> Text {
    reason = match @problem {
      :bad_csv(error) => "{error}"
      :bad_cell(error) => "{error}"
      :line_break_in_cell(line) => "a quote runs past the end of the line, on line {line}"
      :zero_byte(line) => "there's a zero byte, so the file may be damaged, on line {line}"
      :listed_twice(name) => "recorder {name} is listed twice"
      :unknown_recorder(name) => "{recorders_file} has no recorder named {name}"
      :second_file(name) => "recorder {name} already has a detection file"
      :no_file(name) => "recorder {name} has no detection file, which would be {name}.csv"
      :bad_path(name) =>
        "recorder {name} needs a path from the survey folder, with no part that's empty, . or .."
      :missing_file(name) => "recorder {name} is given this file, but it isn't there"
      :shared_file(first, second) => "recorders {first} and {second} can't share a file"
      :same_file(other) => "this is the same file as {other}, so its rows would be counted twice"
      :linked_file(name) =>
        "recorder {name}'s file is a symbolic link, so give its real path in the column `file`"
    }

    "{@file}: {reason}"
  }
}
